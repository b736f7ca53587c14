hgroup,
.actions {
  display: flex;
  flex-wrap: wrap;
  gap: 0.4rem;
}

hgroup {
  align-items: baseline;
  justify-content: space-between;
}

hgroup p,
.tools p {
  color: var(--faded);
  font-size: 0.8rem;
}

.actions button { flex: auto }

.tools {
  display: flex;
  flex-wrap: wrap;
  align-items: center;
  justify-content: space-between;
  gap: 0.4rem;
  min-height: 2.5rem;
}
