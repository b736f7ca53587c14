hgroup,
.actions {
  display: flex;
  flex-wrap: wrap;
  gap: 0.4rem;
}

hgroup {
  align-items: baseline;
  justify-content: space-between;
}

hgroup p {
  color: var(--faded);
  font-size: 0.8rem;
}

.actions button { flex: auto }
