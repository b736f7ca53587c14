hgroup,
.actions {
  display: flex;
  flex-wrap: wrap;
  gap: 0.4rem;
}

hgroup {
  align-items: baseline;
  justify-content: space-between;
}

p {
  color: var(--faded);
  font-size: 0.8rem;
}

.actions button {
  flex: auto;
  padding-inline: 0.45rem;
}

.tools {
  display: flex;
  flex-wrap: wrap;
  align-items: center;
  justify-content: space-between;
  gap: 0.4rem;
  min-height: 2.5rem;
}

.tools .key {
  display: grid;
  font-size: 0.75rem;
  line-height: 1.35;
}

.lowers { color: var(--lowers) }
.raises { color: var(--raises) }

.key span::before {
  content: "";
  display: inline-block;
  width: 0.8rem;
  margin: 0 0.3rem 2px 0;
  border: 2px solid;
  border-radius: 2px;
}
