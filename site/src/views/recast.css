form {
  display: flex;
  flex-direction: row;
  align-items: center;
  gap: 0.4rem;
}

label {
  color: var(--faded);
  font-size: 0.85rem;
  font-weight: 400;
}

select {
  width: 5.5rem;
  min-height: 1.9rem;
  padding-block: 0;
}

p { font-size: 0.8rem }

button { align-self: stretch }
