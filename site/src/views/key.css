.key { display: flex; gap: 1.1rem; padding: 0; list-style: none }
li { display: flex; align-items: center; gap: 0.4rem; margin: 0 }
i {
  width: 1.1rem;
  height: 1.1rem;
  border: 1px solid #434f7c;
  border-radius: 0.3rem;
  background: var(--panel);
}
