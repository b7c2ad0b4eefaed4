/* It hangs from the top, so that it stays still as rows come and go. */
.logbook {
  width: min(28rem, 100% - 1rem);
  max-width: none;
  max-height: 88dvh;
  margin-top: 6dvh;
  border: 1px solid var(--line);
  background: #12172b;
}

header { display: flex; align-items: center; justify-content: space-between; margin: 0 }

h2 {
  margin: 0;
  font-family: var(--font-heading);
  font-size: 1.5rem;
  font-weight: 500;
  outline: none;
}

form {
  display: grid;
  grid-template-columns: minmax(0, 1fr) auto;
  gap: 0.5rem;
  margin-top: 0.75rem;
}

form button { align-self: end }
form p { grid-column: 1 / -1; margin: 0; color: var(--alarm); font-size: 0.875rem }

section { margin: 1rem 0 0 }

h3 {
  margin: 0;
  padding-bottom: 0.4rem;
  border-bottom: 1px solid var(--line);
  color: var(--daylight);
  font-size: 1rem;
}

ul { margin: 0.25rem -0.5rem 0; padding: 0; list-style: none }
li { margin: 0 }

.shell-row {
  display: flex;
  align-items: center;
  justify-content: space-between;
  gap: 0.75rem;
  width: 100%;
  min-height: 2.75rem;
  padding: 0 0.5rem;
  border-radius: 0.5rem;
  color: var(--ink);
}

.shell-row:hover, .shell-row[aria-current="true"] { background: var(--accent) }
.standing { color: var(--faint-ink); font-size: 0.875rem; text-align: end }
.solved .standing { color: var(--daylight) }
