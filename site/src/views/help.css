.help {
  width: min(36rem, 100% - 2rem);
  max-width: none;
  border: 1px solid var(--line);
  background: #12172b;
}

h2 {
  margin: 0;
  font-family: var(--font-heading);
  font-size: 1.5rem;
  font-weight: 500;
  outline: none;
}
p, ol, .colors { margin: 0.75rem 0 }
ol { display: grid; gap: 0.5rem; padding-left: 1.25rem }
b { color: var(--daylight) }

figure { display: grid; gap: 0.3rem; max-width: 20rem; margin: 0.6rem 0 0 }
figure :global(.strip) { height: 1.1rem }
figcaption { order: 0 }

footer { display: flex; justify-content: end; margin-top: 0.75rem }
