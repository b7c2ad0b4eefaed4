.clues {
  grid-area: planets;
  display: flex;
  flex-direction: column;
  overflow-y: auto;
  padding: 0.75rem 0.6rem;
  border-right: 1px solid var(--line);
  background: var(--surface);
}

.planets { display: grid; gap: 0.15rem; margin: 0; padding: 0; list-style: none }
li { margin: 0 }

footer { margin-top: auto; padding: 0.75rem 0.6rem 0; color: var(--faint-ink); font-size: 0.8rem }
footer p { margin: 0.5rem 0 0; line-height: 1.4 }
.colors { margin: 0 }

.legend {
  display: flex;
  gap: 0.7rem;
  padding: 0 0.4rem 0.5rem;
  color: var(--faint-ink);
  font-size: 0.75rem;
  white-space: nowrap;
}

.legend span { display: flex; align-items: center; gap: 0.25rem }
.legend span:first-child { margin-right: auto }

.clue {
  display: grid;
  grid-template-columns: auto 1fr 4.1rem 4.1rem;
  align-items: center;
  gap: 0.2rem 0.5rem;
  width: 100%;
  padding: clamp(0.15rem, 2vh - 0.7rem, 0.6rem) 0.6rem;
  border: 1px solid transparent;
  border-radius: 0.6rem;
  color: var(--ink);
  text-align: start;
}

.clue:hover, .clue.crossed { background: #171d33 }

.clue[aria-pressed="true"] {
  border-color: var(--planet);
  background: color-mix(in srgb, var(--planet) 13%, var(--surface));
}

.orb {
  display: grid;
  place-items: center;
  width: 1.25rem;
  height: 1.25rem;
  border: 2px solid var(--planet);
  border-radius: 50%;
  background: color-mix(in srgb, var(--planet) 35%, var(--space));
  color: var(--space);
  font-size: 0.75rem;
}

.orb :global(svg) { stroke-width: 4 }
.kept .orb { background: var(--planet); box-shadow: 0 0 0.6rem var(--planet) }
.broken .orb { border-color: var(--alarm); background: var(--alarm) }

.name { color: var(--planet); font-weight: 600 }

.tally {
  display: flex;
  align-items: center;
  color: var(--faint-ink);
  font-size: 0.85rem;
  font-variant-numeric: tabular-nums;
}

.tally :global(svg) { flex: none; margin-right: 0.3rem }
.tally b { margin-left: 0.1rem; color: var(--ink); font-size: 1.1rem; line-height: 1.2 }
.tally.wrong, .tally.wrong b { color: var(--alarm) }

@media (width < 66rem) {
  .clues {
    position: sticky;
    top: 0;
    z-index: 1;
    overflow: visible;
    padding: 0.4rem 0 0;
    border-right: none;
    border-bottom: 1px solid var(--line);
  }

  .legend { padding: 0 0.75rem 0.25rem }
  footer { display: none }
  .planets {
    grid-auto-flow: column;
    grid-auto-columns: 15.5rem;
    overflow-x: auto;
    padding: 0 0.5rem 0.4rem;
    scroll-padding-inline: 2rem;
  }
  .clue {
    grid-template-columns: auto 1fr auto auto;
    padding-block: 0.35rem;
    border-color: var(--line);
  }
}
