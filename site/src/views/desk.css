.desk { display: grid; gap: 0.25rem; padding: 0 1rem 0.75rem }

/* It keeps its height, so that the globe doesn't jump as the advice changes. */
.advice {
  display: grid;
  place-content: end center;
  gap: 0.3rem;
  padding-bottom: 0.4rem;
  height: 3.6rem;
  text-align: center;
}
.advice p { margin: 0; color: var(--faint-ink); line-height: 1.3; text-wrap: balance }
.advice .alarm { color: var(--alarm) }
.advice .hint { color: var(--ink) }
.triumph { display: flex; align-items: center; gap: 1rem }
.triumph p { color: var(--daylight); font-family: var(--font-heading); font-size: 1.3rem }
.verdict { display: block; color: var(--ink); font-size: 0.875rem; line-height: 1.3 }
.triumph button { flex: none }

.buttons { display: flex; justify-content: center; gap: 0.4rem }
.buttons > :last-child { min-width: 6.5rem }

.ways { display: grid; gap: 3px; width: min(22rem, 100%); margin-inline: auto }
.ways:empty { display: none }

@media (width < 48rem) {
  .desk { padding-inline: 0.5rem }
  .advice { height: 4.4rem; font-size: 0.875rem }
  .triumph p { font-size: 1.05rem }
  .buttons { gap: 0.1rem }
  .buttons button { padding-inline: 0.5rem }
  .buttons > :last-child { min-width: 5.5rem }
}

/* The narrowest phones have room for the buttons' words, but not for their icons too. */
@media (width < 22.5rem) {
  .buttons :global(svg) { display: none }
}
