/* It's in a corner of the sky, since a phone has no room for it in the header or under the globe. */
.copy-link {
  grid-area: 1 / 1;
  place-self: start end;
  min-height: 2.75rem;
  margin: 0.5rem;
}

.uncopied {
  width: min(28rem, 100% - 1rem);
  max-width: none;
  border: 1px solid var(--line);
  background: #12172b;
}

textarea { height: 10rem; word-break: break-all; resize: none }
footer { display: flex; justify-content: end; margin-top: 0.75rem }

@media (width < 48rem) {
  .copy-link { margin: 0; padding-inline: 0.5rem }
}

/* On the narrowest phones, its icon would be over the globe. */
@media (width < 22.5rem) {
  .copy-link :global(svg) { display: none }
}
