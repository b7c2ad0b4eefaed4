.segmented { background: var(--space); box-shadow: inset 0 0 0 1px var(--line) }
.segmented [aria-pressed="true"] { background: #232c4d }

.star-dot {
  flex: none;
  width: var(--dot);
  height: var(--dot);
  border-radius: 50%;
  background: var(--daylight);
  box-shadow: 0 0 0.4rem var(--daylight);
}

.star-dwarf { --dot: 0.45rem }
.star-sun { --dot: 0.65rem }
.star-giant { --dot: 0.85rem }

.stepper { display: flex; align-items: center }
.current {
  display: flex;
  align-items: center;
  justify-content: center;
  gap: 0.2rem;
  min-width: 4rem;
  white-space: nowrap;
  font-variant-numeric: tabular-nums;
}

.tick { display: flex; color: var(--daylight) }
.tick :global(svg) { width: 1rem; height: 1rem; stroke-width: 3 }

@media (width < 48rem) {
  .segmented { order: 1; width: 100% }
  .segmented button { flex: 1; padding-inline: 0.25rem }
  .stepper button { width: 1.9rem; min-width: 0 }
  .current { min-width: 0 }
}
