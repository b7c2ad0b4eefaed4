.star-dot {
  flex: none;
  width: var(--dot);
  height: var(--dot);
  border-radius: 50%;
  background: var(--daylight);
  box-shadow: 0 0 0.4rem var(--daylight);
}

.star-dwarf { --dot: 0.45rem }
.star-sun { --dot: 0.65rem }
.star-giant { --dot: 0.85rem }

.stepper { display: flex; align-items: center }
.stepper span { min-width: 4rem; text-align: center; white-space: nowrap; font-variant-numeric: tabular-nums }
