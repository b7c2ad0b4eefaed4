.dial {
  width: 100%;
  height: 100%;
  min-height: 0;
  overflow: visible;
  user-select: none;
  touch-action: manipulation;
}

text { fill: var(--faint-ink); font-size: 10.5px; text-anchor: middle }
tspan { fill: var(--ink); font-size: 13px; font-weight: 700 }
.title { fill: var(--planet); font-family: var(--font-heading); font-size: 19px }

.longest-dark { fill: none; stroke: var(--planet); stroke-width: 2; stroke-linecap: round }

.wedge { cursor: pointer; outline: none }
.wedge[aria-disabled="true"] { cursor: default; opacity: 1 }
.wedge path {
  fill: var(--panel);
  stroke: #434f7c;
  stroke-width: 0.8;
  stroke-linejoin: round;
  transition: fill 0.14s;
}
.wedge.hovered path, .wedge:focus-visible path { stroke: white; stroke-width: 1.8 }
.wedge.hinted path { stroke: white; stroke-width: 3 }

.mark-solid .bolt { fill: #8390b6 }
.mark-open .bolt { fill: #3a2c22 }

/* A caption that wrapped would otherwise move the ring out from under the pointer. */
.caption { height: 1lh; pointer-events: none }
