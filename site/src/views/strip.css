.strip { grid-column: 1 / -1; display: flex; gap: 2px; height: 0.5rem }
.strip i { flex: 1; border-radius: 2px; background: var(--panel) }
.strip .mark-solid { box-shadow: inset 0 0 0 1px #303a5e }
.strip .pointed { outline: 2px solid white }
