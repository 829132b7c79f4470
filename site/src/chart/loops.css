.loop {
  position: absolute; top: 0; z-index: 2; max-width: none; fill: var(--alarm); pointer-events: none;
  filter: drop-shadow(0 0 1px var(--card)) drop-shadow(0 0 1px var(--card)) drop-shadow(0 0 1px var(--card));
}
path { fill: none; stroke: var(--alarm); stroke-width: 2.5; }
circle { stroke: var(--card); stroke-width: 2; }
