header { display: flex; align-items: center; gap: 0.9rem; }
header h2 { flex: none; }
header input { flex: 1; width: 0; }
header button { min-width: 5.2rem; }

.drawing { overflow-x: auto; }
#floor { display: block; width: 100%; max-height: 18rem; }
pattern rect { fill: var(--card); opacity: 0.75; }

.pipes, .stream { fill: none; stroke-linejoin: round; }
.pipes { stroke: var(--border); stroke-width: 7; stroke-linecap: round; }
.stream { stroke-width: 5; stroke-dasharray: 11 3; }

.wait { color: var(--muted-foreground); fill: currentColor; }
.wait path { fill: none; stroke: currentColor; stroke-width: 2; stroke-dasharray: 5 4; }
.circular { color: var(--alarm); }
.circular path { stroke-width: 2.5; stroke-dasharray: none; }

@media (prefers-reduced-motion: no-preference) {
  .running { animation: flow 0.35s linear infinite; }
}
@keyframes flow { to { stroke-dashoffset: -14; } }
