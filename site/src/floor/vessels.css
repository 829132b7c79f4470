g { --steel: light-dark(#4c4943, #aaa59c); }
.inside { fill: var(--paper); }
.wall { fill: none; stroke: var(--steel); stroke-width: 2.5; stroke-linejoin: round; }
.mix { clip-path: inset(var(--room) 0 0); }
.agitator { fill: var(--steel); }
.plate { fill: var(--card); stroke: var(--steel); }
.can { fill: var(--border); stroke: var(--steel); }

text { fill: var(--foreground); font-size: 13px; font-weight: 600; text-anchor: middle; }
.name { font-variant-numeric: normal; pointer-events: bounding-box; }
.caption { fill: var(--muted-foreground); font-size: 12px; font-weight: 400; }
.out, .out g { --steel: light-dark(#b4afa6, #5d5953); }
.out .inside { fill: color-mix(in srgb, var(--foreground) 10%, var(--card)); }
.out .name { fill: var(--muted-foreground); }
.spoiling .wall { stroke: var(--alarm); }
.spoiling .caption { fill: var(--alarm); font-weight: 600; }

@media (max-width: 640px) {
  text, .caption { font-size: 15px; }
}
@media (prefers-reduced-motion: no-preference) {
  .turning { animation: turn 0.25s ease-in-out infinite alternate; }
}
@keyframes turn { to { scale: -1 1; } }
