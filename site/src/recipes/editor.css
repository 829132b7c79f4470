.editor { width: min(46rem, 100vw - 1rem); max-width: none; }
form { max-width: none; }
h2 { font-size: 1.15rem; }

.paints { display: flex; flex-wrap: wrap; gap: 0.55rem; }
.paints button { width: 1.9rem; height: 1.9rem; min-height: 0; padding: 0; border-radius: 50%; }
.paints [aria-pressed="true"] { box-shadow: 0 0 0 2px var(--card), 0 0 0 4px var(--foreground); }

.stage { display: grid; flex: 1; grid-template-columns: 2fr 1.2fr 1fr 1fr 1fr auto; align-items: end; gap: 0.5rem; padding-block: 0.15rem 0.35rem; }
.stage label { min-width: 0; margin: 0; gap: 0.15rem; font-size: 0.75rem; }
.stage input, .stage select { width: 100%; min-width: 0; font-size: 0.9rem; }
.limited-to { display: flex; grid-column: 1 / -2; align-items: center; gap: 0.5rem; font-size: 0.75rem; }
.limited-to > span { flex: none; font-weight: 500; }
.limited-to :global(.multi-select) { flex: 1; min-width: 0; font-size: 0.9rem; }
input:user-invalid, input[aria-invalid="true"] { border-color: var(--alarm); }

.more { display: flex; flex-wrap: wrap; align-items: center; gap: 0.4rem 0.8rem; }
.more small { color: var(--muted-foreground); }
.delete { margin-right: auto; }

@media (max-width: 640px) {
  .stage { grid-template-columns: 1fr 1fr 1fr auto; }
  .stage label:nth-child(-n + 2) { grid-column: span 2; }
  .limited-to { grid-column: 1 / -1; }
}
