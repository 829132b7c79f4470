section { max-height: 26rem; overflow-y: auto; }

article { padding: 0.6rem 0.8rem 0.7rem; border: 1px solid var(--border); border-radius: var(--radius); font-size: 0.85rem; }
.circle {
  border-color: color-mix(in srgb, var(--alarm) 40%, transparent);
  background: color-mix(in srgb, var(--alarm) 5%, transparent);
}

header { display: flex; align-items: center; gap: 0.5rem; }
header > :global(svg) { flex: none; width: 1.1rem; height: 1.1rem; color: var(--alarm); }
h3 { flex: 1; margin: 0; font-size: 0.9rem; }
ul { margin: 0.25rem 0 0 1.6rem; padding: 0; list-style: none; }
li { margin: 0.25rem 0; }
article p { margin: 0.25rem 0 0 1.6rem; color: var(--muted-foreground); }

.calm { display: grid; justify-items: center; gap: 0.5rem; margin: auto; padding: 2rem 0; text-align: center; }
.calm :global(svg) { width: 2rem; height: 2rem; color: var(--good); }
