.shelf { display: block; min-width: 0; margin: 0; padding: 0; border: 0; }
.shelf:disabled { opacity: 0.5; pointer-events: none; }
.shelf > header { display: flex; align-items: center; gap: 0.6rem; margin-bottom: 0.35rem; }
.shelf > header p { flex: 1; margin: 0; color: var(--muted-foreground); font-size: 0.85rem; }
ul { display: grid; grid-template-columns: repeat(auto-fill, minmax(18.5rem, 1fr)); gap: 0.6rem; margin: 0; padding: 0; }

.recipe { display: flex; margin: 0; overflow: clip; user-select: none; cursor: grab; }
.swatch { display: grid; flex: none; place-items: center; width: 2rem; background: var(--paint); color: var(--ink); }
.about { flex: 1; align-self: center; min-width: 0; padding: 0.55rem 0 0.55rem 0.6rem; overflow-wrap: anywhere; }
h3 { margin: 0; font-size: 0.92rem; }
h3 small { margin-left: 0.25rem; color: var(--muted-foreground); font-size: 0.75rem; font-weight: 400; white-space: nowrap; }
ol { display: flex; flex-wrap: wrap; gap: 0 0.5rem; margin: 0.2rem 0 0; padding: 0; color: var(--muted-foreground); font-size: 0.75rem; }
ol li { display: flex; align-items: center; gap: 0.2rem; margin: 0; }
.buttons { display: grid; align-content: center; padding: 0.15rem 0.4rem; }

@media (max-width: 640px) {
  ul { display: flex; overflow-x: auto; }
  .recipe { flex: 0 0 19rem; }
}
