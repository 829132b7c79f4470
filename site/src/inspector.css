.inspector {
  padding: 0.7rem 1rem 0.9rem; border-top: 1px solid var(--border);
  background: color-mix(in srgb, var(--paint) 7%, transparent);
}
header { display: flex; flex-wrap: wrap; align-items: center; gap: 0.4rem; }
h2 { margin-right: 0.9rem; }
.due { display: flex; align-items: center; gap: 0.4rem; margin: 0; font-size: 0.85rem; }
.remove { margin-left: auto; }
input, select { width: auto; max-width: 11rem; height: 1.9rem; min-height: 0; padding-block: 0; font-size: 0.85rem; }

ol { display: grid; grid-template-columns: repeat(auto-fit, minmax(15rem, 1fr)); gap: 0.75rem 1.25rem; margin: 0.7rem 0 0; padding: 0; list-style: none; }
li { margin: 0; padding-left: 0.7rem; border-left: 3px solid var(--paint); }
.stop { display: flex; align-items: center; gap: 0.6rem; }
h3 { margin: 0; font-size: 0.88rem; }
li p { margin: 0.3rem 0 0; color: var(--muted-foreground); font-size: 0.8rem; }
