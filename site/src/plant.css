.plant { width: min(34rem, 100vw - 1rem); max-width: none; }
h2 { font-size: 1.15rem; }
h3 { display: flex; align-items: center; gap: 0.4rem; margin: 0; font-size: 0.9rem; }
p { color: var(--muted-foreground); font-size: 0.8rem; }

.kinds { display: grid; grid-template-columns: repeat(auto-fit, minmax(12rem, 1fr)); gap: 1.25rem; margin: 1rem 0; }
.kind { display: grid; align-content: start; gap: 0.5rem; }
.kind > button { justify-self: start; }
.vessel { display: flex; flex-wrap: wrap; gap: 0 0.25rem; }
.vessel > input { flex: 1; width: 0; }
.vessel label { flex-basis: 100%; gap: 0.4rem; padding-block: 0.25rem; font-size: 0.85rem; font-weight: 400; }
.vessel small { flex-basis: 100%; color: var(--muted-foreground); font-size: 0.75rem; overflow-wrap: anywhere; }

footer { display: flex; align-items: center; justify-content: space-between; margin-top: 1rem; }
label { display: flex; align-items: center; gap: 0.6rem; margin: 0; }
select { width: auto; }
