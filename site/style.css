@import "stet/look";

/* The page itself is paper and ink, which leaves color for the paints and for trouble. */
@palette { color: #1f6f78; gray: warm; buttons: ink }

:root {
  --radius: 8px;
  --paper: light-dark(#f4f0e8, #151312);
  --alarm: light-dark(#c81e45, #ff7591);
  --trial: light-dark(#dff3f2, #12302f);
  --good: light-dark(#17753f, #6ad795);
}

html, body { background: var(--paper); font-variant-numeric: tabular-nums; }
h2 { margin: 0; font-size: 0.95rem; }

.app { max-width: 110rem; margin: 0 auto; padding: 0 1.25rem 2rem; }
.app.dragging, .app.dragging * { cursor: grabbing !important; user-select: none; }
.app > main { display: grid; grid-template-columns: minmax(0, 1fr); gap: 0.9rem; }

.masthead { display: flex; flex-wrap: wrap; align-items: center; gap: 0.5rem 0.75rem; padding: 0.9rem 0; }
.masthead hgroup { flex: 1 1 14rem; margin: 0; }
.masthead h1 { margin: 0; font-size: 1.2rem; line-height: 1.25; }
.masthead hgroup p { margin: 0; color: var(--muted-foreground); font-size: 0.85rem; }
.toolbar { --gap: 0.15rem; }
.logo {
  display: grid; place-items: center; width: 2.5rem; height: 2.5rem; border-radius: 10px;
  background: #b9553a; color: #fff; font-size: 1.2rem;
}

.sheet { min-width: 0; border: 1px solid var(--border); border-radius: 12px; background: var(--card); }
.pair { display: grid; grid-template-columns: repeat(auto-fit, minmax(min(28rem, 100%), 1fr)); gap: 0.9rem; }
.panel { display: flex; flex-direction: column; gap: 0.6rem; padding: 0.9rem 1rem 1rem; }
.board { overflow: clip; }
.board.previewing { outline: 2px dashed var(--primary-text); outline-offset: 2px; }
.board > header {
  display: flex; flex-wrap: wrap; align-items: center; gap: 0.5rem;
  padding: 0.7rem 1rem; border-bottom: 1px solid var(--border);
}

.alarm { color: var(--alarm); font-weight: 600; }
.batch-tag {
  display: inline-block; width: auto; min-height: 0; padding: 0.1em 0.45em; border-radius: 4px;
  background: var(--paint); color: var(--ink); font-size: 0.78rem; font-weight: 700; line-height: 1.4;
}

/* The phases of a stay, in the bars and in their key. A ramp is the vessel's level as it's pumped. */
.working { background: var(--paint); }
.filling, .emptying { background: color-mix(in srgb, var(--paint) 68%, var(--card)); }
.filling { clip-path: polygon(0 100%, 100% 0, 100% 100%); }
.emptying { clip-path: polygon(0 0, 100% 100%, 0 100%); }
.blocked {
  background: repeating-linear-gradient(135deg, var(--hatch) 0 2px, var(--card) 2px 6px);
  box-shadow: inset 0 0 0 1px var(--hatch);
}
.overdue {
  background:
    repeating-linear-gradient(45deg, var(--alarm) 0 1.5px, transparent 1.5px 6px),
    repeating-linear-gradient(135deg, var(--alarm) 0 1.5px, var(--card) 1.5px 6px);
  box-shadow: inset 0 0 0 2px var(--alarm);
}

/* A first-free stage has a dashed line around it. */
.first-free::after {
  content: ""; position: absolute; inset: -3px 0; border: 1.5px dashed var(--foreground);
  border-radius: 3px; pointer-events: none;
}

@media (max-width: 640px) {
  .app { padding-inline: 0.6rem; }
}
