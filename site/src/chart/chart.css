.chart { --axis-height: 32px; display: flex; user-select: none; }
.scroller { flex: 1; min-width: 0; overflow-x: auto; border-left: 1px solid var(--border); }
.canvas { position: relative; width: calc(max(100%, 760px) * var(--zoom)); overflow: clip; }
#tracks { container-type: inline-size; position: relative; isolation: isolate; border-top: 1px solid var(--border); box-sizing: content-box; }

.lane-names { flex: none; width: 7.75rem; margin: 0; padding: var(--axis-height) 0 0; list-style: none; }
.lane-names li {
  display: flex; align-items: center; gap: 0.5rem; margin: 0; padding: 0 0.25rem 0 1rem;
  border-top: 1px solid var(--border); color: var(--muted-foreground); font-size: 0.75rem;
}
.lane-names span { display: block; line-height: 1.25; }
.lane-names .never { border: 0; color: var(--alarm); }
.lane-names .vessel-name div { flex: 1; min-width: 0; }
/* Three lines fit a lane, even where text is enlarged. Digits have the widths that were measured. */
.lane-names .vessel-name span {
  color: var(--foreground); font-size: 0.85rem; font-weight: 600;
  font-variant-numeric: normal; line-height: 17px; white-space: nowrap;
}
.lane-names .vessel-name.out span { color: inherit; }
.lane-names small { display: block; font-size: 0.68rem; line-height: 1.25; white-space: nowrap; }

.axis { position: relative; height: var(--axis-height); color: var(--muted-foreground); font-size: 0.72rem; }
.axis span { position: absolute; bottom: 3px; padding-left: 4px; line-height: 1.1; white-space: nowrap; }
.axis small { display: block; font-size: 0.62rem; }
.axis { cursor: ew-resize; touch-action: pan-y; }

.playhead { position: absolute; inset-block: 0; z-index: 2; border-left: 1px solid var(--foreground); opacity: 0.7; pointer-events: none; }
.playhead::before { content: ""; position: absolute; top: -3px; left: -6.5px; border: 6px solid transparent; border-top: 8px solid var(--foreground); }

.lane { border-bottom: 1px solid var(--border); }
.lane.tank { background: color-mix(in srgb, var(--foreground) 3%, transparent); }
.lane.trial, .vessel-name.trial { background: var(--trial); }
.lane.out, .lane-names .out { border-color: var(--card); background: color-mix(in srgb, var(--foreground) 10%, transparent); }
.hour { position: absolute; inset-block: 0; margin-left: -1px; border-left: 1px solid var(--border); opacity: 0.55; }

footer {
  display: flex; flex-wrap: wrap; align-items: center; justify-content: end; gap: 0.2rem 0.5rem;
  padding: 0.2rem 0.5rem 0.2rem 1rem; border-top: 1px solid var(--border);
}
.zoom { display: flex; }
.legend {
  --paint: #7d8794; --hatch: var(--paint);
  display: flex; flex: 1 1 20rem; flex-wrap: wrap; gap: 0.25rem 1.1rem; margin: 0; padding: 0;
  color: var(--muted-foreground); font-size: 0.78rem;
}
.legend li { display: flex; align-items: center; margin: 0; }
.legend i { position: relative; width: 24px; height: 14px; }
.legend .filling, .legend .emptying { width: 12px; }
.legend i:last-of-type { margin-right: 0.4rem; }

@media (max-width: 640px) {
  .lane-names { width: 4.9rem; }
  .lane-names li { padding-left: 0.5rem; }
  .lane-names :global(svg) { display: none; }
}
