.bar, .queued, .transfer { position: absolute; min-width: 0; min-height: 0; padding: 0; border-radius: 0; }

.bar { container: bar / inline-size; z-index: 1; display: flex; align-items: stretch; gap: 0; height: 40px; margin-top: 7px; background: none; }
.bar span { flex-basis: 0; min-width: 0; overflow: hidden; }
.bar .working {
  container-type: inline-size; display: flex; flex-direction: column; justify-content: center;
  color: var(--ink); line-height: 1.2; text-align: left; text-indent: 5px; white-space: nowrap;
}
.bar b { font-size: 0.8rem; }
.bar small { overflow: hidden; color: inherit; font-size: 0.7rem; text-overflow: ellipsis; }

.stalled {
  position: absolute; top: 50%; right: 6px; translate: 0 -50%; padding: 1px 7px; border-radius: 1rem;
  background: var(--card); color: var(--alarm); font-size: 0.7rem; font-style: normal; font-weight: 600;
  max-width: calc(100% - var(--work-from) - 40px); white-space: normal;
  display: -webkit-box; -webkit-box-orient: vertical; -webkit-line-clamp: 2; overflow: hidden; line-height: 1.25;
}

/* If a blocked bar's work is too short for its name, a tag reaches over the hatching instead. */
.over-work {
  container-type: inline-size; position: absolute; top: 50%; left: min(var(--work-from), 100% - 29px);
  width: calc(var(--work-to) - var(--work-from));
}
.bar .name-tag {
  display: none; position: absolute; left: 0; translate: 0 -50%; padding: 1px 2px; font-size: 0.75rem; border-radius: 3px;
  background: var(--paint); color: var(--ink); line-height: 1.25; white-space: nowrap;
}

.transfer { background: color-mix(in srgb, var(--paint) 15%, transparent); clip-path: inset(7px 0 6px); }
.transfer::after { content: ""; position: absolute; inset: auto 0.5px 6px; height: 17px; background: var(--paint); }

/* The rows are as wide as the tracks, so a scroll bar can't squeeze their minutes. */
.queue { position: absolute; inset-inline: 0; overflow: hidden auto; scrollbar-width: thin; }
.queue > div { position: relative; width: 100cqw; }
.queued {
  container-type: inline-size; display: block; height: 20px; margin-top: 4px; overflow: hidden;
  background: color-mix(in srgb, var(--paint) 16%, transparent); box-shadow: inset 3px 0 var(--paint);
  font-size: 0.7rem; line-height: 20px; text-align: left; text-indent: 7px; text-overflow: ellipsis; white-space: nowrap;
}
.queued.first-free::after { inset: 0; }

/* A label that doesn't fit is left out, since half of B23 would read as B2. */
@container (max-width: 70px) { .queued span { font-size: 0; } }
@container (max-width: 29px) { .queued b, .bar .working b, .bar small { font-size: 0; } .bar .name-tag { display: block; } }
@container bar (max-width: 29px) { .bar .name-tag { display: none; } }
@container bar (max-width: 110px) { .stalled { display: none; } }

.bar, .queued { cursor: grab; -webkit-touch-callout: none; }
.faded:not(:hover, :focus-visible) { opacity: 0.45; }
