.drag-note {
  position: fixed; left: min(var(--x), 100vw - 13rem); z-index: 10; max-width: 24rem; translate: 12px calc(-100% - 13px);
  padding: 0.25rem 0.6rem; border-radius: 6px; background: var(--foreground); color: var(--background);
  font-size: 0.8rem; font-weight: 600; pointer-events: none;
}
.refused { background: var(--alarm); }
