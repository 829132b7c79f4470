/* The columns are fixed, so figures that change during a drag can't wrap and push the chart down. */
.figures { display: grid; flex: 1 1 45rem; grid-template-columns: repeat(auto-fill, 9rem); gap: 0.4rem 1rem; margin: 0; }
dt { margin: 0; color: var(--muted-foreground); font-size: 0.75rem; font-weight: 400; }
dd { margin: 0; white-space: nowrap; }
small { display: block; color: var(--primary-text); font-size: 0.75rem; }
strong { font-size: 1.2rem; line-height: 1.3; }

@media (max-width: 640px) {
  .figures { grid-template-columns: 1fr 1.2fr 1fr; column-gap: 0.5rem; }
  strong { font-size: 0.95rem; }
}
