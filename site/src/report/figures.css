.figures { display: flex; flex: 1 1 30rem; flex-wrap: wrap; gap: 0.4rem 1.75rem; margin: 0; }
.figures > div { flex: 0 1 auto; min-width: 8rem; }
dt { margin: 0; color: var(--muted-foreground); font-size: 0.75rem; font-weight: 400; }
dd { margin: 0; white-space: nowrap; }
small { display: block; color: var(--primary-text); font-size: 0.75rem; }
strong { font-size: 1.2rem; line-height: 1.3; }

@media (max-width: 640px) {
  .figures { column-gap: 1rem; }
  .figures > div { min-width: 5rem; }
  strong { font-size: 1rem; }
}
