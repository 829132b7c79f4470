section {
  display: flex; flex-wrap: wrap; align-items: center; gap: 0.5rem; padding: 0.7rem 1rem;
  border-bottom: 1px solid var(--border); outline: none; background: var(--trial); scroll-margin-top: 12rem;
}
section > div { flex: 1 1 20rem; }
h2 { color: var(--primary-text); }
p { max-height: 6em; margin: 0.1rem 0 0; overflow-y: auto; font-size: 0.88rem; }
small { color: var(--muted-foreground); font-size: 0.78rem; }
