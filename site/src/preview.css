section {
  display: flex; flex-wrap: wrap; align-items: center; gap: 0.5rem; padding: 0.7rem 1rem;
  border-bottom: 1px solid var(--border); outline: none; background: var(--trial); scroll-margin-top: 12rem;
}
section > div { flex: 1 1 20rem; }
h2 { color: var(--primary-text); }
p { max-height: 6em; margin: 0.1rem 0 0; overflow-y: auto; font-size: 0.88rem; }
small { color: var(--muted-foreground); font-size: 0.78rem; }

footer { display: flex; flex: 1 1 32rem; flex-wrap: wrap; align-items: center; gap: 0.5rem; }
#harms {
  flex: 1 1 16rem; padding: 0.4rem 0.7rem; border-radius: var(--radius);
  background: color-mix(in srgb, var(--card) 55%, transparent);
  font-size: 0.88rem; line-height: 1.5; overflow-wrap: anywhere;
}
h3, li { margin: 0; font-size: inherit; }
/* The half line shows that there's more to scroll to. */
ul { max-height: 3.5lh; margin: 0; padding: 0; overflow-y: auto; list-style: none; }
