.help { width: min(36rem, 100vw - 1rem); max-width: none; font-size: 0.9rem; }
h2 { outline: none; font-size: 1.15rem; }
h3 { margin: 1rem 0 0; font-size: 1rem; }
p, ul { margin: 0.6rem 0; }
footer { display: flex; justify-content: end; margin-top: 0.75rem; }
