/* The table paints its rows in the page's background, but here it's on a card. */
.waits { --background: var(--card); }
