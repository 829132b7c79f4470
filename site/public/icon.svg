<svg xmlns="http://www.w3.org/2000/svg" viewBox="0 0 32 32">
  <rect width="32" height="32" rx="7" fill="#b9553a"/>
  <path d="M4 6h10l6 9H4zM28 17h-8l-6 9h14z" fill="#fff"/>
</svg>
