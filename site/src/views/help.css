.help { width: min(38rem, 100% - 2rem); max-width: none; font-size: 0.92rem }
h2 { outline: none }
h3 { margin: 1rem 0 0.25rem; font-size: 1rem }
p, ul { margin: 0.3rem 0 }
