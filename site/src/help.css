.help { width: min(38rem, 100vw - 1.5rem); max-width: none }
h2 { outline: none }
p { font-size: 0.95rem }

.examples { display: grid; grid-template-columns: repeat(3, 1fr); gap: 10px }
figure { margin: 0 }
.people { display: flex; overflow: hidden; border: 2px solid var(--ink); border-radius: 10px }
.people div { flex: 1; padding-top: 4px; background: var(--tone, white) }
figcaption { display: grid; gap: 2px; justify-items: center; margin-top: 6px; color: var(--ink); text-align: center }
