.masthead { display: flex; align-items: center; gap: 0 16px; padding: 10px 0; color: var(--paper) }
h1 { margin: 0; font-size: 1.85rem; font-weight: 700; letter-spacing: -0.01em }
.sitting { display: flex; align-items: center; gap: 12px; font-size: 1.1rem; white-space: nowrap }
.court-name { gap: 4px; padding: 0 6px 0 10px; border: 1px solid var(--brass); color: var(--brass); font: 700 1em var(--font-heading) }
.case-number { margin: 0; color: var(--brass); font: italic 1em var(--font-heading) }

nav { display: flex; gap: 2px; margin-left: auto }
nav button { color: var(--paper) }
button:hover { background: #ffffff22 }
button:focus-visible { outline-color: var(--brass) }

@media (width < 980px) {
  nav button { padding-inline: 10px }
  /* The buttons keep their names for screen readers. */
  nav span { position: absolute; clip-path: inset(50%); width: 1px; overflow: hidden }
}

@media (width < 760px) {
  .masthead { display: grid; grid-template-columns: 1fr auto; gap: 0; padding: 6px 0 6px 6px }
  h1 { font-size: 1.25rem; line-height: 1.1 }
  .sitting { font-size: 0.9rem }
  .court-name { height: 26px; min-height: 0; margin-top: 2px }
  nav { grid-area: 1 / 2 / 3 }
}
