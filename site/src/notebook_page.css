/* The gradient punches the holes for the spiral binding. */
.notebook {
  display: grid;
  gap: 12px;
  align-content: start;
  padding: 30px 14px 16px;
  background: radial-gradient(circle, var(--wall) 4.5px, transparent 5.5px) 0 4px / 26px 22px round no-repeat var(--paper);
}

header { display: flex; align-items: baseline; justify-content: space-between }
h2 { margin: 0; font: 700 1.5rem var(--font-heading) }
.remaining { margin: 0; font: 1rem var(--font-heading) }
.remaining strong { color: var(--red-ink); font-size: 1.9rem }

.findings { display: grid; grid-template-columns: auto 1fr; gap: 6px 10px; align-items: baseline; margin: 0; font-size: 0.9rem }
.findings dt { text-align: center }
.findings dd { margin: 0 }
.footnote { margin: 0; color: var(--faint-ink); font: italic 0.95rem/1.35 var(--font-heading) }

.shortlist { display: grid; grid-template-columns: repeat(auto-fill, minmax(165px, 1fr)); gap: 6px; margin: 0; padding: 0; list-style: none }
.shortlist li { margin: 0 }
.shortlist button { gap: 3px; width: 100%; padding: 0 4px; border: 1px solid var(--rule); background: white; font-size: 0.82rem; opacity: 1 }

@media (width < 640px) {
  .notebook { padding-inline: 8px }

  /* Only the grid is left, so that it fits below the desk. Screen readers still get the heading. */
  :global(.unaided) .notebook { padding-block: 2px 6px; background: var(--paper) }
  :global(.unaided) header { position: absolute; clip-path: inset(50%) }
  :global(.unaided) .footnote { display: none }
}
