.tally { margin-block: 12px }
.tally :global(:is(table, th, td)) { background: none }
.tally :global(th) { text-transform: capitalize }
.tally b { font: 700 1.25rem/1 var(--font-heading) }

.files { max-height: 32vh; margin: 0; padding: 0; overflow-y: auto; list-style: none }
.files li { display: grid; grid-template-columns: 1fr auto 3.2rem; gap: 0 10px; margin: 0; padding: 9px 4px; border-top: 1px solid var(--rule) }
.files b { text-align: right }

/* An open case takes two lines at any width. Its name and its count share the middle column. */
.files li.open { grid-template-columns: auto 1fr auto }
.files li.open a { grid-column: span 2 }
.files li.open span { order: 1 }
.files .count { grid-column: span 2; text-align: right }

@media (width < 640px) {
  .files li { grid-template-columns: 1fr auto }
  .files .muted { order: 1 }
}

/* On a narrow phone, the columns close up and a court's name may wrap, so that none is cut off. */
@media (width < 480px) {
  .tally :global(:is(th, td)) { padding-inline: 4px }
  .tally :global(td:first-child) { white-space: normal }
}
