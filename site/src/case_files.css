.tally { display: flex; margin: 12px 0; text-align: center }
.tally div { display: flex; flex: 1; flex-direction: column-reverse }
.tally dt { color: inherit; font-weight: 700; text-transform: uppercase }
.tally dd { margin: 0; font: 700 2.6rem/1.1 var(--font-heading) }

.files { max-height: 40vh; margin: 0; padding: 0; overflow-y: auto; list-style: none }
.files li { display: grid; grid-template-columns: 6.5rem 1fr auto; margin: 0; padding: 9px 4px; border-top: 1px solid var(--rule) }
