.sniff-grid { display: table; width: 100%; margin: 0; table-layout: fixed; border-collapse: collapse; font-size: 0.78rem }
th, td { height: 26px; padding: 0; border: 0; border-bottom: 1px solid var(--rule); text-align: center; vertical-align: middle }
thead th { border-bottom: 2px solid var(--ink); color: var(--ink); font-size: inherit; font-weight: 700 }
tbody th { color: var(--faint-ink); font-size: inherit; font-weight: 400 }
.cell:nth-child(even) { background: #2b20240a }

col:is(.stinker, .cologne) { background: color-mix(in srgb, var(--tone) 45%, transparent) }
.objection { outline: 2px solid var(--red-ink); outline-offset: -1px }

.position { width: 24px }
.verdict { width: 55px; padding-left: 5px; text-align: left }
.left { width: 36px; padding-right: 3px; text-align: right; font-variant-numeric: tabular-nums }
td.verdict { color: var(--tone-ink); font-weight: 700 }

.member { display: block; margin: 0 0.5px; border-radius: 4px; font-size: 0.7rem; font-weight: 700; line-height: 19px }
.inked { animation: ink-in 0.7s }
.inked .member { background: var(--tone) }
.penciled .member { outline: 1px dashed var(--ink); outline-offset: -1px; background: white }
th.cleared { color: #998b80; font-weight: 400; text-decoration: line-through }
.cleared .member { opacity: 0.5 }
@keyframes ink-in { from { background: var(--brass) } }

.reuse { display: block; width: 21px; height: 22px; min-height: 0; padding: 0; border-radius: 5px; font-weight: 700; text-align: center; opacity: 1 }
.reuse:enabled { box-shadow: inset 0 0 0 1px var(--rule); background: white }
.reuse:enabled:hover { background: var(--brass) }

@media (width < 640px) {
  .sniff-grid { font-size: 0.7rem }
  .verdict { width: 47px; padding-left: 3px }
  .left { width: 32px }
  :global(.unaided) :is(th, td) { height: 23px }
}
