.desk { container-type: inline-size; padding: 4px 14px 0 }
.desk-top { display: flex; flex-wrap: wrap; align-items: center; justify-content: space-between; gap: 4px 14px }
.desk :global([role="tab"]) { font-weight: 700 }
.desk :global([role="tabpanel"]) { margin: 0; padding: 10px 0 0; border-radius: 8px }

.nose-meter { display: flex; align-items: center; gap: 8px; margin: 0; font: 700 1.1rem var(--font-heading) }
.nose-meter path { fill: #f2a17e; stroke: var(--ink); stroke-linejoin: round }
.nose-meter .spent { fill: none; stroke: var(--rule) }

@container (width < 690px) {
  .nose-meter svg { display: none }
}

@media (width < 640px) {
  .desk { padding-inline: 8px }
  .desk-top { column-gap: 4px }
  .nose-meter { font-size: 0.95rem }
  .desk-top :global(.legend) { order: 1; width: 100%; justify-content: center }
}

@container tight (width < 640px) {
  .desk { padding-top: 0 }
  .desk :global([role="tab"]) { height: 36px; min-height: 0 }
  :global(.unaided) .desk :global([role="tabpanel"]) { padding-top: 5px }
}
