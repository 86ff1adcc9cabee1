.forecast { display: grid; flex: 1 1 170px; gap: 3px; align-content: center; height: 42px; margin-right: 8px }
.forecast p { margin: 0; color: var(--faint-ink); font: 1rem/1.15 var(--font-heading) }
.forecast .wasted { color: var(--red-ink) }
.branches { display: flex; justify-content: space-between }
.branches span { color: var(--tone-ink) }

.balance { position: relative; display: flex; height: 16px; overflow: hidden; border: 2px solid var(--ink); border-radius: 8px }
.balance div { background: var(--tone); transition: flex-grow 0.2s }
/* This marks the even split to aim for. */
.balance::after { content: ""; position: absolute; inset: 0 auto 0 calc(50% - 1px); border-left: 2px solid var(--ink) }

@container (width < 720px) {
  .forecast p { font-size: 0.88rem }
  button :global(svg) { display: none }
  button:not(.main-action) { padding-inline: 8px; font-size: 0.82rem }
}

@media (width < 640px) {
  .forecast { flex-basis: 100%; margin: 0 }
  .main-action { flex: 1; padding-inline: 0 }
}
