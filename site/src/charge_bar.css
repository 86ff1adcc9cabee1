.seats { display: flex; flex: 1; gap: 8px }
.seat {
  display: grid;
  flex: 1;
  gap: 0;
  place-content: center;
  height: 48px;
  padding: 0;
  border: 2px dashed var(--tone-ink);
  border-radius: 10px;
  background: white;
  color: var(--ink);
  line-height: 1.15;
  text-align: center;
}
.seat small { color: inherit }
.seat strong { font-size: 1.05rem }
.taken { border-style: solid; background: var(--tone) }
.seat[aria-pressed="true"] { border: 2px solid var(--ink); box-shadow: 0 0 0 3px var(--brass) }

.assessment { flex-basis: 100%; margin: 0; font: 1rem/1.2 var(--font-heading) }

@media (width < 640px) {
  :global(.unaided) .assessment { font-size: 0.85rem }
}
