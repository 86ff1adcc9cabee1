.marks { display: flex; gap: 2px; margin-top: 2px }
.marks button {
  display: grid;
  flex: 1;
  place-content: center;
  min-width: 0;
  height: 24px;
  min-height: 0;
  padding: 0;
  border: 1px dashed #8d8a88;
  border-radius: 6px;
  color: #85817f;
  touch-action: manipulation;
}
.marks button:hover { border-color: var(--graphite) }
.marks button[aria-pressed="true"] { border: 1px solid var(--graphite); background: #dcdad8; color: var(--graphite) }

.symbol { position: relative; display: flex; font-size: 15px }
:is([aria-pressed="true"], .mark-legend) .symbol::after {
  content: "";
  position: absolute;
  inset: calc(50% - 1px) -5px auto;
  border-top: 2px solid;
  rotate: -35deg;
}

.mark-legend { display: flex; align-items: center; gap: 12px; margin: 0; color: var(--graphite); font-size: 0.85rem }
.mark-legend > span { display: flex; align-items: center; gap: 6px }
.fixed-marks { margin: 0; color: var(--graphite); font: italic 0.95rem/1.35 var(--font-heading) }

@media (width < 640px) {
  .mark-legend { order: 1; width: 100%; justify-content: center }
}
