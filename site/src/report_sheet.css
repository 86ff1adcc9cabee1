.report { display: grid; grid-template-columns: auto 1fr; gap: 6px 28px; margin: 0; padding: 20px 22px 4px; outline: none }
.action-bar { grid-column: 1 / -1 }
.finding { display: grid; gap: 4px; align-content: start; justify-items: center }

.stamp {
  margin: 4px 0 14px;
  padding: 2px 18px;
  border: 6px double;
  border-radius: 10px;
  font: 700 2.4rem/1.2 var(--font-heading);
  letter-spacing: 0.06em;
  text-transform: uppercase;
  rotate: -5deg;
  animation: stamp 0.3s ease-in;
}
@keyframes stamp { from { opacity: 0; scale: 2.5 } }

.accused { display: flex; gap: 6px; margin: 0; padding: 0; list-style: none }
.accused li { width: 74px; margin: 0; overflow: hidden; border: 2px solid var(--ink); border-radius: 10px; background: var(--tone) }
.accused span { display: block; background: white; font-weight: 700; text-align: center }
.mistaken span { color: var(--red-ink) }
.mistaken :global(.portrait) { opacity: 0.45 }

.reasons p { margin: 0 0 9px; font: 1.08rem/1.35 var(--font-heading) }
.reasons p:first-child { font-size: 1.25rem; font-weight: 700 }

@media (width < 640px) {
  .report { grid-template-columns: 1fr; gap: 14px; padding-inline: 14px }
}
