.stage { display: block; width: 100%; max-height: max(190px, 100vh - 496px); user-select: none }
/* The controls are taller on a touch screen. */
@media (pointer: coarse) { .stage { max-height: max(190px, 100vh - 520px) } }

.wallpaper { stroke: #e9cc92; stroke-width: 260; stroke-dasharray: 22 }
.panels { stroke: #a8693e; stroke-width: 56; stroke-dasharray: 58 20 }
.wood { stroke: var(--ink); stroke-width: 3; stroke-linejoin: round }
.plaque { fill: var(--ink); stroke: none; font: 700 18px var(--font-heading); text-anchor: middle }

.stem { fill: none; stroke: #3f7d3a; stroke-width: 4 }
.bloom { fill: white; stroke-width: 2; transform: translateY(-46px) }
.wilted .bloom { fill: #b7a37a; transform: translate(-18px, -24px) scale(0.7, 0.85) }

.air { stroke-width: 2.5; stroke-linejoin: round; animation: drift 2.5s ease-in-out infinite }
.fume { fill: var(--stink); stroke: var(--stink-ink); opacity: 0.9 }
.sparkle { fill: white; stroke: var(--fresh-ink) }

@keyframes drift { 50% { transform: translate(6px, -9px) scale(1.2) rotate(12deg) } }

/* Its height is set for the longest speech, so that the buttons below never move under a finger. */
.speech {
  display: flex;
  align-items: center;
  justify-content: center;
  gap: 14px;
  min-height: 3.6rem;
  margin: 0;
  padding: 4px 18px;
  background: var(--ink);
  color: var(--paper);
  font: 1.08rem/1.25 var(--font-heading);
}
.speech strong { flex: none; color: var(--brass); font-size: 1.35rem }

@media (width < 640px) {
  .stage { max-height: max(90px, 100svh - var(--beside-stage, 0px)) }
  .speech { gap: 10px; min-height: 5rem; padding: 4px 12px; font-size: 0.92rem; line-height: 1.2 }
  .speech strong { max-width: 5.6rem; font-size: 1.1rem }
}
