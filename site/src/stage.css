/* The stage gets the height that the window has left after --rest, but never less than --least.
   --rest is the sum of these heights, with the desk at its tallest, and a few pixels to spare.

                         masthead  speech  desk  notebook  gaps  --rest
   wide, with a mouse          53      58   364              20     496
   wide, with touch            64      58   376              20     520
   phone, ordinary             62      80   380                     522
   phone, crowded              62      80   467                     610
   phone, crowded, tight       62      64   425                     556
   phone, unaided              62      56   304       285     8     720 */
.stage {
  --least: 190px;
  --window: 100vh;
  --rest: 496px;

  display: block;
  width: 100%;
  max-height: max(var(--least), var(--window) - var(--rest));
  user-select: none;
}

@media (pointer: coarse) {
  .stage { --rest: 520px }
}

/* 100svh is the height that's left while a phone's browser shows its own bars. */
@media (width < 640px) {
  .stage { --least: 90px; --window: 100svh }
  :global(.ordinary) .stage { --rest: 522px }
  :global(.crowded) .stage { --rest: 610px }
  :global(.unaided) .stage { --least: 70px; --window: 100vh; --rest: 720px }
  :global(.closed) .stage { --rest: 0px }
}

@container tight (width < 640px) {
  :global(.crowded) .stage { --rest: 556px }
}

.wallpaper { stroke: #e9cc92; stroke-width: 260; stroke-dasharray: 22 }
.panels { stroke: #a8693e; stroke-width: 56; stroke-dasharray: 58 20 }
.wood { stroke: var(--ink); stroke-width: 3; stroke-linejoin: round }
.plaque { fill: var(--ink); stroke: none; font: 700 18px var(--font-heading); text-anchor: middle }

.stem { fill: none; stroke: #3f7d3a; stroke-width: 4 }
.bloom { fill: white; stroke-width: 2; transform: translateY(-46px) }
.wilted .bloom { fill: #b7a37a; transform: translate(-18px, -24px) scale(0.7, 0.85) }

.air { stroke-width: 2.5; stroke-linejoin: round; animation: drift 2.5s ease-in-out infinite }
.fume { fill: var(--stink); stroke: var(--stink-ink); opacity: 0.9 }
.sparkle { fill: white; stroke: var(--fresh-ink) }

@keyframes drift { 50% { transform: translate(6px, -9px) scale(1.2) rotate(12deg) } }

/* Its height is set for the longest speech, so that the buttons below never move under a finger. */
.speech {
  display: flex;
  align-items: center;
  justify-content: center;
  gap: 14px;
  min-height: 3.6rem;
  margin: 0;
  padding: 4px 18px;
  background: var(--ink);
  color: var(--paper);
  font: 1.08rem/1.25 var(--font-heading);
}
.speech strong { flex: none; color: var(--brass); font-size: 1.35rem }

@media (width < 640px) {
  .speech { gap: 10px; min-height: 5rem; padding: 4px 12px; font-size: 0.92rem; line-height: 1.2 }
  .speech strong { max-width: 5.6rem; font-size: 1.1rem }
}

@container tight (width < 640px) {
  .speech { min-height: 4rem; padding-block: 2px; font-size: 0.82rem; line-height: 1.15 }
  .speech strong { font-size: 1rem }
  :global(.unaided) .speech { min-height: 3.5rem }
}
