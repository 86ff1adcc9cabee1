.lineup { --across: 10; display: grid; grid-template-columns: repeat(var(--across), minmax(0, 1fr)); gap: 6px }
.of-12 { --across: 6 }
.of-8 { --across: 8 }

.place { display: grid; grid-template-columns: minmax(0, 1fr) }

.volunteer {
  position: relative;
  display: flex;
  flex-direction: column;
  align-items: stretch;
  gap: 0;
  padding: 0;
  overflow: hidden;
  border: 2px solid var(--rule);
  border-radius: 10px;
  background: var(--paper-shade);
  color: var(--ink);
  opacity: 1;
  touch-action: manipulation;
  user-select: none;
  transition: translate 0.12s, background 0.12s, box-shadow 0.12s;
}
.volunteer:enabled:hover { border-color: var(--ink) }
.volunteer[aria-pressed="true"] {
  border-color: var(--ink);
  background: var(--tone, var(--brass));
  box-shadow: 0 3px 0 var(--ink);
  translate: 0 -3px;
}

/* An unaided portrait is shorter, since the pencil's buttons are taller than the odds that they replace. */
.volunteer :global(.portrait) { height: var(--portrait-height) }
.lineup { --portrait-height: clamp(42px, 8vh, 72px) }
:global(.unaided) .lineup { --portrait-height: clamp(36px, 8vh - 8px, 72px) }

@media (width < 640px) {
  .lineup { --portrait-height: 46px }
}

@container tight (width < 640px) {
  :global(.crowded) .lineup { --portrait-height: 38px }
  :global(.unaided) .lineup { --portrait-height: 34px }
}

.name { background: white; font-size: 0.85rem; font-weight: 700; line-height: 1.45; text-align: center }

/* A cleared volunteer fades, but can still be sent in. */
.cleared :global(.portrait) { filter: grayscale(1); opacity: 0.35 }
.cleared .name { color: var(--faint-ink) }

.notes { display: flex; font-size: 0.75rem; font-weight: 700; line-height: 1.5; text-align: center }
.notes > span { flex: 1 }
.finding { background: var(--tone); animation: flash 0.6s }
.odds { background: color-mix(in srgb, var(--tone) calc(22% + var(--odds) * 0.78), white); transition: background 0.5s }
.ruled-out { background: white; color: var(--faint-ink); font-weight: 400 }
@keyframes flash { from { background: white } }

.legend { display: flex; align-items: center; gap: 5px; margin: 0; color: var(--faint-ink); font-size: 0.85rem }

@media (width < 640px) {
  .lineup { gap: 5px 3px }
  .of-8 { --across: 4 }
  .of-20 { --across: 7 }
  .volunteer { border-width: 1px; border-radius: 8px }
  .name { font-size: 0.78rem }
  .notes { font-size: min(0.68rem, 2.8vw); letter-spacing: -0.03em }
}
