.lineup { display: grid; grid-template-columns: repeat(10, minmax(0, 1fr)); gap: 6px }

.volunteer {
  position: relative;
  display: flex;
  flex-direction: column;
  align-items: stretch;
  gap: 0;
  padding: 0;
  overflow: hidden;
  border: 2px solid var(--rule);
  border-radius: 10px;
  background: var(--paper-shade);
  color: var(--ink);
  opacity: 1;
  touch-action: manipulation;
  user-select: none;
  transition: translate 0.12s, background 0.12s, box-shadow 0.12s;
}
.volunteer:enabled:hover { border-color: var(--ink) }
.volunteer[aria-pressed="true"] {
  border-color: var(--ink);
  background: var(--brass);
  box-shadow: 0 3px 0 var(--ink);
  translate: 0 -3px;
}

.name { background: white; font-size: 0.85rem; font-weight: 700; line-height: 1.45; text-align: center }

@media (width < 640px) {
  .lineup { grid-template-columns: repeat(5, minmax(0, 1fr)) }
  .volunteer :global(.portrait) { height: 46px }
}
