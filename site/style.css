@import "stet/look";

@palette { color: #17615e; gray: warm }

:root {
  --font-heading: "Iowan Old Style", "Palatino Linotype", Palatino, Georgia, "Liberation Serif", serif;
  --radius: 10px;

  --ink: #2b2024;
  --faint-ink: #6d5f58;
  --graphite: #45464b;
  --wall: #143635;
  --paper: #fdf7e8;
  --paper-shade: #f3e8cf;
  --rule: #dccdab;
  --brass: #f4bf42;
  --stink: #a9c934;
  --stink-ink: #4d6508;
  --cologne: #ee8fcb;
  --cologne-ink: #a02377;
  --fresh: #a9dcf0;
  --fresh-ink: #1a6285;
  --red-ink: #b92f25;
}

html { background: var(--wall) }
body { background: radial-gradient(120% 100% at 50% 0, #215553, transparent 80%) }

.game { max-width: 1380px; margin: auto; padding: 0 20px 20px; background: none; color: var(--ink) }
.game > main { display: grid; grid-template-columns: minmax(0, 1fr); gap: 18px; align-items: start; padding: 0 }

.sheet { border-radius: 14px; background: var(--paper); box-shadow: 0 6px 24px #0005; overflow: clip }

/* Whatever has a role or a verdict takes its colors from these. */
.stinker, .stinks { --tone: var(--stink); --tone-ink: var(--stink-ink) }
.cologne { --tone: var(--cologne); --tone-ink: var(--cologne-ink) }
.passes { --tone: var(--fresh); --tone-ink: var(--fresh-ink) }
.tag { padding: 1px 7px; border-radius: 6px; background: var(--tone); color: var(--ink); font-weight: 700; white-space: nowrap }

.proved { color: #17615e }
.lucky { color: #a05f00 }
.wrong { color: var(--red-ink) }

dialog { background: var(--paper); color: var(--ink) }
dialog p { color: inherit }
dialog h2 { font: 700 1.6rem var(--font-heading) }

/* It comes back with each unsaved move, so it lies over the stage or the notebook, clear of the desk. */
.save-warning {
  position: fixed;
  inset: 72px 16px auto;
  z-index: 1;
  display: flex;
  align-items: center;
  gap: 16px;
  width: fit-content;
  margin: 0 auto;
  padding: 10px 16px;
  border-radius: 10px;
  background: var(--ink);
  box-shadow: 0 6px 24px #0005;
  color: var(--paper);
}
.save-warning button { flex: none; color: inherit; text-decoration: underline }

/* The bar stays in reach when the window is too short for the whole courtroom. */
.action-bar {
  position: sticky;
  bottom: 0;
  display: flex;
  flex-wrap: wrap;
  align-items: center;
  justify-content: end;
  gap: 8px;
  margin: 4px -4px 0;
  padding: 8px 4px 12px;
  background: var(--paper);
}

.action-bar > button:not(.main-action) { border: 1px solid var(--rule); background: white }
.action-bar > button:not(.main-action):enabled:hover { border-color: var(--ink) }

.main-action {
  height: 46px;
  padding: 0 26px;
  border: 2px solid var(--ink);
  background: var(--brass);
  box-shadow: 0 3px 0 var(--ink);
  color: var(--ink);
  font: 700 1.25rem var(--font-heading);
}
.main-action:enabled:hover { background: #ffd25e }
.main-action:enabled:active { box-shadow: none; translate: 0 3px }

@media (width >= 1040px) {
  .game > main { grid-template-columns: minmax(0, 1.75fr) minmax(400px, 1fr); align-items: stretch }
  .save-warning { inset: auto 16px 16px auto; max-width: 400px }
}

@media (width < 640px) {
  .game { padding: 0 6px 12px }
  .game.unaided { padding-bottom: 4px }
  .game.unaided > main { gap: 4px }
  .unaided .action-bar { gap: 4px 8px; margin-top: 0; padding-block: 6px 8px }
  .unaided .action-bar button { height: 40px; min-height: 0 }
}

/* The courtroom is tight when a phone has too little height for its layout (src/layout.stet).
   Each view's own sheet says what it then gives up, under `@container tight`. */
@media (width < 640px) {
  .unaided .courtroom { container: tight / inline-size }
}
@media (width < 640px) and (height < 740px) {
  .crowded .courtroom { container: tight / inline-size }
}

@media (prefers-reduced-motion: reduce) {
  *, ::before, ::after { animation: none !important; transition: none !important }
}
