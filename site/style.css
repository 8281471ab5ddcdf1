@import "stet/look";

@palette { color: #2f6b3a; gray: warm }

:root {
  --font-size: 14px;
  --spacing: 3.5px;
  --radius: 8px;

  --desk: light-dark(#f3efe4, #14130f);
  --grain: light-dark(#e5ac27, #d9a530);
  --moving: light-dark(#2a7d46, #3f9d5e);
  --standing: light-dark(#c2610c, #dd7c25);
  --stopped: light-dark(#cf2e22, #ee5a4d);
  --after: light-dark(#63676c, #9da2a8);
  --hatching: repeating-linear-gradient(135deg, transparent 0 4px, light-dark(#0000001c, #ffffff22) 4px 5.5px);
  --late: light-dark(#7b3fc4, #b98cf2);
  --cart: light-dark(#1d63c4, #5c9bf0);
}

body { background: var(--desk); }

.app { display: flex; flex-direction: column; gap: 10px; min-height: 100dvh; padding: 10px 14px 14px; }
.top { display: flex; flex-wrap: wrap; align-items: center; gap: 8px; }
.top h1 { display: flex; align-items: center; gap: 8px; margin: 0 auto 0 0; font-size: 1.2rem; }
.top h1 svg { color: var(--primary-text); font-size: 1.5rem; }
.top > button:not(.ghost) { border: 1px solid var(--border); background: var(--card); }
.app > .alert { margin: 0; }

/* In the very corner, a toast would cover Replan after this as soon as it was pressed. */
.toasts { --toasts-inset: auto 1rem 4.5rem auto; }

/* A stop's tooltip lies over the next track's visits, and mustn't take a press from them. */
.tip { pointer-events: none; }

.panel {
  min-width: 0;
  border: 1px solid var(--border);
  border-radius: var(--radius);
  background: var(--card);
}

/* A dialog's small print, under its figures. */
.caution { margin: 12px 0 0; color: var(--muted-foreground); font-size: 0.9rem; }

.workspace {
  display: grid;
  flex: 1;
  grid-template:
    "setup map ledger" 1fr
    "editor editor editor" auto / 290px minmax(0, 1fr) 280px;
  gap: 10px;
}

/* The settings and the map take the height that's left, which is at least what the ledger needs. */
.workspace > .settings { grid-area: setup; contain: size; }
.workspace > .map { grid-area: map; min-height: 330px; contain: size; }
.workspace > .ledger { grid-area: ledger; }

.editor { grid-area: editor; }
.toolbar { display: flex; flex-wrap: wrap; align-items: center; gap: 8px 16px; padding: 8px 10px; }

@media (width < 1100px) {
  .workspace { grid-template: "map map" auto "editor editor" auto "setup ledger" auto / 1fr 1fr; align-content: start; }
  .workspace > .map { aspect-ratio: 2; width: 100%; min-height: 0; max-height: 45vh; }
  .workspace > .settings { contain: none; }
}

@media (width < 700px) {
  .app { padding-inline: 8px; }
  .top h1 { flex-basis: calc(100% - 9rem); font-size: 1rem; }
  .top > button:not(.ghost) { flex: auto; }
  .workspace { grid-template: "map" "editor" "setup" "ledger" / minmax(0, 1fr); }
}

@media print { .app:has(> dialog) > :not(dialog) { display: none; } }
