@import "stet/look";

@palette { color: #b9770e; gray: warm }

:root {
  --font-heading: "Iowan Old Style", "Palatino Linotype", Georgia, "Liberation Serif", serif;
  --font-words: ui-monospace, Menlo, Consolas, "DejaVu Sans Mono", monospace;
  --gold: #ffd23f;
  --paper: #f5ead2;
  --paper-edge: #d8c59c;
  --ink: #33261a;
  --faded-ink: #6c5a42;
  --rust: #a82c12;
  --water: #12708c;
  background: #0d2f36;
}

body { background: none }

.claim {
  display: grid;
  grid-template: "stage header" auto "stage desk" minmax(0, 1fr) / minmax(0, 1fr) 27rem;
  gap: 0.6rem 0;
  height: 100dvh;
  max-width: 92rem;
  margin: 0 auto;
  padding-right: 1.25rem;
  background: none;
}

.claim > header { grid-area: header; display: flex; align-items: center; padding-top: 0.9rem }
.claim > header h1 { flex: 1; margin: 0 }
.claim > header button { color: var(--paper) }
.claim > header button:hover { background: rgb(255 255 255 / 0.15) }
h1, h2, h3 { font-family: var(--font-heading) }
h1 { color: var(--gold); font-size: 1.9rem; text-shadow: 0 2px 6px rgb(0 0 0 / 0.6) }

.stage { grid-area: stage; position: relative }
.stage canvas { position: absolute; inset: 0; width: 100%; height: 100% }

.desk {
  grid-area: desk;
  display: flex;
  flex-direction: column;
  gap: 0.75rem;
  max-height: calc(100% - 1rem);
  align-self: start;
  overflow-y: auto;
  padding: 1rem 1.1rem;
  border-radius: 0.9rem;
  background: linear-gradient(#f9f1de, var(--paper));
  color: var(--ink);
  box-shadow: 0 0 0 1px rgb(0 0 0 / 0.4), 0 12px 30px rgb(0 0 0 / 0.45);
}

:is(.desk, dialog) button:not(.primary, .plain, .ghost) { background: #e9d9b4; color: var(--ink) }
:is(.desk, dialog) button:not(.primary, .plain, :disabled):hover { background: #dfca9b }

.desk > footer { display: flex; flex-wrap: wrap; gap: 0.5rem }
.desk > footer > * { flex: 1; white-space: nowrap }

/* The suggestions lie in a strip that's kept clear for them, so they never hide the forecast. */
.suggestions, .suggestions [role="listbox"] {
  padding: 0;
  border: 0;
  background: none;
  box-shadow: none;
}

.suggestions [role="listbox"] {
  grid-auto-flow: column;
  grid-auto-columns: max-content;
  gap: 0.3rem;
  max-width: min(24.5rem, 100vw - 3rem);
  overflow-x: auto;
  scrollbar-width: none;
}

.suggestions [role="option"] {
  min-height: 0;
  height: 1.6rem;
  padding: 0 0.55rem;
  border-radius: 1rem;
  background: #e9d9b4;
  color: var(--ink);
  font: 0.85rem var(--font-words);
  cursor: pointer;
}

.suggestions [aria-selected="true"] { background: var(--ink); color: var(--paper) }

dialog { background: var(--paper); color: var(--ink) }
dialog.wide { width: min(46rem, 100vw - 1.5rem); max-width: none }
dialog header { display: flex; justify-content: space-between; align-items: center; gap: 1rem }
dialog h2 { margin: 0; font-size: 1.5rem }

/* A hint shows in the corner of the pan, where it's clear of the keys. */
.toasts { --toasts-inset: 0.75rem auto auto 0.75rem }
