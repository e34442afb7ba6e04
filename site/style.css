@import "stet/look";

@palette { color: #b9770e; gray: warm }

:root {
  --font-heading: "Iowan Old Style", "Palatino Linotype", Georgia, "Liberation Serif", serif;
  --font-words: ui-monospace, Menlo, Consolas, "DejaVu Sans Mono", monospace;
  --gold: #ffd23f;
  --gold-sheen: linear-gradient(160deg, #fff4b8, var(--gold) 45%, #eeaa22);
  --paper: #f5ead2;
  --paper-edge: #d8c59c;
  --sand: #e9d9b4;
  --ink: #33261a;
  --faded-ink: #6c5a42;
  --rust: #a82c12;
  --water: #12708c;
  background: #0d2f36;
}

body { background: none }

.claim {
  display: grid;
  grid-template: "stage header" auto "stage desk" minmax(0, 1fr) / minmax(0, 1fr) 27rem;
  gap: 0.6rem 0;
  height: 100dvh;
  max-width: 92rem;
  margin: 0 auto;
  padding-right: 1.25rem;
  background: none;
}

.claim > header { grid-area: header; display: flex; align-items: center; padding-top: 0.6rem }
.claim hgroup { flex: 1; display: block }
.claim hgroup > * { margin: 0; line-height: 1.15 }
.claim hgroup p { color: #d5eaea; font-size: 0.85rem }
.claim > header button { color: var(--paper) }
.claim > header button:hover { background: rgb(255 255 255 / 0.15) }
h1, h2, h3 { font-family: var(--font-heading) }
h1 { color: var(--gold); font-size: 1.75rem; text-shadow: 0 2px 6px rgb(0 0 0 / 0.6) }

.stage { grid-area: stage; position: relative }

.desk {
  grid-area: desk;
  display: flex;
  flex-direction: column;
  gap: 0.7rem;
  max-height: calc(100% - 1rem);
  align-self: start;
  overflow-y: auto;
  padding: 1rem 1.1rem 0;
  border-radius: 0.9rem;
  background: linear-gradient(#f9f1de, var(--paper));
  color: var(--ink);
  box-shadow: 0 0 0 1px rgb(0 0 0 / 0.4), 0 12px 30px rgb(0 0 0 / 0.45);
}

:is(.desk, dialog > header, [role="alertdialog"]) button:not(.primary, .plain, .danger) {
  background: var(--sand);
  color: var(--ink);
}

:is(.desk, dialog > header, [role="alertdialog"])
  button:not(.primary, .plain, .danger, :disabled):hover { background: #dfca9b }

.desk > footer {
  display: flex;
  flex-wrap: wrap;
  gap: 0.4rem;
  margin-top: -0.3rem;
  padding: 0.3rem 0 0.9rem;
  background: var(--paper);
}

.desk > footer > * { flex: 1; gap: 0.3rem; padding-inline: 0.3rem; white-space: nowrap }

/* In a short window the desk scrolls. Its buttons stay in sight, if that leaves room to play. */
@media (min-height: 30rem) {
  .desk { scroll-padding-bottom: 4.5rem }
  .desk > footer { position: sticky; bottom: 0 }
}

/* The suggestions lie in a strip that's kept clear for them, so they never hide the forecast. */
.suggestions, .suggestions [role="listbox"] {
  padding: 0;
  border: 0;
  background: none;
  box-shadow: none;
}

.suggestions [role="listbox"] {
  grid-auto-flow: column;
  grid-auto-columns: max-content;
  gap: 0.3rem;
  max-width: min(24.5rem, 100vw - 3rem);
  overflow-x: auto;
  scrollbar-width: none;
}

.suggestions [role="option"] {
  min-height: 0;
  height: 1.6rem;
  padding: 0 0.55rem;
  border-radius: 1rem;
  background: var(--sand);
  color: var(--ink);
  font: 0.85rem var(--font-words);
  cursor: pointer;
}

.suggestions [aria-selected="true"] { background: var(--ink); color: var(--paper) }

dialog {
  --background: var(--paper);
  --card: var(--paper);
  --popover: var(--paper);
  --border: var(--paper-edge);
  background: var(--paper);
  color: var(--ink);
}

dialog[open] { display: grid; grid-template-columns: minmax(0, 1fr); gap: 0.85rem }
dialog[open] > * { margin: 0 }
dialog.wide { width: min(46rem, 100vw - 1.5rem); max-width: none }
dialog header { display: flex; justify-content: space-between; align-items: center; gap: 1rem }
dialog h2 { margin: 0; font-size: 1.5rem }

/* A hint shows in the corner of the pan, where it's clear of the keys. */
.toasts { --toasts-inset: 0.75rem auto auto 0.75rem }

/* On a narrow screen the desk goes under the pan, with the field or the verdict first. */
@media (max-width: 50rem), (max-aspect-ratio: 1 / 1) {
  .claim {
    grid-template: "header" auto "stage" auto "desk" auto / minmax(0, 1fr);
    gap: 0;
    height: auto;
    max-width: 46rem;
    padding: 0 0 0.5rem;
  }

  .claim > header { padding: 0.3rem 0.25rem 0 0.75rem }
  .claim h1 { font-size: 1.3rem }
  .claim hgroup p { font-size: 0.72rem }
  .claim > header button { width: 2.1rem; min-width: 0 }
  .stage { height: min(100vw, max(24rem, 100svh - 25rem)) }
  .desk { max-height: none; margin: 0.2rem 0.4rem 0; padding: 0.7rem 0.7rem 0 }
  .desk > :is(form, .assayer, .weighing) { order: -1 }
}

/* A laptop's window is often too short for the desk at its full size. */
@media (max-height: 46rem) and (min-width: 50rem) {
  :root { font-size: 87.5% }
}
