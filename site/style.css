@import "stet/look";

@palette { color: #b9770e; gray: warm }

:root {
  --font-heading: "Iowan Old Style", "Palatino Linotype", Georgia, "Liberation Serif", serif;
  --font-words: ui-monospace, Menlo, Consolas, "DejaVu Sans Mono", monospace;
  --gold: #ffd23f;
  background: #0d2f36;
}

body { background: none }

.claim {
  display: grid;
  grid-template: "stage header" auto "stage desk" minmax(0, 1fr) / minmax(0, 1fr) 27rem;
  gap: 0.6rem 0;
  height: 100dvh;
  max-width: 92rem;
  margin: 0 auto;
  padding-right: 1.25rem;
}

.claim > header { grid-area: header; padding-top: 0.9rem }
h1 { color: var(--gold); font-size: 1.9rem; text-shadow: 0 2px 6px rgb(0 0 0 / 0.6) }

.stage { grid-area: stage; position: relative }
.stage canvas { position: absolute; inset: 0; width: 100%; height: 100% }
