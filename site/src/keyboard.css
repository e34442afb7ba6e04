.keyboard { display: grid; gap: 0.25rem; user-select: none }
.keys { display: flex; justify-content: center; gap: 0.25rem }

.keys button {
  position: relative;
  display: grid;
  place-items: center;
  justify-content: center;
  width: calc((100% - 9 * 0.25rem) / 10);
  min-width: 0;
  height: 2.5rem;
  min-height: 0;
  padding: 0.35rem 0 0;
  overflow: hidden;
  border-radius: 0.35rem;
  background: #fffdf6;
  box-shadow: 0 0 0 1px var(--paper-edge), 0 2px 0 var(--paper-edge);
  color: var(--ink);
  cursor: pointer;
  touch-action: manipulation;
}

/* A touch ends on the element where it began, so that can't be a dot, which may have gone. */
.keys button * { pointer-events: none }

.keys button:active { translate: 0 1px }
.keys b { position: relative; font: 700 1.05rem var(--font-words) }
.keys .erase { width: 16%; padding: 0 }

.level { position: absolute; inset: auto 0 0; background: #c3c8c8 }
.flecks { position: absolute; inset: 3px 0 auto; display: flex; justify-content: center; gap: 2px }

.flecks i {
  width: 7px;
  height: 7px;
  border: 1px solid #8f5a06;
  border-radius: 50%;
  background: var(--gold);
}

.keys .used { background: #1986a6; color: white }
.used .level { background: #0d5a72 }

.keys .risky {
  background: #ffe1d8;
  box-shadow: 0 0 0 1px var(--rust), 0 2px 0 var(--rust);
  color: var(--rust);
}

.risky .level { background: #f7bfae }

small { margin-top: 0.15rem; color: var(--faded-ink); font-size: 0.75rem; text-align: center }
