.weighing { display: grid; gap: 0.6rem }

h2 {
  margin: 0;
  padding: 0.8rem;
  border-radius: 0.6rem;
  outline: none;
  background: var(--ink);
  color: var(--paper);
  font-size: 1.35rem;
  text-align: center;
}

h2.won { background: var(--gold-sheen); color: #4a2a00 }

p { margin: 0; color: var(--faded-ink); font-size: 0.85rem }

.sides { display: grid; grid-template-columns: repeat(2, minmax(0, 1fr)); gap: 0.75rem }
h3 { margin: 0 0 0.2rem 0.4rem; font-size: 1.05rem }
ol { margin: 0; padding: 0; list-style: none }
li { margin: 0; border-top: 1px solid var(--paper-edge) }

li button {
  display: grid;
  justify-items: start;
  justify-content: start;
  gap: 0;
  width: 100%;
  padding: 0.25rem 0.4rem;
  border-radius: 0.4rem;
  line-height: 1.25;
  cursor: pointer;
}

li button:hover { background: #ecdcb8 }
li button[aria-pressed="true"] { background: #cfe6ea; box-shadow: inset 3px 0 var(--water) }
li b { font-family: var(--font-words); overflow-wrap: anywhere }

.buttons { display: flex; flex-wrap: wrap; gap: 0.5rem }
.buttons > :global(button) { flex: 1 }

/* The verdict waits for the last swirl to settle. */
@media (prefers-reduced-motion: no-preference) {
  h2 { animation: stamp 0.35s 1.2s backwards }
}

@keyframes stamp {
  from { opacity: 0; scale: 1.08 }
}
