.assayer { display: flex; flex-wrap: wrap; align-items: center; gap: 0.35rem }
ul { display: contents; list-style: none }
li { margin: 0 }

li button {
  padding: 0.25rem 0.6rem;
  border-radius: 1rem;
  background: #cfe6ea;
  color: #0d5a72;
  font: 700 0.85rem var(--font-words);
  cursor: pointer;
}

li button:hover { background: #b5d8df }

@media (pointer: coarse) {
  li button { padding-block: 0.5rem }
}
