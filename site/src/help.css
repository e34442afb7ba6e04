h2 { outline: none }
p { margin: 0; color: var(--ink); font-size: 0.95rem }
.word { font-family: var(--font-words) }

ul { display: flex; gap: 0.5rem; margin: 0; padding: 0; list-style: none }

li {
  flex: 1;
  display: grid;
  justify-items: center;
  align-content: start;
  gap: 0.3rem;
  margin: 0;
  font-size: 0.8rem;
  text-align: center;
}

li .word {
  padding: 0.15rem 0.8rem;
  border-radius: 1rem 0.8rem 1.1rem 0.7rem;
  background: #c3c6c7;
  box-shadow: 0 2px 0 #6d7274;
  font-size: 1.2rem;
}

.shared { color: #00569c }
.washed .word { background: #0c6d94; box-shadow: 0 2px 0 #073a52; color: #a5dcf2 }
.washed .shared { color: white }
