ul {
  display: grid;
  grid-template-columns: repeat(auto-fill, minmax(4.6rem, 1fr));
  margin: 0;
  padding: 0;
  list-style: none;
}

li { margin: 0 }
li button, b { font-family: var(--font-words) }
