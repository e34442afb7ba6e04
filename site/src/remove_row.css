button { color: var(--faded-ink); font-weight: normal }
button:hover { background: var(--sand); color: var(--ink) }
