button { color: var(--faded-ink); font-weight: normal }
button:hover { background: #e9d9b4; color: var(--ink) }
