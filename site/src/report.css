p { color: var(--faded-ink); font-size: 0.9rem }
b { font-family: var(--font-words) }
.swirls :global(tbody tr:hover) { --row-background: #ecdcb8 }
i { color: var(--faded-ink) }

strong {
  padding: 0.1rem 0.7rem;
  border-radius: 1rem;
  background: var(--gold-sheen);
  color: #4a2a00;
}
