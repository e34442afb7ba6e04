.ledger { margin: 0; padding: 0; list-style: none }

.ledger li {
  display: flex;
  justify-content: space-between;
  align-items: center;
  height: 1.6rem;
  margin: 0;
  border-bottom: 1px solid var(--paper-edge);
}

.ledger b { font-family: var(--font-words) }
.unused { color: var(--faded-ink); font-size: 0.85rem; font-style: italic }
.haul { color: var(--faded-ink); font-size: 0.85rem; white-space: nowrap }
.haul em { color: var(--rust); font-style: normal; font-weight: 700 }
