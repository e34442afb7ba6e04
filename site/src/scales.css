.scales { display: grid; gap: 0.3rem }

.scale {
  display: grid;
  grid-template-columns: 1fr auto;
  align-items: end;
  gap: 0.1rem 0.5rem;
  line-height: 1.25;
}

.scale b, .scale select { font: 700 1.05rem var(--font-heading) }

.scale select {
  justify-self: start;
  width: auto;
  height: 1.6rem;
  min-height: 0;
  padding-block: 0;
  padding-left: 0;
  border: 0;
  background-color: transparent;
  box-shadow: none;
  color: inherit;
  cursor: pointer;
}

.worth {
  font: 700 1.35rem / 1.1 var(--font-heading);
  font-variant-numeric: lining-nums tabular-nums;
}

.scale small { grid-column: 1 / -1; color: var(--faded-ink); font-size: 0.8rem }

.trough {
  grid-column: 1 / -1;
  height: 0.6rem;
  border-radius: 1rem;
  background: #dfcda5;
  box-shadow: inset 0 1px 2px rgb(0 0 0 / 0.25);
}

.dust { height: 100%; border-radius: inherit; background: linear-gradient(#ffdf66, #d98e0b) }
.rival .dust { background: linear-gradient(#b9825a, #7a4526) }

@media (prefers-reduced-motion: no-preference) {
  .dust { transition: width 1.4s ease-in-out }
}
