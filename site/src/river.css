.river { position: fixed; inset: 0; z-index: -1; overflow: hidden }
canvas { position: absolute; left: 0; width: 100%; max-width: none }
.bed { top: 0; height: 100%; object-fit: cover }
.light-on-water { bottom: 0; height: 200% }

@media (prefers-reduced-motion: no-preference) {
  .light-on-water { animation: drift 22s linear infinite }
}

@keyframes drift {
  to { translate: 0 50% }
}
