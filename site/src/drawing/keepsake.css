@keyframes draw {
  from {
    stroke-dashoffset: 1;
  }
}

@keyframes appear {
  from {
    opacity: 0;
  }
}

@media (prefers-reduced-motion: no-preference) {
  .stride-line {
    stroke-dasharray: 1;
    animation: draw linear backwards;
  }

  .stride-number {
    animation: appear 0.2s backwards;
  }
}
