.overview {
  display: grid;
  grid-template-columns: 15rem minmax(0, 1fr) var(--side-width);
  gap: var(--gutter);
}

.worked-out { margin: 0.25rem 0 0; font-size: 0.82rem; }

@media (max-width: 62rem) {
  .overview { grid-template-columns: repeat(2, minmax(0, 1fr)); }
  .overview > :global(.chart) { grid-column: 1 / -1; order: 1; }
}

@media (max-width: 38rem) {
  .overview { grid-template-columns: minmax(0, 1fr); }
}
