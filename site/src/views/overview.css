.overview {
  display: grid;
  grid-template-columns: 15rem minmax(0, 1fr) var(--side-width);
  gap: var(--gutter);
}
