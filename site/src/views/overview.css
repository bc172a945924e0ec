.overview {
  display: grid;
  grid-template-columns: 15rem minmax(0, 1fr) var(--side-width);
  gap: var(--gutter);
}

.headline { margin: 0 0 0.25rem; font-size: 1.6rem; font-weight: 650; line-height: 1.2; }
.headline small { font-size: 0.85rem; font-weight: 400; color: var(--muted-foreground); }
