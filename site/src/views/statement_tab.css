.statement {
  display: grid;
  flex: 1;
  grid-template: minmax(0, 1fr) / var(--side-width) minmax(0, 1fr);
  gap: var(--gutter);
  min-height: 0;
}

.summary { align-self: start; }
.summary p { margin: 0; font-size: 0.9rem; }

@media (max-width: 62rem) {
  .statement { grid-template: auto / minmax(0, 1fr); align-content: start; }
}
