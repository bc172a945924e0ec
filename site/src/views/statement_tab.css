.statement {
  display: grid;
  flex: 1;
  grid-template: minmax(0, 1fr) / var(--side-width) minmax(0, 1fr);
  gap: var(--gutter);
  min-height: 0;
}

.side { display: flex; flex-direction: column; gap: var(--gutter); min-height: 0; }
.side .panel { --gap: 0.6rem; }
.side p { margin: 0; font-size: 0.9rem; }
.summary button { flex: 1 1 auto; }
.waiting { min-height: 0; }
.waiting dl { overflow-y: auto; }

@media (max-width: 62rem) {
  .statement { grid-template: auto / minmax(0, 1fr); align-content: start; }
}
