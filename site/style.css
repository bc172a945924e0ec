@import "stet/look";

@palette { color: #0f6b62; gray: warm }

/* This sheet has the frame and what several views share. The rest is beside each view. */
:root {
  --font-size: 14px;
  --page-margin: 1.25rem;
  --gutter: 0.85rem;
  --side-width: 23rem;
  font-variant-numeric: tabular-nums;
}

body { background: var(--sidebar); }

/* The page fills a large window, and its panels scroll by themselves. */
.app { display: flex; flex-direction: column; height: 100dvh; min-height: 47rem; }

.app > main { display: flex; flex: 1; min-height: 0; padding: var(--gutter) var(--page-margin); }
.app > .alert { margin: var(--gutter) var(--page-margin) 0; }
.app > .alert:has(button) { display: flex; flex-flow: row wrap; align-items: center; gap: 0.5rem; }
.app > .alert p { flex: 1 1 20rem; margin: 0; }
.part { display: flex; flex: 1; flex-direction: column; gap: var(--gutter); min-width: 0; margin: 0; padding: 0; }

.workspace {
  display: grid;
  flex: 1;
  grid-template: minmax(0, 1fr) / minmax(0, 1fr) var(--side-width);
  gap: var(--gutter);
  min-height: 0;
}

.panel {
  min-width: 0;
  padding: 0.8rem 1rem;
  border: 1px solid var(--border);
  border-radius: 0.75rem;
  background: var(--card);
}

.panel h3 { margin: 0; font-size: 0.93rem; font-weight: 600; }

.panel h3 small { font-weight: 400; color: var(--muted-foreground); }
.headline { margin: 0 0 0.25rem; font-size: 1.6rem; font-weight: 650; line-height: 1.2; }
.headline small { font-size: 0.85rem; font-weight: 400; color: var(--muted-foreground); }

/* A panel that holds a data table, under a row of tools. */
.listing { display: flex; flex-direction: column; gap: 0.75rem; min-height: 0; }
.listing tr, .listing th { --row-background: var(--card); background-color: var(--card); }
.listing > :last-child { min-height: 0; }
.listing-tools { display: flex; flex-wrap: wrap; align-items: center; gap: 0.5rem; }
.listing-tools .end { margin-left: auto; }
.row-buttons { display: flex; justify-content: end; gap: 0.25rem; }

/* A question may have a line for each of many months. */
dialog.confirm p { max-height: 55dvh; overflow-y: auto; white-space: pre-line; }

.field-pair { display: grid; grid-template-columns: repeat(2, minmax(0, 1fr)); align-items: start; gap: 0.75rem; }

/* A column of labeled numbers, as in a ledger. */
.figures { display: block; margin: 0; font-size: 0.9rem; }
.figures > div { display: flex; justify-content: space-between; gap: 1rem; padding: 0.08rem 0; }
.figures dt { font-size: inherit; font-weight: 400; color: var(--muted-foreground); }
.figures dd { margin: 0; white-space: nowrap; }
.figures .ruled { margin-top: 0.2rem; padding-top: 0.25rem; border-top: 1px solid var(--border); }
.figures .total > * { font-weight: 600; color: var(--foreground); }
.figures .warning > * { color: var(--warning); }

/* Each cause of downtime has one color, on the sheet and in the losses. */
.swatch::before {
  display: inline-block;
  width: 0.7em;
  height: 0.7em;
  margin-right: 0.45em;
  border-radius: 2px;
  background: var(--cause);
  content: "";
}

.cause-pump { --cause: #d9534f; }
.cause-electrical { --cause: #c9a40a; }
.cause-workover { --cause: #8b62d6; }
.cause-flowline { --cause: #d4629f; }
.cause-storm { --cause: #3f8fdb; }
.cause-tanks_full { --cause: #a06a3c; }
.cause-maintenance { --cause: #5aa54a; }
.cause-not_given { --cause: #85858a; }

/* In a narrow window the panels stack, and the page scrolls. */
@media (max-width: 62rem) {
  :root { --page-margin: 0.75rem; }
  .app { height: auto; min-height: 100dvh; }
  .workspace { grid-template: min(34rem, 72dvh) auto / minmax(0, 1fr); }
  .listing { max-height: 85dvh; }
  .listing-tools > :first-child { flex: 1 1 9rem; }
}
