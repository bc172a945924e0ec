.sheet { display: flex; flex-direction: column; min-height: 0; padding: 0; overflow: hidden; }

.toolbar {
  display: flex;
  flex-wrap: wrap;
  align-items: center;
  gap: 0.5rem 1rem;
  padding: 0.5rem 0.75rem;
  border-bottom: 1px solid var(--border);
}

.scroller {
  --least-name-width: clamp(112px, var(--widest-name), 180px);
  --name-width: var(--least-name-width);
  --day-width: var(--widest-day);
  --total-width: max(84px, var(--widest-total));
  --pinned-width: var(--total-width);
  --heading-height: 32px;
  --line-height: 25px;
  container-type: size;
  scroll-snap-type: x mandatory;
  position: relative;
  flex: 1;
  min-height: 0;
  overflow: auto scroll; /* The container's size allows only for a scrollbar that's always there. */
  outline: none;
  user-select: none;
}

table {
  width: calc(var(--name-width) + var(--days) * var(--day-width) + var(--total-width));
  margin: 0;
  table-layout: fixed;
  border-collapse: separate;
  border-spacing: 0;
  font-size: 12.5px;
}

th, td {
  box-sizing: border-box;
  width: var(--day-width);
  height: var(--line-height);
  padding: 0 7px 0 0;
  border: solid var(--border);
  border-width: 0 1px 1px 0;
  background-color: var(--card);
  text-align: right;
  vertical-align: middle;
  white-space: nowrap;
}

/* The names take up the slack, so that no number is half hidden behind them and misread. */
@supports (width: mod(2px, 1px)) {
  table { --name-width: calc(var(--least-name-width) + mod(100cqw - var(--least-name-width) - var(--pinned-width), var(--day-width))); }
}

td { position: relative; cursor: cell; }
td:not(.total) { scroll-margin: var(--heading-height) var(--pinned-width) 0 var(--name-width); scroll-snap-align: none start; }

thead th { position: sticky; top: 0; z-index: 2; height: var(--heading-height); font-weight: 600; color: var(--foreground); }
thead th small { font-size: 11px; font-weight: 400; color: var(--muted-foreground); }
thead th :global(svg) { margin-right: 3px; font-size: 11px; }


/* A note goes under a date or a number, without making its line any taller. */
thead th:has(.note), td:has(.note) { line-height: 1; }
table .note { display: block; font-size: 10px; font-style: italic; font-weight: 400; line-height: 1; color: var(--muted-foreground); }

.name, .total { position: sticky; z-index: 1; }
thead .name, thead .total { z-index: 3; }

.name {
  left: 0;
  width: var(--name-width);
  padding-left: 12px;
  overflow: hidden;
  font-weight: 500;
  color: var(--foreground);
  text-align: left;
  text-overflow: ellipsis;
}

thead .name { font-weight: 400; line-height: 1.1; color: var(--muted-foreground); white-space: normal; }
.total { right: 0; width: var(--total-width); border-left-width: 1px; font-weight: 600; cursor: default; }

.typed td:not(.total), .layer-hours .well td:not(.total) { color: var(--primary-text); }
.derived > * { background-color: var(--muted); }
.produced > * { font-weight: 600; }
.produced .spread { font-style: italic; }
.estimated td { color: var(--muted-foreground); }
.factor > * { border-bottom: 2px solid var(--input); }

th.flagged, .factor .flagged, .unallocated .flagged:not(:empty) {
  background-color: var(--warning-soft);
  font-weight: 600;
  color: var(--warning);
}

.down { background-color: color-mix(in oklab, var(--cause) 20%, var(--card)); }
.shut { background-color: color-mix(in oklab, var(--cause) 42%, var(--card)); }
.layer-hours .well td.down { font-weight: 700; color: var(--foreground); }
.idle { background-image: repeating-linear-gradient(135deg, transparent 0 5px, var(--border) 5px 6px); }

/* A corner marks the day of a test. */
.tested::before {
  position: absolute;
  top: 0;
  left: 0;
  border: 4.5px solid transparent;
  border-top-color: var(--mark, var(--primary-text));
  border-left-color: var(--mark, var(--primary-text));
  content: "";
}

.rejected { --mark: var(--destructive); }
.layer-tests .carried { color: var(--muted-foreground); }
.layer-tests .tested { font-weight: 700; color: var(--primary-text); }
.layer-tests .rejected { color: var(--destructive); text-decoration: line-through; }

td[aria-selected="true"] { box-shadow: inset 0 0 0 100px color-mix(in oklab, var(--ring) 14%, transparent); }
td.current { outline: 2px solid var(--input); outline-offset: -2px; }
.scroller:focus-within td.current { outline-color: var(--ring); }
thead th.current { box-shadow: inset 0 -2px var(--ring); }
.name.current { box-shadow: inset -2px 0 var(--ring); }

.status-line {
  min-height: 1.9rem;
  margin: 0;
  padding: 0.3rem 0.75rem;
  border-top: 1px solid var(--border);
  font-size: 0.86rem;
  color: var(--muted-foreground);
}

.status-line.refused { background: var(--destructive-soft); color: var(--destructive); }

@media (max-width: 38rem) {
  .scroller {
    --least-name-width: min(var(--widest-name), 110px);
    --day-width: max(var(--widest-day), var(--widest-total));
    --total-width: var(--day-width);
    --pinned-width: 0px;
    --line-height: 34px;
    scroll-snap-type: both mandatory;
    overflow: scroll;
  }

  /* This covers the slack at the bottom, where a line would be cut in half. */
  .scroller::after {
    position: sticky;
    inset: auto auto 0 0;
    z-index: 2;
    display: block;
    height: mod(100cqh - var(--heading-height), var(--line-height));
    background: var(--card);
    content: "";
  }

  td:not(.total) { scroll-margin-bottom: mod(100cqh - var(--heading-height), var(--line-height)); scroll-snap-align: start; }
  .total { right: auto; }
  .segmented { flex: 1 1 100%; }
  .segmented button { flex: 1; padding-inline: 0.25rem; font-size: 0.85rem; }
}
