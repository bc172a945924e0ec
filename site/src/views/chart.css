.chart { display: flex; flex-direction: column; gap: 0.80rem; min-height: 13rem; }
.heading { display: flex; flex-wrap: wrap; align-items: center; gap: 0.25rem 1rem; margin-top: -0.2rem; }
.verdict { margin-left: auto; }
.to-check { border-color: transparent; background: var(--warning-soft); color: var(--warning); }

.key { display: inline-flex; align-items: center; gap: 0.35rem; font-size: 0.82rem; color: var(--muted-foreground); }
.key::before { box-sizing: border-box; width: 0.75rem; height: 0.75rem; content: ""; }
.key.produced::before, .bar { border-radius: 2px 2px 0 0; background: color-mix(in oklab, var(--chart-1) 75%, var(--card)); }

.key.range::before, .band {
  border: solid color-mix(in oklab, var(--foreground) 70%, transparent);
  border-width: 1px 0;
  background: color-mix(in oklab, var(--foreground) 10%, transparent);
}

.plot { display: flex; flex: 1; gap: 0.5rem; padding-bottom: 1.1rem; font-size: 0.75rem; color: var(--muted-foreground); }
.axis { display: flex; flex-direction: column; justify-content: space-between; line-height: 0; text-align: right; }

.bars {
  display: flex;
  flex: 1;
  min-width: 0;
  border-bottom: 1px solid var(--input);
  background: linear-gradient(var(--border) 1px, transparent 0) 0 0 / 100% 50%;
}

.day { position: relative; flex: 1; min-width: 0; height: auto; min-height: 0; padding: 0; border-radius: 3px 3px 0 0; font-size: inherit; }
button.day:hover, .day[aria-current="true"] { background: color-mix(in oklab, var(--ring) 14%, transparent); }

.bar, .band { position: absolute; box-sizing: border-box; transition: height 250ms, bottom 250ms, background-color 250ms; }
.bar { inset: auto 20% 0; }
.band { inset-inline: 8%; }
.flagged .bar { background: #e9a23b; }

.date { position: absolute; inset: calc(100% + 2px) -4px auto; color: var(--muted-foreground); text-align: center; }
.flagged .date { font-weight: 700; color: var(--warning); }
.absent .date { opacity: 0.45; }

@media (prefers-reduced-motion: reduce) {
  .bar, .band { transition: none; }
}

@media (max-width: 75rem) {
  .day:nth-child(even) .date { display: none; }
}
