.losses {
  display: grid;
  flex: 1;
  grid-template: minmax(0, 1fr) / minmax(0, 2fr) minmax(0, 3fr);
  gap: var(--gutter);
  min-height: 0;
}

.summaries { display: flex; flex-direction: column; gap: var(--gutter); }
.summaries p.muted { margin: 0; }

.causes { display: grid; gap: 0.65rem; margin: 1rem 0 0.25rem; padding: 0; list-style: none; }
.causes li { display: grid; grid-template-columns: auto 1fr auto; align-items: baseline; gap: 0.2rem 0.6rem; margin: 0; }
.causes small { color: var(--muted-foreground); }
.track { grid-column: 1 / -1; height: 0.5rem; overflow: hidden; border-radius: 0.25rem; background: var(--secondary); }
.track span { display: block; height: 100%; background: var(--cause); }

.by-day { display: flex; flex: 1; flex-direction: column; gap: 0.75rem; min-height: 10rem; }
.stacks { display: flex; flex: 1; gap: 2px; margin-bottom: 1.1rem; border-bottom: 1px solid var(--input); }
.day { position: relative; display: flex; flex: 1; flex-direction: column-reverse; max-width: 2.5rem; }
.day:hover, .day:focus-visible { background: var(--muted); }
.piece { flex: none; background: var(--cause); }
.day small { position: absolute; inset: 100% -6px auto; font-size: 0.75rem; color: var(--muted-foreground); text-align: center; }
.day:nth-child(even) small { display: none; }

@media (max-width: 62rem) {
  .losses { grid-template: auto / minmax(0, 1fr); }
}
