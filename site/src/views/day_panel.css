.inspector { display: flex; flex-direction: column; gap: 0.7rem; min-height: 0; overflow-y: auto; }

#spread { margin: 0; font-size: 0.9rem; }

.all-clear { display: flex; align-items: center; gap: 0.4rem; margin: 0; font-size: 0.9rem; color: var(--success); }

.flags {
  display: grid;
  gap: 0.5rem;
  justify-items: start;
  padding: 0.65rem 0.75rem;
  border-radius: 0.5rem;
  background: var(--warning-soft);
  font-size: 0.9rem;
}

.flags ul { display: grid; gap: 0.4rem; margin: 0; padding: 0; list-style: none; }
.flags li, .flags p { margin: 0; }
.flags strong { color: var(--warning); }

.legend {
  display: flex;
  flex-wrap: wrap;
  gap: 0.1rem 0.9rem;
  margin: auto 0 0;
  padding: 0.6rem 0 0;
  border-top: 1px solid var(--border);
  font-size: 0.82rem;
  color: var(--muted-foreground);
  list-style: none;
}

.legend li { margin: 0; }

.corner::before {
  display: inline-block;
  margin-right: 0.45em;
  border: 0.35em solid transparent;
  border-top-color: var(--mark, var(--primary-text));
  border-left-color: var(--mark, var(--primary-text));
  content: "";
}

.corner.rejected { --mark: var(--destructive); }
