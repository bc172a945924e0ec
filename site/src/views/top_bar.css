.top-bar {
  display: flex;
  flex-wrap: wrap;
  align-items: center;
  gap: 0.25rem 1.5rem;
  padding: 0.5rem var(--page-margin);
  border-bottom: 1px solid var(--border);
  background: var(--card);
}

.title { display: flex; align-items: center; gap: 0.65rem; min-width: 0; }
.title h1 { margin: 0; font-size: 1.05rem; line-height: 1.2; overflow-wrap: anywhere; }
.title p { margin: 0; font-size: 0.75rem; color: var(--muted-foreground); }

.logo {
  display: grid;
  flex: none;
  place-items: center;
  width: 2.25rem;
  height: 2.25rem;
  border-radius: 0.6rem;
  font-size: 1.2rem;
  background: var(--primary);
  color: var(--primary-foreground);
}

.months { display: flex; align-items: center; }

/* It has room for the badge, so that the arrows stay put from one month to the next. */
.showing { display: flex; align-items: center; justify-content: center; gap: 0.4rem; min-width: 13.5rem; }
.showing h2 { margin: 0; font-size: 1rem; }

.tools { display: flex; align-items: center; gap: 0.25rem; margin-left: auto; }

@media (max-width: 62rem) {
  .top-bar { column-gap: 0.75rem; }
  .title { flex: 1 1 calc(100% - 14rem); }
  .top-bar > :global([role="tablist"]), .months { order: 1; }
  .months { margin-left: auto; }
}

@media (max-width: 38rem) {
  .logo { display: none; }
  .tools { gap: 0; }
  .top-bar > :global([role="tablist"]) { flex: 1 0 100%; }
  .months { flex: 1; justify-content: space-between; }
}
