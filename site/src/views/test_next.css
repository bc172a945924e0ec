ol { margin: 0.3rem 0 0; padding: 0; list-style: none; }
li { display: flex; align-items: center; gap: 0.65rem; margin: 0; padding: 0.45rem 0; }
li + li { border-top: 1px solid var(--border); }
li div { flex: 1; min-width: 0; line-height: 1.3; overflow-wrap: anywhere; }
li small { display: block; color: var(--muted-foreground); }

.rank {
  display: grid;
  flex: none;
  place-items: center;
  width: 1.5rem;
  height: 1.5rem;
  border-radius: 50%;
  background: var(--secondary);
  font-size: 0.8rem;
  font-weight: 600;
}

li:first-child .rank { background: var(--primary); color: var(--primary-foreground); }
