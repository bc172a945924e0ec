h4 { margin: -0.5rem 0 0; font-size: 1.2rem; overflow-wrap: anywhere; }
.field-pair { grid-template-columns: 5.5rem minmax(0, 1fr); }

.tests { display: grid; gap: 0.4rem; margin: 0; padding: 0; font-size: 0.9rem; list-style: none; }
.tests:empty { display: none; }

.tests li {
  display: flex;
  align-items: center;
  justify-content: space-between;
  gap: 0.75rem;
  margin: 0;
  padding: 0.45rem 0.75rem;
  border-radius: 0.5rem;
  background: var(--muted);
}

.tests small { display: block; color: var(--muted-foreground); overflow-wrap: anywhere; }
.struck { text-decoration: line-through; }
