.payers {
  display: grid;
  grid-template-columns: repeat(auto-fit, minmax(9.5rem, 1fr));
  gap: 0.75rem;
  list-style: none;
  margin: 0;
  padding: 0;
}

li {
  position: relative;
  display: grid;
  align-content: start;
  gap: 0.1rem;
  margin: 0;
  padding: 0.7rem 0.9rem;
  background: var(--card);
  border: 1px solid var(--border);
  border-top: 4px solid var(--hauler);
  border-radius: var(--radius);
}

h2 {
  margin: 0;
  padding-inline-end: 1.5rem;
  font: 600 0.9rem/1.3 var(--font-sans);
  overflow-wrap: anywhere;
}

strong { font: 600 1.4rem/1.3 var(--font-heading); font-variant-numeric: lining-nums tabular-nums }
small { color: var(--muted-foreground) }

button {
  position: absolute;
  inset-block-start: 0.3rem;
  inset-inline-end: 0.3rem;
  color: var(--muted-foreground);
}

@media (max-width: 30rem) { .owner:nth-child(odd) { grid-column: 1 / -1 } }
p { margin: 0 }
