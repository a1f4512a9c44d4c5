.traffic, .facts, .nothing, small { color: var(--muted-foreground) }
p { margin: 0 }

.bill, .total, .nothing, .moves {
  margin-top: 0.9rem;
  padding-top: 0.9rem;
  border-top: 1px solid var(--border);
}

.bill { display: grid; gap: 0.4rem }
h3, li, .total { display: flex; justify-content: space-between; gap: 0.75rem; margin: 0 }
h3, .total { font: 600 1rem/1.3 var(--font-sans) }
.total { margin-top: 0.9rem }
.facts { margin-top: -0.3rem; font-size: 0.85rem }

ul {
  display: grid;
  gap: 0.25rem;
  margin: 0.15rem 0 0;
  padding: 0;
  list-style: none;
  font-size: 0.9rem;
}

li small { white-space: nowrap }
h3 button { color: inherit; font: inherit; text-align: start; white-space: normal }
.add { width: 100%; margin-top: 1rem }
h3 button:not(:hover) { text-decoration-color: var(--border) }
.moves li { align-items: center }
