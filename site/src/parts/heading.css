.heading {
  display: flex;
  flex-wrap: wrap;
  align-items: end;
  justify-content: space-between;
  gap: 0.75rem 1.5rem;
}

h1 { font-size: 1.9rem; margin: 0; overflow-wrap: anywhere }
hgroup p { color: var(--muted-foreground); margin: 0.15rem 0 0 }

.period {
  display: flex;
  align-items: center;
  background: var(--card);
  border: 1px solid var(--border);
  border-radius: var(--radius);
}

.period output { min-width: 6.5rem; text-align: center; font-weight: 600 }

@media print { .heading { display: none } }
