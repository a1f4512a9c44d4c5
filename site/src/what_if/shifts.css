.shifts { margin: 0; padding: 0; list-style: none }

li {
  display: grid;
  grid-template-columns: 9.5rem minmax(3rem, 1fr) 12rem 6.5rem;
  align-items: center;
  gap: 0.15rem 0.9rem;
  margin: 0;
  padding: 0.5rem 0;
}

li + li { border-top: 1px solid var(--border) }
h3 { margin: 0; font: 600 0.95rem/1.3 var(--font-sans) }
p { margin: 0 }
.reasons { grid-column: 2 / -1; color: var(--muted-foreground); font-size: 0.8rem }
.badge { font-size: 0.85rem }

.bars { display: grid; gap: 2px }
.bars span { border-radius: 0 3px 3px 0; background: var(--hauler) }
.before { height: 0.3rem; opacity: 0.35 }
.after { height: 0.75rem }

@media (prefers-reduced-motion: no-preference) { .bars span { transition: width 0.3s } }

@media (max-width: 44rem) {
  li { grid-template-columns: minmax(0, 1fr) auto; row-gap: 0.3rem }
  .change { grid-area: 1 / 2 }
  .bars, .amounts, .reasons { grid-column: 1 / -1; text-align: start }
}
