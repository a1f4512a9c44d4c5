.line {
  display: grid;
  flex: 1;
  grid-template-columns: minmax(0, 1fr) clamp(2.5rem, 16vw, 15rem) 6rem;
  align-items: center;
  gap: 0.75rem;
  width: 100%;
  min-height: 2.1rem;
}

.name { overflow: hidden; text-overflow: ellipsis; white-space: nowrap; font-weight: 500 }
.name small { color: var(--muted-foreground); font-weight: 400 }
.outline :global([role="treeitem"]):has(.selected) { background: var(--selected) }

@media (max-width: 40rem) {
  .line { grid-template-columns: minmax(0, 1fr) 2.5rem 5rem; gap: 0.4rem }
  .name small { display: none }
}
