.line { display: grid; flex: 1; grid-template-columns: minmax(0, 1fr) clamp(2.5rem, 16vw, 15rem) 6rem; align-items: center; gap: 0.75rem; width: 100%; min-height: 2.1rem }
.name { overflow: hidden; text-overflow: ellipsis; font-weight: 500 }
.name small { color: var(--muted-foreground); font-weight: 400 }
.outline :global([role="treeitem"]):has(.selected) { background: var(--selected) }
