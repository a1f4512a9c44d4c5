.banner { margin: -0.5rem 0 -0.4rem; color: var(--muted-foreground); font-size: 0.85rem }
.banner button { font-size: inherit }
