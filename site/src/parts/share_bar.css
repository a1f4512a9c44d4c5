.share-bar { display: flex; gap: 2px; height: 0.55rem; overflow: hidden; border-radius: 0.3rem }
.share-bar:empty { background: var(--secondary) }
.share-bar > span { background: var(--hauler) }

.share-bar > .owner {
  background: repeating-linear-gradient(135deg, var(--hauler) 0 3px, transparent 3px 6px);
}
