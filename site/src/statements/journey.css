.journey { margin: 1.1rem 0 1.1rem 0.6rem; padding: 0; list-style: none }

li {
  position: relative;
  margin: 0;
  padding: 0 0 1rem 1.4rem;
  border-inline-start: 5px solid var(--hauler);
}

li:last-child { padding-bottom: 0; border-color: transparent }

li::before {
  content: "";
  position: absolute;
  inset-block-start: 0.25rem;
  inset-inline-start: -9px;
  width: 13px;
  height: 13px;
  box-sizing: border-box;
  background: var(--card);
  border: 3px solid var(--hauler);
  border-radius: 50%;
}

.stop::before {
  inset-block-start: -1px;
  inset-inline-start: -13px;
  width: 21px;
  height: 21px;
  background: var(--hauler);
}

li p { display: flex; justify-content: space-between; gap: 1rem; margin: 0; font-weight: 600 }
li .part { color: var(--muted-foreground); font-size: 0.9rem; font-weight: 400 }
