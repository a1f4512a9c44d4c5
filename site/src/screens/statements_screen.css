.statements {
  display: grid;
  grid-template-columns: 18rem minmax(0, 1fr);
  align-items: start;
  gap: 1.25rem;
}

.sheets {
  display: grid;
  grid-template-columns: minmax(0, 1fr);
  gap: 1.25rem;
  margin: 0;
  padding: 0;
}

.choices { position: sticky; top: 4.5rem; display: grid; gap: 0.2rem; border: 0; box-shadow: none }

.choices :global([role="tab"]) {
  display: flex;
  justify-content: space-between;
  gap: 0.75rem;
  height: auto;
  margin: 0;
  padding: 0.65rem 0.8rem;
  border: 1px solid transparent;
  border-radius: var(--radius);
  box-shadow: none;
  text-align: start;
  white-space: normal;
}

.choices :global([aria-selected="true"]) {
  background: var(--card);
  border-color: var(--border);
  font-weight: 600;
}

@media screen and (max-width: 56rem) {
  .statements { grid-template-columns: minmax(0, 1fr) }
  .choices { position: static; gap: 0 }
  .choices :global([role="tab"]) { padding-block: 0.4rem }
}

@media print {
  .statements, .sheets { display: block }
  .choices { display: none }
}
