.road {
  display: grid;
  grid-template-columns: minmax(0, 1fr) 23rem;
  align-items: start;
  gap: 1.1rem;
}

.overview { display: grid; grid-template-columns: minmax(0, 1fr); gap: 1.1rem }
.road > :global(.stretch) { position: sticky; top: 4.5rem }

@media (max-width: 62rem) { .road { grid-template-columns: minmax(0, 1fr) } }
