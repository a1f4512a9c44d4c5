.what-if {
  display: grid;
  grid-template-columns: 22rem minmax(0, 1fr);
  align-items: start;
  gap: 1.1rem;
}

.outcome { display: grid; grid-template-columns: minmax(0, 1fr); gap: 1.1rem }
.summary { margin: 0 }

@media (max-width: 68rem) { .what-if { grid-template-columns: minmax(0, 1fr) } }
