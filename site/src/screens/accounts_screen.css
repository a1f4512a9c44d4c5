.overdue { display: block }
.stats { margin-block: 0.75rem 1rem }
