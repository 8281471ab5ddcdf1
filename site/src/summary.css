.summary { display: flex; flex-wrap: wrap; gap: 4px 22px; margin: 0 auto; }
.summary div { display: block; min-width: 5.5rem; }
dt { color: var(--muted-foreground); font-size: 0.75rem; font-weight: 400; line-height: 1.2; }
dd { margin: 0; font-size: 1.1rem; font-weight: 650; font-variant-numeric: tabular-nums; line-height: 1.25; }
.loss { color: var(--stopped); }

@media (width < 700px) { .summary { display: grid; flex: 1 0 100%; grid-template-columns: 1fr 1fr; } }
