.yield-check { width: 52rem; max-width: calc(100vw - 20px); }
.advice { display: flex; flex-wrap: wrap; align-items: center; gap: 8px 16px; margin: 0 0 12px; }
.verdict { flex: 1 1 20rem; margin: 0; font-size: 1.15rem; font-weight: 600; line-height: 1.35; }
.yield-check :global(:is(td, th)) { font-variant-numeric: tabular-nums; white-space: normal; }
.yield-check :global(tr:has(.set)) { --row-background: var(--muted); font-weight: 600; }
.set { color: var(--primary-text); }
