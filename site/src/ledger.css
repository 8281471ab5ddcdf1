.ledger { display: flex; flex-direction: column; gap: 8px; padding: 12px 14px; }
h2 { display: flex; justify-content: space-between; align-items: baseline; margin: 0; font-size: 1rem; }
h2 small { font-weight: 400; }
ul { display: grid; flex: 1; align-content: space-around; gap: 6px; margin: 0; padding: 0; list-style: none; }
li { display: grid; grid-template-columns: auto 1fr auto; align-items: baseline; gap: 2px 6px; margin: 0; }
.name { font-weight: 600; white-space: nowrap; }
.doing { overflow: hidden; text-overflow: ellipsis; white-space: nowrap; }
.held, dd { font-variant-numeric: tabular-nums; }
.gauge { grid-column: 1 / -1; height: 7px; overflow: hidden; border-radius: 4px; background: var(--muted); }
.gauge span { display: block; height: 100%; background: var(--grain); }
.stopped .doing { color: var(--stopped); font-weight: 600; }
.stopped .gauge span { background: var(--stopped); }
dl { display: block; margin: 0; padding-top: 8px; border-top: 1px solid var(--border); }
dl div { display: flex; justify-content: space-between; color: var(--muted-foreground); }
dt, dd { margin: 0; color: inherit; font: inherit; }
dl .total { color: var(--foreground); font-weight: 650; }
