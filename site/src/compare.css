.compare { width: 62rem; max-width: calc(100vw - 20px); }
.verdict { margin: 16px 0 12px; font-size: 1.25rem; font-weight: 600; }
.cards { display: grid; grid-template-columns: repeat(auto-fit, minmax(16rem, 1fr)); gap: 12px; }

.option {
  display: flex;
  flex-direction: column;
  gap: 10px;
  padding: 14px;
  border: 1px solid var(--border);
  border-radius: var(--radius);
}

h3, .option p, dl, dd { margin: 0; }
.setup { display: grid; align-items: center; min-height: 2.2rem; color: var(--muted-foreground); }
.finish { display: flex; flex-wrap: wrap; align-items: center; gap: 0 10px; }
.finish small { width: 100%; color: var(--muted-foreground); }
.finish b { font-size: 1.7rem; line-height: 1.2; }
.badge:empty { display: none; }
svg { width: 100%; }
.cutting { fill: var(--moving); }
.stop { fill: var(--stopped); }
dl { display: grid; grid-template-columns: 1fr auto; gap: 4px 8px; }
dt { color: var(--muted-foreground); font-weight: 400; }
dd { font-variant-numeric: tabular-nums; text-align: right; }
.option > button { margin-top: auto; }
