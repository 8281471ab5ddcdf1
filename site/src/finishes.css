/* What isn't cut within the day stands apart, past the end of the scale. */
.finishes { --beyond: 1.5rem; margin: 16px 0 0; }
.has-uncut { --beyond: 5.5rem; }
.uncut { margin-left: 3.5rem; }

figcaption { display: flex; flex-wrap: wrap; gap: 2px 16px; margin: 0 0 6px; color: var(--muted-foreground); font-size: 0.9rem; }
figcaption b { margin-right: auto; color: var(--foreground); font-weight: 600; }
figcaption span { display: flex; align-items: center; gap: 6px; }

.line { display: grid; grid-template-columns: 3.5rem 1fr var(--beyond); align-items: center; border-top: 1px solid var(--border); }
.set { background: var(--muted); font-weight: 600; }
.yield { padding-left: 8px; font-variant-numeric: tabular-nums; }
.plot { position: relative; grid-column: 2; height: 40px; }
.rule { position: absolute; inset-block: 0; border-left: 1px solid var(--border); }

i { display: block; width: 10px; height: 10px; }
[data-way="by_clock"] { --lane: 0; border-radius: 50%; background: var(--cart); }
[data-way="in_order"] { --lane: 1; rotate: 45deg; scale: 0.9; background: var(--late); }
[data-way="no_visits"] { --lane: 2; border: 2px solid var(--after); }

/* Each has its own lane, so that equal finishes don't hide one another. */
.plot i { position: absolute; top: calc(3px + var(--lane) * 12px); translate: -50%; }

.times { height: 20px; }
.times span { position: absolute; top: 3px; translate: -50%; color: var(--muted-foreground); font-size: 11px; white-space: nowrap; }
.times .uncut { left: 100%; }
