.buttons { display: flex; flex-wrap: wrap; gap: 8px; }
.due { border-color: var(--primary); outline: 2px solid var(--primary); outline-offset: -1px; }

.inspector { display: flex; flex-wrap: wrap; align-items: center; gap: 6px 14px; min-height: 50px; padding: 6px 12px; }
.story { flex: 1 1 20rem; margin: 0; line-height: 1.3; }
.story b { font-weight: 600; }
.inspector label { margin: 0; white-space: nowrap; }
.edge { display: flex; align-items: center; font-variant-numeric: tabular-nums; }
.edge small { color: var(--muted-foreground); }

/* Its two rows are no taller than a visit's controls, so selecting one doesn't move the tracks. */
.legend { display: flex; flex-wrap: wrap; gap: 2px 14px; max-width: 44rem; line-height: 1.3; margin: 0; padding: 0; list-style: none; }
.legend li { display: flex; align-items: center; gap: 5px; margin: 0; color: var(--muted-foreground); font-size: 0.85rem; }
.legend i { width: 14px; height: 12px; border-radius: 3px; }
[data-manner="on_the_move"] { background: var(--moving); }
[data-manner="stopped"] { background: var(--standing); }
[data-manner="after_cutting"] { background: var(--after); }
[data-manner="missed"] { border: 1px dashed var(--stopped); background: linear-gradient(var(--stopped) 40%, transparent 0); }
[data-manner="unneeded"] { border: 1px dashed var(--after); background: linear-gradient(var(--after) 40%, transparent 0); opacity: 0.6; }
.legend .late { height: 8px; border-radius: 4px; background: var(--late); }
.unplanned { border: 1px dashed var(--muted-foreground); }
.stopped { background: var(--stopped); }
.blocked { border: 1px solid var(--border); background: var(--hatching); }
.driving { background: color-mix(in srgb, var(--cart) 30%, transparent); }
.filling { background: var(--cart); }
