.block {
  --tone: var(--moving);

  position: absolute;
  top: calc(var(--ruler-height) + var(--row) * var(--combine-height) + 3px);
  display: block;
  min-width: 5px;
  height: calc(var(--combine-height) - 17px);
  min-height: 0;
  padding: 0;
  border: 1px solid var(--tone);
  border-radius: 4px;
  background: color-mix(in srgb, var(--tone) 16%, transparent);
}

.block[data-manner="stopped"] { --tone: var(--standing); }
.block[data-manner="after_cutting"] { --tone: var(--after); }
.block[data-manner="missed"] { --tone: var(--stopped); border-style: dashed; }
.block[data-manner="unneeded"] { --tone: color-mix(in srgb, var(--after) 60%, transparent); border-style: dashed; }
.call { --tone: var(--muted-foreground); border-style: dashed; background: none; }

.tab {
  position: absolute;
  inset: 0 0 auto;
  container-type: inline-size;
  height: 17px;
  border-radius: 2px 2px 0 0;
  background: var(--tone);
  color: light-dark(white, #14130f);
  font-size: 10px;
  font-weight: 650;
  line-height: 16px;
  text-align: center;
  pointer-events: none;
}

.call .tab { background: none; color: var(--tone); }
.then { position: absolute; top: 2px; left: calc(100% + 3px); color: var(--cart); font-size: 13px; pointer-events: none; }

.visit { cursor: grab; touch-action: none; }
.visit:hover { background: color-mix(in srgb, var(--tone) 28%, transparent); }

/* The stacking settles which visit lights up under the pointer and shows its handles. A press inside
   a box doesn't go by it (pressing.stet).

   This layer covers the box, and lies over every visit's handles. So the visit itself can have no
   z-index or opacity, which would stack the two together. A thin box is drawn past its end, so it
   lies over the later ones, or it could hardly be pointed at. */
.visit::before { content: ""; position: absolute; inset: -1px; z-index: calc(3 + var(--later-visits)); }
.visit[aria-pressed="true"] { outline: none; }
.visit[aria-pressed="true"]::before { border-radius: inherit; outline: 2px solid var(--foreground); }

/* It lies between the boxes' tabs and the stops, and shows through a box. */
.late-run {
  position: absolute;
  top: calc(var(--ruler-height) + (var(--row) + 1) * var(--combine-height) - 27px);
  min-width: 4px;
  height: 9px;
  border-radius: 4px;
  background: var(--late);
}

.late-run.selected { outline: 2px solid var(--foreground); outline-offset: 1px; }

/* The handles are outside the block, so that even a thin one can be slid as well as trimmed. */
.handle { position: absolute; top: 0; bottom: 0; width: 8px; cursor: col-resize; }
.handle.start { right: 100%; }
.handle.end { left: 100%; }

/* Those that show also reach below the boxes, where a neighbor can't cover them. */
.visit:hover .handle { z-index: 1; bottom: -13px; }
.visit[aria-pressed="true"] .handle { z-index: 2; bottom: -13px; }

.handle::after {
  content: "";
  position: absolute;
  inset: 46% 0 2px;
  width: 5px;
  border-radius: 3px;
  background: var(--foreground);
  opacity: 0;
}

.handle.start::after { left: 2px; }
.handle.end::after { left: 1px; }
.visit:is(:hover, [aria-pressed="true"]) .handle::after { opacity: 1; }

@media (pointer: coarse) { .visit[aria-pressed="true"] .handle { width: 18px; } }
@container (width < 16px) { .amount { display: none; } }
