.block {
  --tone: var(--moving);

  position: absolute;
  top: calc(var(--ruler-height) + var(--row) * var(--combine-height) + 3px);
  display: block;
  min-width: 5px;
  height: calc(var(--combine-height) - 17px);
  min-height: 0;
  padding: 0;
  border: 1px solid var(--tone);
  border-radius: 4px;
  background: color-mix(in srgb, var(--tone) 16%, transparent);
}

.block[data-manner="stopped"] { --tone: var(--standing); }
.block[data-manner="after_cutting"] { --tone: var(--after); }
.block[data-manner="missed"] { --tone: var(--stopped); border-style: dashed; }
.block[data-manner="unneeded"] { --tone: var(--after); border-style: dashed; opacity: 0.6; }
.call { --tone: var(--muted-foreground); border-style: dashed; background: none; }

.tab {
  position: absolute;
  inset: 0 0 auto;
  container-type: inline-size;
  height: 17px;
  border-radius: 2px 2px 0 0;
  background: var(--tone);
  color: light-dark(white, #14130f);
  font-size: 10px;
  font-weight: 650;
  line-height: 16px;
  text-align: center;
  pointer-events: none;
}

.call .tab { background: none; color: var(--tone); }
.then { position: absolute; top: 2px; left: calc(100% + 3px); color: var(--cart); font-size: 13px; pointer-events: none; }

.visit { cursor: grab; touch-action: none; }
.visit:hover { z-index: 1; background: color-mix(in srgb, var(--tone) 28%, transparent); }
.visit[aria-pressed="true"] { z-index: 2; outline: 2px solid var(--foreground); outline-offset: 0; }

/* It lies between the boxes' tabs and the stops, and shows through a box. */
.late-run {
  position: absolute;
  top: calc(var(--ruler-height) + (var(--row) + 1) * var(--combine-height) - 27px);
  min-width: 4px;
  height: 9px;
  border-radius: 4px;
  background: var(--late);
}

.late-run.selected { outline: 2px solid var(--foreground); outline-offset: 1px; }

/* The handles are outside the block, so that even a thin one can be slid as well as trimmed. */
.handle { position: absolute; top: 0; bottom: 0; width: 8px; cursor: col-resize; }
.handle.start { right: 100%; }
.handle.end { left: 100%; }

.handle::after {
  content: "";
  position: absolute;
  inset: 36% 0 14%;
  width: 5px;
  border-radius: 3px;
  background: var(--foreground);
  opacity: 0;
}

.handle.start::after { left: 2px; }
.handle.end::after { left: 1px; }
.visit:is(:hover, [aria-pressed="true"]) .handle::after { opacity: 1; }

@media (pointer: coarse) { .visit[aria-pressed="true"] .handle { width: 18px; } }
@container (width < 16px) { .amount { display: none; } }
