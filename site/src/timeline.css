.timeline {
  --cart-height: 46px;
  --truck-height: 24px;

  display: grid;
  grid-template-columns: auto minmax(0, 1fr);
  border-block: 1px solid var(--border);
  user-select: none;
}

.names { width: 9.2rem; border-right: 1px solid var(--border); }
.names div { align-content: center; padding-inline: 12px 0; border-top: 1px solid var(--border); line-height: 1.3; }
.names b { display: block; font-weight: 600; }
.names small { color: var(--muted-foreground); white-space: nowrap; }
.names .loss { color: var(--stopped); }
.names .zoom { display: flex; justify-content: end; height: var(--ruler-height); border: 0; background: var(--muted); }
.zoom button { height: 100%; min-height: 0; }
.combine-name { height: var(--combine-height); }
.cart-name { height: var(--cart-height); }
.truck-name { height: var(--truck-height); }

#scroller { overflow-x: auto; scrollbar-width: thin; }
#lanes { position: relative; width: calc(max(100%, 760px) * var(--zoom)); overflow: clip; isolation: isolate; }

.ruler { position: relative; height: var(--ruler-height); background: var(--muted); cursor: ew-resize; outline-offset: -2px; touch-action: none; }

.ruler span {
  position: absolute;
  bottom: 0;
  padding: 0 0 3px 4px;
  border-left: 1px solid color-mix(in srgb, var(--muted-foreground) 50%, transparent);
  color: var(--muted-foreground);
  font-size: 11px;
}

.finish, .playhead { position: absolute; bottom: 0; width: 0; pointer-events: none; }
.finish { top: 4px; border-left: 1.5px dashed var(--primary-text); }

.finish span {
  position: absolute;
  left: -1.5px;
  padding: 1px 7px;
  border-radius: 0 9px 9px 0;
  background: var(--primary);
  color: var(--primary-foreground);
  font-size: 11px;
  font-weight: 650;
  line-height: 18px;
  white-space: nowrap;
}

.playhead { top: 0; margin-left: -1px; border-left: 2px solid var(--foreground); }

.playhead::before {
  content: "";
  position: absolute;
  left: -8px;
  border: 7px solid transparent;
  border-top: 9px solid var(--foreground);
}

@media (width < 700px) {
  .names { width: 5.8rem; font-size: 0.8rem; }
  .names div { padding-left: 8px; }
  .names small { display: block; max-width: 4.6rem; font-size: inherit; white-space: normal; }
}
