.track { position: relative; border-top: 1px solid var(--border); }
.combine-track { height: var(--combine-height); }
.cart-track { height: var(--cart-height); }
.truck-track { height: var(--truck-height); }

.load { position: absolute; bottom: 14px; width: 100%; height: calc(100% - 18px); }
.combine-track .load { height: calc(100% - 36px); }
.truck-track .load { bottom: 0; height: calc(100% - 4px); }

polygon {
  fill: color-mix(in srgb, var(--grain) 45%, transparent);
  stroke: var(--grain);
  stroke-linejoin: round;
  vector-effect: non-scaling-stroke;
}

.stretch { position: absolute; container-type: inline-size; overflow: hidden; text-align: center; white-space: nowrap; }
.stretch span { display: block; font-size: 10px; font-weight: 600; line-height: 12px; }
.blocked { top: 0; bottom: 0; background: var(--hatching); }
.bar { bottom: 1px; min-width: 1px; height: 12px; border-radius: 2px; color: white; }
.stop { background: var(--stopped); }
.stop.unloading { background: var(--standing); }
.driving { background: color-mix(in srgb, var(--cart) 30%, transparent); }
.filling { background: var(--cart); }
.trip { top: 4px; bottom: 0; align-content: center; }
.trip span { font-weight: 500; }
.trip.back { background: var(--muted); color: var(--muted-foreground); }

@container (width < 22px) { .stretch span { display: none; } }
@container (width < 46px) { .cart-track .stretch span { display: none; } }
@container (width < 74px) { .trip span { display: none; } }
