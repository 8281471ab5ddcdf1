.machine { filter: drop-shadow(0 1px 1.5px rgb(0 0 0 / 45%)); }
.tires { fill: #23211c; }
.cab { fill: #d6ecf5; }
.bin { fill: #3a3226; }
.grain { fill: #ffc93c; }
.combine .body { fill: #c9362b; }
.header { fill: #2b2924; }
.cart .body { fill: #1d63c4; }
.truck .body { fill: #f4f1e8; }
.trailer { fill: #d4d7da; }

.spout {
  stroke: #8f1f17;
  stroke-width: 3;
  stroke-linecap: round;
  transform: rotate(-90deg);
  transform-origin: -18px -7px;
  transition: transform 150ms;
}

.spout.out { stroke: #ffe08a; transform: none; }

.tag rect { fill: rgb(255 255 255 / 92%); }
.tag text { fill: #23211c; font-size: 11px; font-weight: 700; text-anchor: middle; }
.tag.stopped rect { fill: #c9281c; }
.tag.stopped text { fill: white; }
