.map {
  position: relative;
  display: grid;
  min-height: 0;
  overflow: hidden;
  border-radius: var(--radius);
  background: light-dark(#93a86b, #4f6140);
}

svg { width: 100%; height: 100%; min-height: 0; user-select: none; }
.shoulder { fill: none; stroke: light-dark(#b9b6a4, #6d6b5f); }
.road { fill: none; stroke: light-dark(#7d7b74, #46453f); }
.stubble { fill: light-dark(#ead9ae, #b3a279); }
.chaff { fill: light-dark(#e2cf9f, #aa986f); }
.corn-shade { fill: light-dark(#8a6a1c, #654c12); }
.corn { fill: light-dark(#d3a02e, #b08425); }
.close-up { position: absolute; top: 8px; right: 8px; background: var(--card); }
.close-up[aria-pressed="true"] { background: var(--primary); color: var(--primary-foreground); }
.gate { cursor: pointer; }
.gate rect { fill: transparent; stroke: rgb(255 255 255 / 70%); stroke-dasharray: 3 2; }
.gate text { fill: white; font-size: 13px; font-weight: 700; text-anchor: middle; }
.gate:is(:hover, :focus-visible) rect { fill: #1d63c4; stroke: white; stroke-dasharray: none; }

@media (width < 700px) { .close-up { top: 4px; right: 4px; gap: 0; padding: 6px; font-size: 0; } .close-up :global(svg) { font-size: 1rem; } }
