.transport { display: flex; align-items: center; gap: 8px; }
.play { min-width: 5.5rem; }

.clock {
  min-width: 7.2rem;
  padding-inline: 4px;
  font-size: 1.25rem;
  font-weight: 650;
  font-variant-numeric: tabular-nums;
  white-space: nowrap;
}

@media (width < 700px) {
  .transport { flex: 1 0 100%; justify-content: space-between; gap: 4px; }
  .transport > .icon { display: none; }
  .play { min-width: 0; }
  .clock { min-width: 0; font-size: 1.05rem; }
}
