.transport { display: flex; align-items: center; gap: 8px; }
.play { min-width: 5.5rem; }

.clock {
  min-width: 7.2rem;
  padding-inline: 4px;
  font-size: 1.25rem;
  font-weight: 650;
  font-variant-numeric: tabular-nums;
  white-space: nowrap;
}
