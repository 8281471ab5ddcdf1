.order { width: 60rem; max-width: calc(100vw - 20px); }
.briefing, .alert { margin: 0 0 12px; }
.haul { color: var(--cart); }
.task { white-space: normal; }
.order :global(:is(td, th)) { padding-block: 2px; font-variant-numeric: tabular-nums; }
.order :global(tr:has(.haul)) { --row-background: var(--muted); }

@media print {
  .order { width: auto; max-width: none; font-size: 10pt; }
  .order :global(:is(td, th)) { height: auto; padding-block: 3px; }

  /* The widths that suit a screen would leave too little of a sheet for what to do. */
  .order :global(:is(col, th, td)) { width: auto !important; min-width: 0 !important; }
  .order :global(td:not(:nth-child(5))) { white-space: nowrap; }
}
