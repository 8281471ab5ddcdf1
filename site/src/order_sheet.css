.order { width: 64rem; max-width: calc(100vw - 20px); }
.briefing, .alert { margin: 0 0 12px; }
.haul { color: var(--cart); }
.booking, .place, .task { display: block; white-space: normal; }
.order :global(:is(td, th)) { padding-block: 2px; font-variant-numeric: tabular-nums; }
.order :global(tr:has(.haul)) { --row-background: var(--muted); }

@media print {
  .order { width: auto; max-width: none; font-size: 10pt; }
  .order :global(:is(td, th)) { height: auto; padding-block: 3px; line-height: 1.15; }

  /* The widths that suit a screen would leave too little of a sheet for what to do. */
  .order :global(:is(col, th, td)) { width: auto !important; min-width: 0 !important; }
  .order :global(td) { white-space: nowrap; }
  .order :global(th) { white-space: normal; }

  /* These put a booking's start on a line of its own, and a pass's number too. */
  .booking { width: 6.7em; }
  .place { width: 7.2em; }
}
