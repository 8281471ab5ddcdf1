.settings { display: flex; flex-direction: column; padding-top: 4px; }
.settings :global([role="tablist"]) { flex: none; justify-content: space-between; gap: 0; padding-inline: 14px; }

.fields {
  display: grid;
  grid-template-columns: repeat(2, minmax(0, 1fr));
  align-content: start;
  gap: 10px;
  margin: 0;
  padding: 12px 14px;
  overflow-y: auto;
}

.whole, .note, .one-combine { grid-column: 1 / -1; }
label { min-width: 0; gap: 3px; margin: 0; font-size: 0.9rem; }
input, select { width: 100%; min-width: 0; }
.input small { padding-right: 8px; color: var(--muted-foreground); font-weight: 400; white-space: nowrap; }
.note { margin: 2px 0 0; color: var(--muted-foreground); font-size: 0.9rem; line-height: 1.4; }
.note b { display: block; color: var(--foreground); font-weight: 600; }

.one-combine {
  display: grid;
  grid-template-columns: subgrid;
  align-items: center;
  row-gap: 2px;
  padding-top: 10px;
  border-top: 1px solid var(--border);
}

/* Its column is too narrow for "Back and forth", so it reaches into the name's. */
.one-combine select { justify-self: end; width: 10rem; max-width: none; }
.one-combine b { justify-self: start; }
