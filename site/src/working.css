.working { display: grid; place-content: center; gap: 10px; min-height: 25rem; color: var(--muted-foreground); }
