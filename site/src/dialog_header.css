header { display: flex; align-items: center; gap: 8px; margin-bottom: 10px; }
h2 { margin: 0 auto 0 0; }

@media print { header :global(button) { display: none; } }
