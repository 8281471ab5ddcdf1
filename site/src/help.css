.help { width: 56rem; max-width: calc(100vw - 20px); }
.parts { display: grid; grid-template-columns: repeat(auto-fit, minmax(18rem, 1fr)); gap: 0 32px; }
h3 { margin: 8px 0 6px; }
ul { margin: 0 0 14px; padding-left: 1.2em; }
li { margin-block: 5px; }
