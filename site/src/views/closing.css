.verdict { --tone: var(--good); display: flex; justify-content: space-between; gap: 0.5rem; }
.verdict.late { --tone: var(--bad); }
.verdict p { display: grid; align-content: space-between; }
.verdict p + p { text-align: end; }
.verdict small { color: var(--muted-foreground); }
.verdict strong { color: var(--tone); font: 700 2.1rem/1.05 var(--font-heading); }
.verdict b { line-height: 1.6; color: var(--tone); font-size: 1.1rem; }

.settings { display: grid; grid-template-columns: repeat(6, minmax(0, 1fr)); align-items: end; gap: 0.5rem; }
.settings :global(label) { grid-column: span 2; gap: 2px; font-size: 0.78rem; }
.settings :global(label:has([type="time"])) { grid-column: span 3; }
.settings :global(input) { width: 100%; min-width: 0; }
