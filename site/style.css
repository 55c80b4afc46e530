@import "stet/look";

@palette { color: #17644a; gray: warm }

:root {
  --font-heading: "Iowan Old Style", "Palatino Linotype", Palatino, Georgia, serif;
  --felt: #123f32;
  --felt-line: #6fa08c;
  --felt-text: #b5d4c6;
  --paper: #fdfaf0;
  --ink: #22271f;
  --faded-ink: #5f604f;
  --gold: #f3c75e;
  --sky: #8fd8ff;
  --good: light-dark(#1d7355, #5cc79e);
  --bad: light-dark(#b23a2a, #f28b7a);
}

html, body { background: light-dark(#f3efe4, #141714); }

.app { max-width: 104rem; margin: auto; padding: 1rem 1.25rem 2rem; outline: none; }

.masthead { display: flex; flex-wrap: wrap; align-items: center; gap: 0.5rem 1rem; margin-bottom: 1rem; }
.masthead hgroup { flex: 1 0 auto; }
.masthead .tools { gap: 0; }
.masthead button:not(.ghost, .primary, dialog *, [role="menuitem"]) { border: 1px solid var(--input); background: var(--card); }
h1 { font-size: 1.9rem; line-height: 1.1; }

.clock { display: grid; padding-inline: 0.5rem; line-height: 1.1; text-align: end; }
.clock small { color: var(--muted-foreground); }
.clock b { font-size: 1.3rem; font-variant-numeric: tabular-nums; }

main { display: grid; grid-template-columns: minmax(0, 1fr) 22rem; grid-template-rows: auto 1fr; gap: 1rem; align-items: start; }

.bracket {
  border-radius: 14px; color: var(--paper);
  background: radial-gradient(ellipse at 50% 35%, #1a5643, var(--felt) 75%);
  box-shadow: inset 0 0 0 1px #0005, inset 0 0 40px #0004;
}

.column { display: grid; grid-template-columns: minmax(0, 1fr); gap: 1rem; }
.questions { grid-row: span 2; }

.panel {
  display: grid; grid-template-columns: minmax(0, 1fr); gap: 0.6rem; padding: 1rem;
  border: 1px solid var(--border); border-radius: 14px; background: var(--card);
}
.panel :is(h2, p), .masthead p { margin: 0; }
.panel h2 { font: 700 1.25rem/1.2 var(--font-heading); letter-spacing: 0; }
.note { color: var(--muted-foreground); font-size: 0.8rem; line-height: 1.35; }

@media (min-width: 68.01rem) and (min-height: 52rem) {
  .questions { position: sticky; top: 1rem; }
}

@media (max-width: 30rem) {
  .clock { padding-left: 0; text-align: start; }
  .masthead .row > button { padding-inline: 0.4rem; font-size: 0.8rem; }
  .masthead .tools > button:not(.icon) svg { display: none; }
}

@media (max-width: 68rem) {
  .app { padding-inline: 0.75rem; }
  main { grid-template: none / minmax(0, 1fr); }
  .questions { grid-row: auto; grid-template-columns: repeat(auto-fit, minmax(18rem, 1fr)); }
}
