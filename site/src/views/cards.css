/* The cards are paper on felt in both light and dark, so they have their own colors. */
.piece {
  position: absolute; translate: 0 -50%; border-radius: 7px;
  background: var(--paper); color: var(--ink); box-shadow: 0 2px 5px #0006;
  font-size: 13px; line-height: 1.2; font-variant-numeric: tabular-nums;
}
@media (prefers-reduced-motion: no-preference) {
  .piece { transition: top 0.25s, left 0.25s, opacity 0.15s; }
}

.name, small { overflow: hidden; text-overflow: ellipsis; white-space: nowrap; }

.grip, .entrant {
  display: flex; align-items: center; gap: 6px; width: 100%; min-width: 0; min-height: 0;
  padding: 0 8px; border-radius: inherit; color: inherit; font: inherit; text-align: start;
}

.seat .grip { height: 39px; }
.who { display: grid; flex: 1; min-width: 0; }
.who .name { font-size: 14px; }
small { color: var(--faded-ink); font-size: 11px; line-height: 1.3; }
small :global(svg) { display: inline; width: 11px; height: 11px; margin: 0 3px 0 7px; vertical-align: -1px; }
.chance { font-size: 14px; font-weight: 600; }

.match header {
  display: flex; align-items: center; height: 25px; border-radius: 7px 7px 0 0;
  background: #e9e1cb; color: var(--faded-ink); font-size: 11px;
}
.entrant { justify-content: space-between; height: 25px; }
.entrant .name { font-weight: 600; }
.entrant .beaten { text-decoration: line-through; }
.entrant :is(.unknown, .beaten) { color: var(--faded-ink); font-weight: 400; }
.odds { color: var(--faded-ink); font-size: 12px; }
.match-number {
  flex: none; min-width: 17px; margin-left: -3px; border-radius: 9px;
  background: var(--felt); color: var(--paper); line-height: 17px; text-align: center;
}
.match .grip { flex: 1 1 0; justify-content: start; gap: 5px; height: 100%; padding-right: 2px; }

.piece.junction { box-shadow: 0 0 0 3px var(--sky), 0 0 18px var(--sky); }
.piece.selected { box-shadow: 0 0 0 3px var(--gold); }
.piece.lifted { opacity: 0.45; }
.grip:hover { background: #00000010; }
.piece button:focus-visible { outline: 3px solid var(--sky); outline-offset: 1px; }
.movable :is(.grip, div.entrant) { cursor: grab; }

.seat.out { --faded-ink: var(--felt-text); background: #0d2f25; color: var(--felt-text); }
.match.playing header { --faded-ink: var(--ink); background: var(--gold); }
button.entrant { border-radius: 0; background: none; cursor: pointer; }
button.entrant:last-of-type { border-radius: 0 0 7px 7px; }
button.entrant:hover { background: #cfe9d9; }

.start {
  flex: none; height: 100%; min-height: 0; padding: 0 10px; border-radius: 0 7px 0 0;
  background: #1f7f5d; color: white; font-size: 12px; font-weight: 600;
}
.start:hover { background: #17644a; }

/* On a narrow card, a break takes two lines. */
.resting { white-space: normal; line-height: 12px; }
.resting span { white-space: nowrap; }
header:has(.start) .resting { font-size: 10px; }
header:has(.resting) .start { padding: 0 4px; font-size: 11px; }

.champion {
  position: absolute; inset: calc(100% + 10px) 0 auto; display: grid; justify-items: center; gap: 4px;
  color: var(--gold); font: 700 1.2rem/1.15 var(--font-heading); text-align: center; overflow-wrap: anywhere;
}
.champion :global(svg) { width: 40px; height: 40px; }
