.scroller { overflow-x: auto; padding: 1.2rem 1.5rem 1.2rem 3.6rem; }
.plan { position: relative; display: grid; gap: 4px; padding-block: 4px; font-size: 12px; }

.tick, .marker { position: absolute; inset-block: 0; border-left: 1px solid var(--border); pointer-events: none; }
.tick span, .marker span { position: absolute; font-size: 11px; white-space: nowrap; }
.tick span { bottom: 100%; translate: -50%; color: var(--muted-foreground); }
.marker { border-left: 2px solid; }
.marker span { top: 100%; right: 2px; font-weight: 600; }
.marker.closes { border-left-style: dashed; color: var(--bad); }
.marker.closes span { right: auto; left: 0; }

.lane { position: relative; height: 28px; }
.lane > b { position: absolute; left: -3.6rem; line-height: 28px; font-weight: 600; }

.slot {
  position: absolute; display: block; height: 100%; min-width: 0; min-height: 0; padding: 0;
  overflow: hidden; border: 1px solid var(--card); border-radius: 6px;
  background: light-dark(#dcebe2, #254437); font-size: 12px; text-align: start;
  text-overflow: ellipsis; white-space: nowrap;
}
.slot b { margin-inline: 6px; }
.slot.playing { background: var(--gold); color: var(--ink); }
.slot.played { background: var(--muted); color: var(--muted-foreground); }
.slot.late { box-shadow: inset 0 -3px var(--bad); }
.slot[aria-pressed="true"] { border-color: var(--foreground); }
