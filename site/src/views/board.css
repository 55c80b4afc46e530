.felt { overflow-x: auto; padding: 0.75rem 0 1.25rem 1.25rem; }
.board { position: relative; user-select: none; -webkit-user-select: none; }
.board > svg { position: absolute; inset: 0; width: 100%; height: 100%; }

path { fill: none; stroke: var(--felt-line); stroke-width: 1.5; vector-effect: non-scaling-stroke; }

.heading {
  position: absolute; top: 6px; display: flex; justify-content: space-between;
  color: var(--felt-text); font-size: 11px; font-weight: 600;
  letter-spacing: 0.08em; text-transform: uppercase; white-space: nowrap;
}

.bye {
  position: absolute; translate: -50% -50%; padding: 1px 10px;
  border: 1px dashed var(--gold); border-radius: 1rem; background: var(--felt);
  color: var(--gold); font-size: 11px; font-weight: 600;
}

path.traced { stroke: var(--sky); stroke-width: 3.5; }
