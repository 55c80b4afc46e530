section :global(:is(tr, th, td)) { background: var(--card); }

@media (min-width: 44rem) {
  section :global(td) { height: auto; padding-block: 0.3rem; }
}

.chance-bar { display: flex; align-items: center; justify-content: end; gap: 0.5rem; }
.chance-bar b { flex: none; width: 2.8rem; }
.track { display: flex; flex: 1; min-width: 6rem; height: 12px; overflow: hidden; border-radius: 3px; background: var(--muted); }
.track i { background: var(--good); }
.track .owed { background: #e5ad28; }
