section :global(td) { height: auto; padding-block: 0.3rem; }

.chance-bar { display: flex; align-items: center; justify-content: end; gap: 0.5rem; }
.chance-bar b { width: 2.8rem; }
.track { display: flex; width: clamp(5rem, 24vw, 26rem); height: 12px; overflow: hidden; border-radius: 3px; background: var(--muted); }
.track i { background: var(--good); transition: width 0.25s; }
.track .owed { background: #e5ad28; }
