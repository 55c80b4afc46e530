.toolbar {
  position: sticky; top: 0; z-index: 3; display: flex; flex-wrap: wrap; align-items: center;
  gap: 0.4rem; min-height: 3.5rem; padding: 0.4rem 1.25rem; outline: none;
  border-radius: 14px 14px 0 0; background: #0d2f25;
}
.say { flex: 1 1 15rem; margin: 0; color: var(--felt-text); font-size: 0.875rem; line-height: 1.3; overflow-wrap: anywhere; }
.say :global(b) { color: var(--paper); }
.say :global(ul) { display: flex; flex-wrap: wrap; gap: 0 1.2rem; margin: 0; padding: 0; list-style: none; }
.toolbar :global(button.small) { border-color: #ffffff38; background: #ffffff14; color: var(--paper); }
.toolbar :global(button.small:hover) { background: #ffffff2b; }
.toolbar :global(label) { display: flex; align-items: center; gap: 0.4rem; color: var(--felt-text); font-size: 0.8rem; white-space: nowrap; }
.toolbar :global(input) { width: auto; min-height: 2rem; padding: 0 0.5rem; border-color: #ffffff38; background: #ffffff14; color: var(--paper); }

/* A note that's too tall for the strip hangs over the board, and lets the pointer through. */
.moving { flex-wrap: nowrap; align-items: safe center; padding-block: 0; }
.moving .say {
  margin-inline-start: -0.5rem; padding: 0.4rem 0.5rem; border-radius: 8px;
  background: inherit; pointer-events: none;
}
.moving button { flex: none; }

/* The board mustn't shift under a finger when the words above it wrap. */
@media (max-width: 44rem) {
  .toolbar { min-height: 7rem; padding-inline: 0.75rem; }
  .say { flex-basis: 100%; }
  .toolbar :global(svg) { display: none; }
}
