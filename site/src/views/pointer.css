:global(.drag-note) {
  min-width: 0;
  padding: 0.5rem 0.75rem; border: 0; border-radius: 8px; pointer-events: none; overflow-wrap: anywhere;
  background: var(--gold); color: var(--ink); box-shadow: 0 10px 24px #0008; font-size: 13px;
}
strong { font-size: 15px; }
div :global(ul) { margin: 0.25rem 0 0; padding: 0.25rem 0 0; border-top: 1px solid #0003; list-style: none; }
div :global(li) { margin: 0; }
