.held {
  position: fixed; z-index: 10; translate: 18px 14px; width: max-content; max-width: 17rem;
  padding: 0.5rem 0.75rem; border-radius: 8px; pointer-events: none;
  background: var(--gold); color: var(--ink); box-shadow: 0 10px 24px #0008; font-size: 13px;
}
.held strong { font-size: 15px; }
.held :global(ul) { margin: 0.25rem 0 0; padding: 0.25rem 0 0; border-top: 1px solid #0003; list-style: none; }
.held :global(li) { margin: 0; }

@media (pointer: coarse) {
  .held { translate: -50% calc(-100% - 36px); }
}
