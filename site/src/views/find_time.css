ul { display: grid; gap: 0.45rem; margin: 0; padding: 0; list-style: none; }
.offer {
  display: grid; justify-items: start; gap: 0.2rem; margin: 0;
  padding-top: 0.45rem; border-top: 1px solid var(--border);
}
