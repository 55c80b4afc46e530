ul { display: grid; gap: 0.45rem; margin: 0; padding: 0; list-style: none; }
.housemates {
  display: flex; flex-wrap: wrap; align-items: center; justify-content: space-between;
  gap: 0.2rem 0.5rem; margin: 0;
}
.housemates + .housemates { padding-top: 0.45rem; border-top: 1px solid var(--border); }
.housemates button { max-width: 100%; white-space: normal; overflow-wrap: anywhere; text-align: start; }
.housemates .link { color: inherit; font-weight: 600; text-decoration-color: var(--border); }
.remedy { display: flex; flex: 1 0 100%; flex-wrap: wrap; align-items: center; justify-content: space-between; gap: 0.2rem 0.5rem; }
.price { flex-basis: 100%; color: var(--bad); font-size: 0.8rem; line-height: 1.35; overflow-wrap: anywhere; }
