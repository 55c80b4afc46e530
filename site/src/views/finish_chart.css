.bars {
  position: relative; display: flex; align-items: end; height: 64px; padding-top: 17px;
  border-bottom: 1px solid var(--border);
}
.bars i { flex: 1; margin: 0 1px; border-radius: 2px 2px 0 0; background: var(--good); }
.bars i.late { background: var(--bad); }

.closing { position: absolute; inset-block: 0; border-left: 1px dashed var(--foreground); }
.closing span { position: absolute; left: 4px; font-size: 11px; line-height: 1; font-weight: 600; white-space: nowrap; }
.closing.on-left span { left: auto; right: 5px; }

.ends { display: flex; justify-content: space-between; color: var(--muted-foreground); font-size: 11px; }
