.guide { width: min(38rem, 100vw); font-size: 0.85rem; }

dl, dd { margin: 0; }
dl > div { display: flex; flex-wrap: wrap; gap: 0 0.75rem; padding-block: 0.25rem; border-top: 1px solid var(--border); }
dt { flex: 0 0 11.5rem; margin: 0; color: var(--primary-text); font-family: var(--mono); font-size: 0.8rem; }
dd { flex: 1 1 16rem; }
