.routes { padding: 0.2rem var(--gutter) 0.4rem; border-top: 1px solid var(--border); }

.routes :global(tr:focus-visible) { outline-offset: -2px; }

@media (min-width: 900px) {
  .routes :global(:is(td, th)) { height: 1.8rem; padding-block: 0; font-size: 0.82rem; }
}

.meter { display: inline-flex; align-items: center; gap: 0.75rem; white-space: nowrap; }
.track { position: relative; width: clamp(2.5rem, 16vw - 2rem, 20rem); height: 0.5rem; border-radius: 2px; background: var(--secondary); }
.used { position: absolute; inset: 0 auto 0 0; border-radius: 2px; background: var(--success-mark); }
.limit { position: absolute; inset-block: -0.3rem; border-left: 2px solid var(--foreground); }

.late { color: var(--destructive); font-weight: 600; }
.late .used { background: var(--destructive); }
