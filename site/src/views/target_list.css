.targets { padding: 0.2rem var(--gutter) 0.4rem; border-top: 1px solid var(--border); }

@media (min-width: 900px) {
  .targets :global(:is(td, th)) { height: 1.8rem; padding-block: 0; font-size: 0.82rem; }
}

.unmet { color: var(--destructive); font-weight: 600; }
