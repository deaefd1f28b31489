.verdicts {
  display: grid;
  align-items: baseline;
  gap: 0.2rem 1rem;
  padding: 0.5rem var(--gutter);
  border-top: 1px solid var(--border);
}

p { max-height: 4.5lh; overflow: auto; font-size: 0.85rem; }

/* A name that's split would read as two routes, so it wraps only if it's longer than a line. */
.route { display: inline-block; }

@media (min-width: 600px) {
  .verdicts { grid-template-columns: auto minmax(0, 1fr); }
}
