.response {
  display: flex;
  flex: 1 0 auto;
  flex-direction: column;
  gap: 0.4rem;
  padding: 0.3rem var(--gutter) 0.6rem;
  background: var(--card);
}

header { display: flex; flex-wrap: wrap; align-items: center; gap: 0 1rem; }
header :global([role="tablist"]) { margin: 0; }

h2 {
  flex: 1 1 12rem;
  padding-block: 0.5rem;
  overflow: hidden;
  text-overflow: ellipsis;
  white-space: nowrap;
}

em { color: var(--primary-text); font-style: normal; }

.panel { display: flex; flex: 1; flex-wrap: wrap; gap: 0.5rem 1rem; margin: 0; padding: 0; }

.chart { display: flex; flex: 1000 1 18rem; flex-direction: column; min-width: 0; }

.notches {
  display: flex;
  flex-wrap: wrap;
  align-items: center;
  gap: 0.25rem;
  min-height: 1.6rem;
  color: var(--muted-foreground);
  font-size: 0.8rem;
}

.notches button { padding: 0.1rem 0.5rem; border-radius: 1rem; background: var(--secondary); color: var(--foreground); }
.notches [aria-pressed="true"] { background: var(--primary); color: var(--primary-foreground); }
