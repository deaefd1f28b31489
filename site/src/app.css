.fills {
  display: grid;
  grid-template: auto minmax(0, 1fr) / minmax(0, 1fr);
  height: 100dvh;
}

header {
  display: flex;
  flex-wrap: wrap;
  align-items: center;
  justify-content: space-between;
  gap: 0.25rem 1rem;
  padding: 0.4rem var(--gutter);
  border-bottom: 1px solid var(--border);
}

h1 {
  display: flex;
  align-items: center;
  gap: 0.6rem;
  font-size: 1.05rem;
}

h1 :global(svg) {
  box-sizing: content-box;
  padding: 0.3rem;
  border-radius: 0.5rem;
  background: var(--primary);
  color: var(--primary-foreground);
}

.preview {
  display: flex;
  flex-direction: column;
  min-height: 100%;
}

/* On a phone, the plot comes just under the sliders that change it. */
.app:not(.fills) :global(.response) { order: -1; border-block: 1px solid var(--border); }
.app:not(.fills) .out-of-date { order: -2; translate: 0 -100%; top: 1.75rem; }

/* There a warning goes under the sliders too, or it would move the one that brought it on. */
.app:not(.fills) :global(.warnings) { order: 1; }

.stale > :global(section) {
  opacity: 0.45;
  filter: grayscale(1);
  transition: opacity 0.3s 0.3s, filter 0.3s 0.3s;
}

/* It takes no room, so that the drawings don't jump at each half-typed word. */
.preview .out-of-date {
  position: sticky;
  top: 0;
  z-index: 5;
  height: 1.75rem;
  margin-bottom: -1.75rem;
  align-self: start;
  align-content: center;
  padding-inline: var(--gutter);
  border-end-end-radius: var(--radius);
  background: var(--warning-soft);
  color: var(--warning);
  font-size: 0.8rem;
  line-height: 1;
}
