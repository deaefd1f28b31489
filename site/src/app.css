.fills {
  display: grid;
  grid-template: auto minmax(0, 1fr) / minmax(0, 1fr);
  height: 100dvh;
}

header {
  display: flex;
  flex-wrap: wrap;
  align-items: center;
  justify-content: space-between;
  gap: 0.25rem 1rem;
  padding: 0.4rem var(--gutter);
  border-bottom: 1px solid var(--border);
}

h1 {
  display: flex;
  align-items: center;
  gap: 0.6rem;
  font-size: 1.05rem;
}

h1 :global(svg) {
  box-sizing: content-box;
  padding: 0.3rem;
  border-radius: 0.5rem;
  background: var(--primary);
  color: var(--primary-foreground);
}

.preview {
  display: flex;
  flex-direction: column;
  min-height: 100%;
}

.stale > :global(section) {
  opacity: 0.45;
  filter: grayscale(1);
  transition: opacity 0.2s, filter 0.2s;
}

/* It takes no room, so that the drawings don't jump at each half-typed word. */
.preview .held {
  position: sticky;
  top: 0;
  z-index: 5;
  height: 1.75rem;
  margin-bottom: -1.75rem;
  align-content: center;
  background: var(--warning-soft);
  color: var(--warning);
  font-size: 0.8rem;
  line-height: 1;
  text-align: center;
}
