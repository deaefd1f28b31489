.editor {
  display: flex;
  flex-direction: column;
  height: 100%;
  background: var(--sidebar);
}

.source {
  flex: 1 1 auto;
  height: 19rem;
  min-height: 8rem;
  container-type: size;
  --code-min-height: 100cqh;
  --code-max-height: 100cqh;
}

.source :global(.viewer-frame) {
  border: 0;
  border-radius: 0;
  outline: 0;
}

.source :global(.is-marked) {
  background: color-mix(in srgb, var(--ring) 22%, transparent);
  box-shadow: 0 2px var(--ring);
}

.editor:has(.problems li) :global(.is-marked) {
  background: var(--destructive-soft);
  box-shadow: 0 2px var(--destructive);
}

.problems {
  flex: none;
  margin: 0;
  padding: 0;
  overflow: auto;
  list-style: none;
}

/* The list takes the sliders' place, so the field keeps its size. */
.problems:has(li) { height: 12rem; }

.problems button {
  display: block;
  width: 100%;
  padding: 0.6rem var(--gutter);
  border-radius: 0;
  background: var(--destructive-soft);
  color: var(--destructive);
  text-align: start;
  overflow-wrap: anywhere;
}
