.close-up {
  display: flex;
  flex: 1 0 12.5rem;
  flex-direction: column;
  align-items: center;
  gap: 0.3rem;
  min-width: 0;
  padding-top: 0.4rem;
  font-size: 0.8rem;
  font-variant-numeric: tabular-nums;
}

label { display: flex; align-items: center; gap: 0.4rem; }
input { width: 5.5rem; min-height: 0; height: 1.75rem; padding-block: 0; text-align: end; }

svg { flex: 1 0 auto; width: 100%; height: 7.25rem; max-height: 12rem; }
.face { fill: var(--sidebar); stroke: var(--border); }
.hand { fill: var(--tint); stroke: var(--tint); stroke-width: 1.75; stroke-linecap: round; }

.legend {
  display: grid;
  grid-template-columns: auto minmax(0, 1fr) auto minmax(2.4rem, auto);
  align-content: start;
  gap: 0 0.45rem;
  width: 100%;
  max-width: 16rem;
  min-height: 3lh;
  max-height: 6lh;
  overflow: auto;
  margin: 0;
  padding: 0;
}

li {
  display: grid;
  grid-column: 1 / -1;
  grid-template-columns: subgrid;
  align-items: center;
  margin: 0;
  text-align: end;
  white-space: nowrap;
}

li::before { content: ""; width: 0.9rem; border-top: 2px solid var(--tint); }
li.before::before { border-top-style: dashed; }
li.main { position: sticky; bottom: 0; background: var(--card); font-weight: 600; }
.name { overflow: hidden; text-align: start; text-overflow: ellipsis; }
