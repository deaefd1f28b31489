.tuner {
  display: flex;
  flex: none;
  flex-direction: column;
  gap: 0.5rem;
  min-height: 12rem;
  padding: 0.8rem var(--gutter);
  border-top: 1px solid var(--border);
  font-size: 0.85rem;
}

b { font-family: var(--mono); }

.hint { color: var(--muted-foreground); }
.slider ~ .hint { display: none; }

.slider {
  display: grid;
  grid-template-columns: 5rem minmax(0, 1fr) 5.5rem;
  align-items: center;
  gap: 0.75rem;
  font-variant-numeric: tabular-nums;
}

.slider b { overflow-wrap: anywhere; }

label { margin-top: auto; font-size: inherit; }

.slider input { width: 100%; min-height: 0; height: 1.6rem; }
