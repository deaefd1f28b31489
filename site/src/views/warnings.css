.warnings {
  flex: none;
  max-height: 12rem;
  margin: 0;
  padding: 0;
  overflow: auto;
  list-style: none;
}

button {
  display: block;
  width: 100%;
  padding: 0.4rem var(--gutter);
  border-radius: 0;
  background: var(--warning-soft);
  color: var(--warning);
  font-size: 0.85rem;
  text-align: start;
}
