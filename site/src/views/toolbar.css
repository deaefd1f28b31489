.toolbar { --gap: 0.1rem; }
