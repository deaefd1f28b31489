@import "stet/look";

@palette { color: #0b7a85; gray: cool }

:root {
  --mono: ui-monospace, "SF Mono", Menlo, Consolas, "DejaVu Sans Mono", monospace;
  --gutter: 1.1rem;
}

h1, h2, h3, p { margin: 0; }
h2, h3 { font-size: 0.95rem; }

/* Each branch has a color, which the diagram and the plot share. */
.tint-1 { --tint: light-dark(#2563eb, #7aa7ff); }
.tint-2 { --tint: light-dark(#15803d, #5fd08a); }
.tint-3 { --tint: light-dark(#9333ea, #c79bff); }
.tint-4 { --tint: light-dark(#dd5a0b, #ffa061); }
.tint-5 { --tint: light-dark(#db2777, #ff8fc0); }
.tint-6 { --tint: light-dark(#8a7300, #dcc64f); }
.main { --tint: var(--foreground); }
.before { --tint: var(--input); }
