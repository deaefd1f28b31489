@import "stet/look";

@palette { color: #0b7a85; gray: cool }

:root {
  --mono: ui-monospace, "SF Mono", Menlo, Consolas, "DejaVu Sans Mono", monospace;
  --gutter: 1.1rem;
}

h2 { font-size: 0.95rem; }
