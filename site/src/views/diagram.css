.diagram {
  flex: none;
  height: clamp(11rem, 29vh, 24rem);
  border-bottom: 1px solid var(--border);
  background: radial-gradient(var(--border) 1px, transparent 1px) 0 0 / 16px 16px var(--sidebar);
}

.wire { fill: none; stroke: var(--input); stroke-width: 1.25; stroke-linejoin: round; }
.lit { stroke: var(--ring); stroke-width: 2.25; }
.arrow { fill: var(--muted-foreground); }
.plus { stroke: var(--foreground); stroke-width: 1.75; }

.node { cursor: pointer; }

.shape {
  fill: color-mix(in srgb, var(--tint, var(--card)) 11%, var(--card));
  stroke: var(--tint, var(--input));
}

.fork { fill: var(--foreground); }
.filter { --tint: var(--ring); }
.delay { --tint: var(--warning-mark); }

.plotted .shape {
  stroke: var(--foreground);
  stroke-width: 2.25;
  filter: drop-shadow(0 0 5px var(--ring));
}

text { fill: var(--foreground); font-size: 12px; text-anchor: middle; dominant-baseline: central; }
.title, .tag text { font-weight: 600; }
.caption { fill: var(--muted-foreground); font-size: 11px; font-style: italic; }
