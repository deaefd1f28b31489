.graph {
  position: relative;
  flex: 1;
  cursor: crosshair;
  touch-action: pan-y;
  user-select: none;
  min-height: 12rem;
  margin: 0.5rem 0.5rem 1.8rem 3.3rem;
  color: var(--muted-foreground);
  font-size: 0.75rem;
  font-variant-numeric: tabular-nums;
}

@media (min-width: 900px) {
  .graph { min-height: 15rem; }
}

.graph::before { content: "Hz"; position: absolute; top: calc(100% + 0.45rem); left: -2rem; }
.graph > *, span { position: absolute; }
span { white-space: nowrap; }
svg { width: 100%; height: 100%; }

.level-tick { inset-inline: 0; border-top: 1px solid var(--border); }
.level-tick span { right: calc(100% + 0.5rem); translate: 0 -50%; }
.zero { border-color: var(--input); }

.pitch-tick { inset-block: 0; border-left: 1px solid var(--border); }
.pitch-tick span { top: calc(100% + 0.45rem); translate: -50%; }

.curve {
  fill: none;
  stroke: var(--tint);
  stroke-width: 1.25;
  stroke-linejoin: round;
  vector-effect: non-scaling-stroke;
}

.main { stroke-width: 2.25; }
.before { stroke-dasharray: 4 4; }

.backdrop { fill: var(--ring); opacity: 0.16; }
.backdrop-key { top: 0.2rem; left: 0.5rem; color: var(--primary-text); }

.box-key { color: var(--muted-foreground); font-size: 0.8rem; }
.box-key b { margin-inline: 0.25rem; font-weight: 400; white-space: nowrap; }

.target { inset-block: 0; }
.too_weak, .too_strong { color: var(--destructive); }
.met { color: var(--primary-text); }
.not_judged { color: var(--warning); }
.box, .mark { position: absolute; inset-inline: 0; }

.box {
  box-sizing: border-box;
  border: 1px dashed;
  background: repeating-linear-gradient(135deg, color-mix(in srgb, currentColor 35%, transparent) 0 1px, transparent 1px 5px);
}

.met .box { border-style: solid; background: color-mix(in srgb, currentColor 14%, transparent); }

.mark { height: 2px; translate: 0 -50%; background: currentColor; }

.target span {
  top: 50%;
  left: 50%;
  translate: -50% -50%;
  font-weight: 700;
  line-height: 1;
  -webkit-text-stroke: 3px var(--card);
  paint-order: stroke;
}

/* There's no bar at the plot's edge, where it would be read as a level. */
.off-scale { background: none; }

.unplotted {
  inset: 0;
  background: repeating-linear-gradient(135deg, var(--border) 0 1px, transparent 1px 7px);
}

.remark {
  right: 0.5rem;
  bottom: 0.5rem;
  padding: 0.3rem 0.7rem;
  border: 1px solid var(--border);
  border-radius: var(--radius);
  background: var(--card);
  color: var(--foreground);
  font-size: 0.85rem;
}

.picked { inset-block: 0; border-left: 1.5px dashed var(--ring); }

.notch {
  bottom: 0;
  width: 9px;
  height: 6px;
  translate: -50%;
  background: var(--ring);
  clip-path: polygon(50% 0, 100% 100%, 0 100%);
}
