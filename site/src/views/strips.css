.strip { position: relative; margin: 0; border-top: 1px solid var(--edge); }

figcaption {
  display: flex;
  gap: 0.5rem;
  margin: 0;
  padding: 0.2rem 0.5rem 0;
  overflow: hidden;
  color: var(--foreground);
  font-size: 0.78rem;
  white-space: nowrap;
}

.distance { margin-left: auto; }
.plot { position: relative; height: 4.3rem; }
.record .plot { height: 9.5rem; }
.plot > svg { position: absolute; inset: 0; width: 100%; height: 100%; }

path { fill: none; stroke-linecap: round; stroke-linejoin: round; vector-effect: non-scaling-stroke; }
.line { stroke: var(--sea); stroke-width: 1.2; }
.record .line { stroke-width: 1; opacity: 0.6; }
.original { stroke: var(--ghost); opacity: 0.75; }
.record .original { stroke: color-mix(in srgb, var(--ghost), var(--muted-foreground)); }
.gaps { fill: var(--ghost); opacity: 0.22; }

.rule {
  position: absolute;
  inset-inline: 0;
  z-index: 1;
  padding-left: 0.5rem;
  border-top: 1px dotted var(--edge);
  color: var(--muted-foreground);
  font-size: 0.68rem;
  line-height: 0;
  -webkit-text-stroke: 4px var(--panel);
  paint-order: stroke;
}

.pin {
  position: absolute;
  bottom: 3px;
  z-index: 2;
  display: grid;
  padding: 3px;
  border: 1px solid var(--ghost);
  border-radius: 50%;
  background: var(--panel);
  font-size: 0.7rem;
  translate: -50%;
  cursor: help;
}

.step { position: absolute; top: 0; bottom: 0; border-left: 1.5px dashed var(--tone); }

.step b {
  position: absolute;
  bottom: 1px;
  padding: 0 0.35rem;
  border-radius: 0 1rem 1rem 0;
  background: var(--panel);
  color: var(--tone);
  font-size: 0.72rem;
  white-space: nowrap;
}

.step.falls b { top: -2px; bottom: auto; }
.step.chosen { z-index: 1; border-left: 2px solid var(--tone); }
.step.chosen b { background: var(--tone); color: var(--panel); }

.trend { stroke: var(--tone, var(--foreground)); stroke-width: 2; }
.trend.before { stroke-width: 1.3; stroke-dasharray: 5 5; }
