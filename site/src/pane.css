.pane-title { display: flex; gap: 0.5rem; align-items: baseline; padding: 0.6rem 0 0.25rem; white-space: nowrap }
h3 { flex: none; max-width: 55%; white-space: nowrap; margin: 0; font-size: 0.95rem; overflow: hidden; text-overflow: ellipsis }

.plot { position: relative; height: var(--plot-height, 6rem); border-top: 1px dotted var(--border); border-bottom: 1px solid var(--muted-foreground) }
svg { position: absolute; inset: 0; width: 100%; height: 100% }

/* A day is one unit wide, so this leaves a thin gap between columns. */
path { fill: none; stroke: var(--ink); stroke-width: 0.86 }
path.expected { stroke-width: 1.5px; stroke-linejoin: round; vector-effect: non-scaling-stroke }
path.out-of-stock { stroke-width: 1 }

.band { position: absolute; top: 0; bottom: 0 }
.holidays { background: var(--holiday-stripes); border-bottom: 3px solid var(--holiday); margin-bottom: -4px }
.offer-days { background: color-mix(in srgb, var(--bump) 11%, transparent); border-top: 2px solid var(--bump) }
.aftermath-days { background: color-mix(in srgb, var(--dip) 10%, transparent); border-top: 2px solid var(--dip) }

.axis-top { margin-left: auto; font-size: 0.72rem; color: var(--muted-foreground) }

/* These are drawn over the bracket's left edge, so that it doesn't strike through them. */
h3, .readout { position: relative; background: var(--card) }
.readout { flex: 0 100 auto; overflow: hidden; text-overflow: ellipsis; font-size: 0.8rem; font-variant-numeric: tabular-nums }
/* A holiday's years are never cut off, even on a phone. */
.readout.on-holiday { white-space: normal }
.pointed { min-width: 1px; background: color-mix(in srgb, var(--foreground) 16%, transparent) }
.source { top: auto; min-width: 1px; background: var(--net); opacity: 0.7 }
