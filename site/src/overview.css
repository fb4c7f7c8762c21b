/* The margins line the years up with the inner edges of the slider's thumbs. */
.overview { margin: 0.4rem 16px 0 }

/* The dots share one cell, and their margins put them in rows. A dot takes 1rem, so the
   widths here are the numbers of dots across in overview.stet. */
.markers { container-type: inline-size; display: grid; min-height: 1.25rem; max-height: 12.5rem; margin-inline: -0.5rem; padding-inline: 0.5rem; overflow: hidden auto; scrollbar-width: thin }
.markers button { --row: var(--narrow-row); grid-area: 1 / 1; position: relative; display: grid; place-content: center; width: 1rem; height: 1.25rem; min-height: 0; margin: calc(var(--row) * 1.25rem) 0 0 -0.5rem; padding: 0; cursor: pointer }
@container (width >= 28rem) { .markers button { --row: var(--medium-row) } }
@container (width >= 46rem) { .markers button { --row: var(--wide-row) } }
.markers button::before { content: ""; width: 0.65rem; height: 0.65rem; box-sizing: border-box; border: 2px solid var(--bump); border-radius: 50% }
.markers button:is(:hover, [aria-pressed=true])::before { background: var(--bump); scale: 1.25 }

.years { position: relative; height: 3.8rem; overflow: hidden; border-radius: 0.3rem; background: var(--paper); cursor: grab; user-select: none; touch-action: pan-y }
/* The line stops short of the labels, which have the last 1rem to themselves. */
svg { position: absolute; width: 100%; height: calc(100% - 1rem) }
path { fill: none; stroke: var(--muted-foreground); stroke-width: 1.25px; stroke-linejoin: round; vector-effect: non-scaling-stroke }
.years span { position: absolute; bottom: 0; line-height: 1rem; padding-left: 0.2rem; border-left: 1px solid var(--border); font-size: 0.68rem; white-space: nowrap; color: var(--muted-foreground) }
.frame { border: 1.5px solid var(--net); border-radius: 0.3rem; background: color-mix(in srgb, var(--net) 12%, transparent) }
.zoom { width: 100% }
