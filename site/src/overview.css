/* The margins line the years up with the inner edges of the slider's thumbs. */
.overview { margin: 0.4rem 16px 0 }

.markers { position: relative; height: 1.25rem }
.markers button { position: absolute; translate: -50%; display: grid; place-content: center; width: 1.25rem; height: 1.25rem; min-height: 0; padding: 0; cursor: pointer }
.markers button::before { content: ""; width: 0.65rem; height: 0.65rem; box-sizing: border-box; border: 2px solid var(--bump); border-radius: 50% }
.markers button:is(:hover, [aria-pressed=true])::before { background: var(--bump); scale: 1.25 }

.years { position: relative; height: 2.8rem; overflow: hidden; border-radius: 0.3rem; background: var(--paper); cursor: grab; user-select: none; touch-action: pan-y }
svg { position: absolute; width: 100%; height: 100% }
path { fill: none; stroke: var(--muted-foreground); stroke-width: 1.25px; stroke-linejoin: round; vector-effect: non-scaling-stroke }
.years span { position: absolute; height: 100%; padding-left: 0.2rem; border-left: 1px solid var(--border); font-size: 0.68rem; white-space: nowrap; color: var(--muted-foreground) }
.frame { border: 1.5px solid var(--net); border-radius: 0.3rem; background: color-mix(in srgb, var(--net) 12%, transparent) }
.zoom { width: 100% }
