.hint { margin: 0.1rem 0 0; font-size: 0.8rem; color: var(--muted-foreground) }
.hint b { color: var(--foreground) }

.chart { position: relative; margin-top: 0.3rem; padding-top: 2.2rem; cursor: crosshair; user-select: none; touch-action: pan-y }
.promoted { --plot-height: 9.8rem }
.sweep { margin-block: 1.4rem; background: color-mix(in srgb, var(--net) 14%, transparent); border-inline: 1px solid var(--net) }

.legend { display: flex; flex-wrap: wrap; gap: 0.2rem 0.9rem; margin: 0.5rem 0 0; padding: 0; font-size: 0.75rem; color: var(--muted-foreground) }
.legend li { display: flex; gap: 0.3rem; align-items: center; margin: 0 }
.legend li::before { content: ""; width: 0.7rem; height: 0.7rem; border-radius: 2px; background: var(--ink) }
.legend .holiday::before { border-bottom: 2px solid var(--holiday) }
.legend .expected::before { height: 2px }
