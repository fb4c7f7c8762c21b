.result { display: grid; gap: 0.75rem; overflow-wrap: anywhere }
p { margin: 0 }
hgroup p, small { color: var(--muted-foreground) }

.headline { display: flex; flex-wrap: wrap; gap: 0 0.75rem; align-items: center; justify-content: space-between }
.headline strong { font-size: 2.75rem; line-height: 1.1; letter-spacing: -0.03em; color: var(--net) }
.headline .negative { color: var(--bad) }
.give-or-take { flex-basis: 100% }
.verdict { padding: 0.15rem 0.6rem; border-radius: 1rem; font-size: 0.8rem; font-weight: 600; white-space: nowrap; color: color-mix(in srgb, var(--ink) 55%, var(--foreground)); background: color-mix(in srgb, var(--ink) 16%, transparent) }

.steps { display: grid; gap: 0.6rem; margin: 0; padding: 0; list-style: none; font-variant-numeric: tabular-nums }
.steps li { margin: 0 }
.steps li:last-child { padding-top: 0.6rem; border-top: 1px solid var(--foreground); font-weight: 600 }
.figure { display: flex; justify-content: space-between }
.lane { position: relative; height: 0.8rem; margin: 0.2rem 0 0.1rem; background: var(--paper) }
.lane::after { content: ""; position: absolute; inset: -2px auto -2px var(--zero); border-left: 1px solid var(--muted-foreground) }
.bar { position: absolute; height: 100%; background: var(--ink) }
.products, .neighbors { display: flex; flex-wrap: wrap; gap: 0 0.8rem; align-items: baseline }
.steps .link { font-size: 0.8rem }

.warning-list { margin: 0; padding: 0.5rem 0.7rem 0.5rem 1.5rem; border-radius: 0.5rem; font-size: 0.8rem; white-space: normal; overflow-wrap: anywhere; background: var(--paper) }

.running-sum { display: flex; gap: 0.4rem; margin: 0.3rem 0 0.5rem; font-size: 0.75rem }
.running-sum span { flex: 1; padding-left: 0.4rem; border-left: 3px solid var(--ink) }
.running-sum b { display: block; font-size: 1rem }
@media (width >= 62rem) { .running-sum { display: none } }

.offers { padding-top: 0.5rem; border-top: 1px solid var(--border) }
.offer { display: flex; gap: 0.5rem; align-items: center; justify-content: space-between }
.offer button { flex: none }
