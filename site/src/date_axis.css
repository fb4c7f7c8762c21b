.date-axis { position: relative; height: 1.3rem; font-size: 0.72rem; color: var(--muted-foreground) }
.date-axis span { position: absolute; padding: 0.15rem 0 0 0.2rem; border-left: 1px solid var(--border); white-space: nowrap }
.date-axis .pointed-date { padding: 0.1rem 0.4rem; border: 0; border-radius: 0.3rem; color: var(--background); background: var(--foreground) }
