@import "stet/look";

@palette { color: #0d7d6c; gray: warm; buttons: ink }

:root {
  --font-display: "Iowan Old Style", Charter, Georgia, serif;
  --paper: light-dark(#f6f3ec, #161513);
  --bump: light-dark(#0f9580, #35c4ab);
  --dip: light-dark(#e5931a, #f2ad43);
  --loss: light-dark(#b0469b, #dc7fca);
  --net: light-dark(#234a7d, #8db6f0);
  --bad: light-dark(#c2372e, #f4837a);
  --holiday: light-dark(#6f5bd0, #a99bf2);
  --holiday-stripes: repeating-linear-gradient(135deg, color-mix(in srgb, var(--holiday) 40%, transparent) 0 1.5px, transparent 1.5px 7px);
}

/* Each kind of day or figure has one ink, wherever it's drawn. */
.expected { --ink: var(--foreground) }
.ordinary { --ink: light-dark(#aebbc7, #617080) }
.set-aside { --ink: light-dark(#dedad1, #45423d) }
.bump { --ink: var(--bump) }
.dip { --ink: var(--dip) }
.other-bump { --ink: color-mix(in srgb, var(--bump) 50%, var(--card)) }
.other-dip { --ink: color-mix(in srgb, var(--dip) 50%, var(--card)) }
.loss { --ink: var(--loss) }
.offset { --ink: light-dark(#7d776c, #a39d92) }
.holiday { --ink: var(--holiday-stripes) }
.out-of-stock { --ink: color-mix(in srgb, var(--bad) 28%, transparent) }
.gain { --ink: var(--net) }
.bad { --ink: var(--bad) }
.quiet { --ink: var(--muted-foreground) }

html, body { background: var(--paper) }
.page { max-width: 92rem; margin: 0 auto; padding: 1rem clamp(0.6rem, 2vw, 1.75rem) 3rem }

.masthead { display: flex; flex-wrap: wrap; gap: 0.6rem 0.9rem; align-items: center; margin-bottom: 0.9rem }
.masthead hgroup { flex: 1 1 16rem }
.masthead h1 { margin: 0; font: 600 1.5rem/1.2 var(--font-display) }
.masthead p { margin: 0; color: var(--muted-foreground) }
.toolbar { --gap: 0.4rem }
.logo { width: 2.75rem }
.logo path { fill: var(--ink) }

main { display: grid; grid-template-columns: minmax(0, 1fr) 24rem; gap: 1rem; align-items: start }
.panel { min-width: 0; padding: 1rem 1.25rem; border: 1px solid var(--border); border-radius: 0.8rem; background: var(--card) }
.panel h2 { margin: 0; font: 600 1.25rem/1.25 var(--font-display) }
.sales > header { display: flex; flex-wrap: wrap; gap: 0.3rem 1rem; align-items: center; justify-content: space-between; margin-top: -0.4rem }
.sales [role=tablist] { max-width: 100% }
.sales [role=tabpanel] { margin: 0; padding: 0 }
.study-title { margin: 0 0 0 auto; font-size: 0.8rem }
.ranking { --background: var(--card); grid-column: 1 / -1 }
.ranking h2 { margin-bottom: 0.75rem }
.more { display: grid; grid-template-columns: auto 1fr; gap: 0.2rem 1rem; margin: 0; text-align: start; white-space: normal }
.more :is(dt, dd) { margin: 0 }
.more dd { text-align: end; font-variant-numeric: tabular-nums }
.multi-select { max-height: 9rem; overflow-y: auto }

.method { --column-width: 19rem; grid-column: 1 / -1; padding: 0.75rem 1.25rem }
.method h3 { margin: 0 0 0.25rem; font: 600 1.05rem var(--font-display) }
.method p { margin: 0; color: var(--muted-foreground) }

/* This lets all of the table's columns fit on a laptop. */
@media (width >= 62rem) {
  .ranking :is(th, td):not(:first-child) { padding-inline: 0.4rem }
}

@media (width < 62rem) {
  main { grid-template-columns: minmax(0, 1fr) }
  .panel { padding-inline: 0.9rem }
}

@media (width < 40rem) {
  .study-title { order: 1; flex-basis: 100% }
}

/* The table's rows become cards at this width. A card has three lines, and needs no labels. */
@media (width <= 48rem) {
  .ranking tbody tr:has(.row-link) { display: grid; grid-template: "offer offer net" "products products verdict" "dates buttons buttons" / auto minmax(0, 1fr) auto; gap: 0.15rem 0.5rem; align-items: center; padding-block: 0.5rem }
  .ranking tbody tr:has(.row-link) > :first-child { grid-area: offer }
  .ranking tbody [class*=card-] { display: block; width: auto; min-height: 0; margin: 0; padding: 0 }
  .ranking tbody [class*=card-]::before { content: none }
  .ranking tbody .card-top { grid-area: net; text-align: end }
  .ranking tbody .card-products { grid-area: products }
  .ranking tbody .card-verdict { grid-area: verdict; text-align: end }
  .ranking tbody .card-dates { grid-area: dates; color: var(--muted-foreground) }
  .ranking tbody .card-buttons { grid-area: buttons; text-align: end; white-space: nowrap }
}
