# Promotion Bump and Dip

A page that measures a loyalty offer's bump against the slump that follows it, and against the sales
that its neighbors lose. It runs in the browser with no server, and keeps your data there. It's
written in Stet, whose pages are experimental.

    stet run --watch    # serves it, and prints its address
    stet release        # writes the site to site/dist

## Using it

It opens on three made-up years. Pick a promotion from the dots above the overview, or from the
table, which can be downloaded.

- **Stretch the bracket** by its orange handle, with the pointer or the arrow keys, or sweep across
  an offer and its aftermath in any promoted pane. That sets the aftermath of all its products, from 0
  to 84 days, and never moves the offer's own dates. A sweep where there's no offer starts a new one.
- **Add or change an offer** in its form, on one or more of a shelf's products, or on all at once.
- **Point at a day** to light up the ordinary days that its expected sales came from, or on a holiday
  to read which years. With the keys, tab to the dates under the panes, and press left or right, with
  Shift for a week.
- **Set, change or clear the holiday season** under "Holidays": a first and a last day and month, both
  included, for all shelves. It comes round every year and may cross New Year, and the panes mark its
  days. A date that no year has is refused. It's saved with the study, and one undo reverses a change.
  A paste keeps it, and the sample years and earlier saves have none.
- **Paste data** from a spreadsheet or a CSV file. Sales need `date`, `product` and `units`, and may
  have `shelf` and `in stock`. A date column with a column for each product works too, with `OOS` for
  out of stock. Offers need `product`, `start` and `end`, and may have `offer` and `aftermath`.
  An offer's product may be a shelf's name, for all of its products. A product of that name wins.
  A paste replaces both the sales and the offers, after asking.
- **Tick "A day with no row sold nothing"** if your tills leave out zeros. A product with no row on a
  day then sold 0 and was in stock, if the day is between its first and last rows and some other
  product has a row that day. Any other gap stays unknown, as does an empty cell, so the box changes
  nothing with a column for each product. The page says how many zeros it filled in.
- **Read a row's warnings** in the table, by pressing their number with the pointer, a finger or the
  keys. The table has the "give or take" too, and the download has both as its last columns. On a phone,
  a row's other figures are under "More".

## The rules

A *promotion* is an offer, or several that are reported together. Its *bracket* is its offer days and
their aftermath. A product's *line* is its expected sales, and a day is *counted* if it goes into the
figures.

The proofs start from a study that's already loaded, and cover calls that return. **These are only
tested:** reading a paste (with its marks of stock, totals and zeros), the forms, saving, undoing,
dragging, working out the "give or take", the warnings, the download and all that's drawn. So is that
the result, the table and the download are given the same study and season, and agree. REVIEWS.md has
the reviews as they were written, and what still stands of them is under Limits.

**Offer days, their aftermath and days out of stock never feed the expected line.** It's proved that:
- A day is ordinary exactly when it isn't a holiday, the product has a record of sales in stock, and
  nothing on its shelf is on offer or in an aftermath. No day in a bracket on that shelf is ordinary.
- Outside the holiday season, a day's line is the average of the nearest ordinary days of the same
  weekday: up to four on each side, within thirteen weeks. It has no line only if there are none.
- Rewriting the sales of offer days, aftermaths and days out of stock can't move the line, even on a
  holiday.

**A holiday is compared with other years, and its sales never move the line of a day outside the
season.** It's proved that:
- A day is a holiday exactly when its day and month are in the season. With no season, none is.
- A holiday's line is the average of what the product sold on that date in the other years, whatever
  the weekday. A year is left out exactly when that day has no record, was out of stock, or had an offer
  or an aftermath on its shelf. With no year left, it has no line.
- Rewriting the holidays' sales can't move the line outside the season, or a product's measure of
  everyday ups and downs that's behind the "give or take".

A warning says how many holidays a bracket has, and the warning about fewer than four ordinary days is
only for other days.

**The net gain is the bump less the later dip and the neighbors' losses.** It's proved that:
- That holds in whole units, and the products' figures add up exactly to the promotion's. Each is the
  sum of that product's counted days, with the expected sales rounded once. No day is in two of them.
- A promoted product's own offer days go to the bump, and its other days after the first of those go
  to the dip. Before that it's a neighbor, as the shelf's other products are for the whole bracket.
- A product's day is counted unless it's out of stock, has no record or has no line. A neighbor is also
  left out during its own offer or aftermath, and on days when no promoted product is counted. So a
  loss on a day that's left out isn't in the net.
- A promotion can't be measured exactly when none of its offer days is counted.
- A bracket ends with the last of its offers' aftermaths. It stops sooner only at the next promotion
  that shares a product, or at the end of the records, which is the last date in the pasted sales.
- A stretch sets the aftermath of each of that promotion's offers, and changes no other offer, no
  date and no sales. That the bracket then ends where you dragged it is only tested.

**The "give or take" is about two standard deviations of the net.** It's judged by how much sales
change between ordinary days that are a week apart, and by how far the counted products change
together. So it's wider where they share busy and quiet days, and narrower where one's good day is
another's bad one. It grows with what an offer sells: in proportion for ups and downs of up to a tenth
of the usual sales, and with the square root for the rest, as it would if shoppers came at random.
That's only tested, on drawn shelves of 1 to 30 products and on sellers as slow as one in 200 days.
On each, an offer that does nothing has to be a "Real gain" at most 15 times in 200.

**A gain that wasn't checked isn't called real.** Only part of this rule is proved:
- A "Real gain" keeps at least half of its bump. Its net exceeds the "give or take", plus an allowance
  for what the shelf's products failed to sell for want of stock. That allowance is only tested.
- A promotion is never a real gain if, on its counted days, the shelf sold no more than its lines and
  that allowance add up to, however the figures round.
- What would be a real gain is "Gain unconfirmed" exactly when one of these holds:
  - A promoted product is counted on an offer day, but on fewer than half of the aftermath's days. Those
    are the days asked for after the promotion's last offer day, even if the bracket is cut short. An
    aftermath of 0 days passes.
  - On one of the promotion's offer days, a neighbor is in its own offer or aftermath.
  - On an offer day when a promoted product is counted, another product on the shelf has no record or
    no line. It may be promoted too, or out of stock. Days before its first record or after its last
    don't count against it.
  - A promoted product's line is mostly one-sided, as below.

A warning says which, names the product, and says what it's missing. While every product is between its
first and last records, shoppers who only switch brands on the offer days never make a "Real gain".
That's tested, on drawn shelves with gaps, shortages and missing lines.

**Rising or falling sales don't get a firm verdict from one side.** A day's line is *one-sided* if the
days that feed it are all earlier or all later, on holidays too. It's proved that:
- If that's so on more than half of any promoted product's counted offer days, what would be a "Real
  gain" is "Gain unconfirmed", and what would be a "Net loss" is "Loss unconfirmed". A loss is
  unconfirmed for no other reason.
- A promotion whose offer days have only one-sided lines is never a "Real gain" or a "Net loss".

A warning says so and names the products, whatever the verdict.

**Offers on one shelf with the same name, first day and last day are one offer,** whether they're
pasted, typed or were saved earlier. It's proved that no paste or change leaves two such offers apart,
and that joining them loses no product and no day of aftermath. It's only tested that capitals and
extra spaces are ignored, that the first spelling is kept, and that each product is listed once.

**Promotions that share a product, and overlap or touch, are reported together.** A promotion's dates
run from its first offer day to its last, and two touch if one starts on the day after the other ends.
It's proved that:
- No two promotions that share a product overlap or touch, and offers are only put together when that
  calls for it. No product's day is in two brackets that promote it.
- Each offer is in exactly one bracket, and in exactly one row of the table, with all of its products.
- A shelf has all of its products and no others.
- No paste or change gives two products one name, or leaves an offer with no product or with one from
  another shelf. The offer's form is checked for this on every save, and a saved study as it's loaded.
  A study that fails gives way to the sample, and the page says so.

**The result, the table and the download give a promotion the same figures, verdict and warnings.**
That's only tested. During a drag the result is a preview, and the table follows when it ends.

Among the tests, a slow model that shares no code with the page works out every line, bracket, total
and row again, with the days that are one-sided or lack a record or a line. It leaves out the verdicts
and the "give or take". It does so for random shops with three shelves and forty weeks or more, again
after a stretch, and with a random season over as much as three years. Another test plants known effects
in the sample, and finds them again.

## Where the brief was silent

- Neighbors are the products on one shelf.
- A neighbor's offer also keeps a day out of the line. So a shelf that always has something on offer
  can't be measured, and the page says so. Split it into shelves of close substitutes.
- An aftermath is 14 days unless you say otherwise.
- Offers with no name are all called "Offer", so those with the same shelf and dates are one. An offer
  that's typed or changed to match another takes that one's spelling.
- A bracket can run to the last date in the pasted sales, even if its own products' rows stop sooner.
- A sweep that ends before a product's own first offer day starts a new offer, as in a neighbor's pane.
- A gain that rounding alone could explain is "Too close to call".
- Promoted panes come first. A long shelf shows six until you ask for all, even if more are promoted.
- A list of more than four products is cut to three and a count, except in the download's column of
  products. Under each of the result's figures, the products' parts stop at ten, with a button that says
  how many more there are.
- A day out of stock is a record, and an empty cell isn't.
- A season may start or end on 29 February. That day is only compared with other leap years.
- A holiday's other years are calendar years, later ones too. So 1 January 2026 is "from 2025".
- The warning counts every holiday in the bracket, even one that isn't counted in the figures.
- Opening the sample years clears the season, after asking.
- A day isn't counted if it's out of stock, has no record or has no expected line. Nor is a neighbor
  during its own offer or aftermath, or on a day when no promoted product is. The result lists
  what was left out.
- A neighbor's shortage can swell the net, so the result says how much of it that could explain.
- Sales above the line in an aftermath, or for a neighbor, add to the gain.
- Two separate promotions at once can each be charged with a third product's loss. The result warns of
  it, and the table has no grand total.
- A heading's capitals, spaces and punctuation don't matter, so `InStock` and `In Stock?` are read.
  If there are several stock columns, a day is out of stock when any of them says so.
- Capitals and extra spaces don't matter in the name of a product or a shelf. Products that have no
  shelf share one called "All products".
- A paste is refused if a column seems to be about stock but can't be read, such as `Closing stock`,
  or a stock column beside a column for each product.
- With a column for each product, totals and calendar columns such as `Week` aren't products. Nor is a
  heading whose last or only word is `price`, `cost`, `revenue` or `margin`, whatever its capitals,
  punctuation and currency signs. One that seems to be about stock, as `OOS cost` does, is refused.
- In either layout, a total is known by a name like `Total units`, or by being on every day the exact
  sum of the other products, of its shelf, or of those beside it. Those are the rows just above or just
  below its own on each day, so a product needn't have a row every day. If two products sell the same
  every day, wherever they are, one is a total only if it alone has the word "total" or "subtotal" in
  its name. A sum or a twin takes at least ten different daily figures. A warning names each total, and
  each column whose cells weren't read.
- For filling in zeros, a row with an empty cell is still a row, the other product may be on any
  shelf, and a total isn't a product. Like the pasted text, the tick stays until the page is reloaded.
- A browser can keep about 350 products over three years. A larger study works until the page is
  reloaded, and the page says that it couldn't be saved.

## Limits

**Rising and falling sales**
- The page can't always tell a trend from an offer. A line with one later day and four earlier ones isn't
  one-sided, but still lags. With sales rising by one a day, and records that end a week after the
  aftermath, an offer that does nothing is +205, "Real gain". A line from both sides can also miss a peak.
- Only the promoted products' offer days are checked for a one-sided line, and not their aftermath or
  their neighbors. Verdicts other than a real gain or a net loss just get the warning.
- The first and the latest Christmas on record are unconfirmed, since their other years are on one side.

**The "give or take"**
- It takes one day's luck to be unrelated to the next, a product's ups and downs to be alike all through
  its records, and a line to have eight days. So it's too small where busy spells last for days on end, in
  a product's high season, or where the line is thin.
- It can't tell how an offer changes the ups and downs. For an offer that multiplies sales, it can be a
  third too small for a jumpy product, and too wide for a slow one. Gaps tend to make it too wide.
- It's judged by ordinary days, so it's likely to be too small for a bracket with many holidays.

**Holidays**
- There's one holiday season. It has fixed dates, so it doesn't follow Easter, and its lines don't allow
  for growth between years.
- A holiday's line ignores the weekday, and may rest on one day of one year.
- A shelf that has an offer on the same holidays every year has no year to compare them with. With two
  years, one offer whose aftermath reaches last Christmas is enough to leave this one unmeasured.

**Days that aren't counted**
- Switching from a product whose records stop before the offer, or start after it, can be a "Real gain".
  A neighbor that lacks records only in the aftermath doesn't make a gain unconfirmed either.
- An offer that sells out can be a "Net loss", since its few counted days are set against the whole dip.
- A second offer can hide a dip that was never counted. Only the days after a promotion's last offer day
  are checked for that, so a product whose own offer ended sooner can miss its dip with just a warning.
- The handle can't ask for more aftermath than there's room for. So moving it on a bracket that was
  cut short asks for fewer days, which can turn an unconfirmed gain into a real one. The offer's
  Change button can ask for more again.

**Neighbors**
- A neighbor's good week can be nearly all of a "Real gain", with no warning.
- A neighbor's shortage doesn't keep a day out of the line. If it lifts the product's sales, the line
  runs high and a gain looks smaller than it was.
- With a column for each product, any other unknown heading is a product, and so a neighbor. That
  includes `Lager`, `UnitPrice` and `Price (GBP)`. There's no step for confirming columns, and a
  warning only if one has just 0s and 1s.
- A subtotal stays as a neighbor, with no warning, if it has fewer than ten different daily figures, or
  if it's neither next to its products nor the sum of its shelf. So does the total of one product, unless
  it alone has "total" or "subtotal" in its name.
- Totals are found as a paste is read. One that's in a saved study stays until the sales are pasted again.

**The page**
- Searching the table for "Gain unconfirmed", "Too close to call" or "Can't be measured" finds nothing.
  Search for `unconfirmed`, `too close` or `measured`.
- Undo keeps 30 steps, and each press of an arrow key on the handle is one.
- With 350 products on one shelf, three years and 1,000 offers, a key press takes 3 to 5 seconds. On
  twenty shelves it takes about half a second. A warning that names hundreds of totals runs off the screen.
- A study that was saved while each offer had one product still opens. Once it's changed, a copy of
  the page from that time can't read it. A copy from before there were seasons ignores the season, and
  drops it if it saves.

## The code

It's in site/src. The rules are in `seasons`, `baseline`, `offers`, `promotions`, `schedules`,
`tracks`, `shares`, `noise`, `impact`, `shelves`, `study` and `findings`, the state is in `workspace` and
`viewing`, and the views start at `app`. The slow model is slow_model.tests, and proofs/found has the
proofs that took a long search.

It uses Stet's look, data table, tabs, dialogs, toasts, tooltips, popovers, range slider, MultiSelect,
uploads and icons. It leaves out extra/panes, since the bracket has to run unbroken through panes that
don't need resizing, and extra/zoomable, which scales a picture both ways where only the days should
zoom. Plain selects pick an offer's shelf and a season's months, of which there are few, and there are
no commands for widgets/shortcuts.
