# Promotion Bump and Dip

A page that measures a loyalty offer's bump against the slump that follows it, and against the sales
that its neighbors lose. It runs in the browser with no server, and keeps your data there. It's
written in Stet, whose pages are experimental.

    stet run --watch    # serves it, and prints its address
    stet release        # writes the site to site/dist

## Using it

It opens on three made-up years. Pick a promotion from the dots above the overview, or from the
table, which can be downloaded.

- **Stretch the bracket** by its orange handle, with the pointer or the arrow keys, or sweep across
  an offer and its aftermath in the product's pane. That sets the aftermath, from 0 to 84 days, and
  never moves the offer's own dates. A sweep where there's no offer starts a new one.
- **Point at a day** to light up the ordinary days that its expected sales came from. With the keys,
  tab to the dates under the panes, and press left or right, with Shift for a week.
- **Paste data** from a spreadsheet or a CSV file. Sales need `date`, `product` and `units`, and may
  have `shelf` and `in stock`. A date column with a column for each product works too, with `OOS` for
  out of stock. Offers need `product`, `start` and `end`, and may have `offer` and `aftermath`.
  A paste replaces both the sales and the offers, after asking.
- **Tick "A day with no row sold nothing"** if your tills leave out zeros. A product with no row on a
  day then sold 0 and was in stock, if the day is between its first and last rows and some other
  product has a row that day. Any other gap stays unknown, as does an empty cell, so the box changes
  nothing with a column for each product. The page says how many zeros it filled in.
- **Read a row's warnings** in the table, by pressing their number with the pointer, a finger or the
  keys. The table has the "give or take" too, and the download has both as its last columns.

## The rules

**Offer days, their aftermath and days out of stock never feed the expected line.** It's proved that:
- A day is ordinary exactly when the product has a record of sales in stock, and none of its shelf's
  offers is running or in its aftermath. No day in any of the shelf's brackets is.
- A day's expected sales are the average of the nearest ordinary days of the same weekday: four on
  each side, or as many as there are within thirteen weeks. It has no line only if there are none.
- Rewriting the sales of offer days, aftermaths and days out of stock can't move the line.

The proof starts from the study. That a paste's marks of stock get into it is only tested.

**The net gain is the bump less the later dip and the neighbors' losses.** It's proved that:
- That holds in whole units, and the net is what the shelf's products sold beyond what was expected,
  each on its own counted days.
- The bump is taken over the offer's days, the dip over the rest of the bracket, and every neighbor
  over all of it. Each total is the sum of its counted days, with the expected sales rounded once.
- A day is counted unless it's out of stock, has no record, has no line, or is a neighbor's in its
  own offer or aftermath, or while the promoted product isn't counted. Those never are, and the reason
  that's given is true.
- A promotion is only called a real gain if its net exceeds the "give or take", plus what neighbors
  failed to sell for want of stock. Working out those two is only tested.
- A bracket ends with the last of its offers' aftermaths, unless the product's next offer or the end
  of its records comes first.
- A stretch sets the aftermath of each of that promotion's offers, and changes no other offer, no
  date and no sales.

Turning a drag or a key into a number of days is only tested, and so is that the bracket then comes
out that long.

**A gain that wasn't checked isn't called real.** It's proved that what would be a "Real gain" is
"Gain unconfirmed" exactly when either of these holds, and that nothing else is:
- The promoted product is counted on fewer than half of the aftermath's days. That's the aftermath as
  it was asked for, before the next offer or the end of the records cuts it short. One of 0 days passes.
- On any of the promotion's offer days, a neighbor is in its own offer or aftermath.

Its warnings say which, and name each such neighbor. Those are only tested.

**Offers on one product that overlap or touch are reported together.** Two touch if one starts on the
day after the other ends. It's proved that:
- A shelf has all of its products and no others, and each of their offers is in exactly one bracket.
- Two offers on a product that overlap or touch are in the same bracket, offers that no such chain
  links are in different ones, and no day is in two of a product's brackets.
- Each offer falls within exactly one of its product's rows in the table.
- No paste or change gives two products one name or two offers one id, or leaves an offer without a
  product. Those proofs rely on that. The form's product is checked on every save, and a saved study
  is checked as it's loaded. One that fails gives way to the sample, and the page says so.

**The result, the table and the download give a promotion the same figures, verdict and warnings.**
That's only tested, as is that the page shows the chosen bracket. During a drag the result is a
preview, and the table follows when it ends.

The proofs cover calls that return. Reading pastes, filling in zeros, saving, the gestures, the
"give or take", the warnings, the download and all that's drawn are only tested. A slow model that
shares no code with the page works out every line, bracket, total and row again, for random shops with
three shelves and forty weeks or more, and again after a stretch. It doesn't work out verdicts or
warnings. One test plants known effects in the sample, and finds them again. Others draw shoppers who
only switch brands during one offer, which must never be a real gain.

## One offer on several products

- Offers on one shelf with the same name, first day and last day are one offer, whether they're pasted,
  typed or were saved earlier. Capitals and extra spaces don't matter. It has all their products once
  each, the first spelling and the longest aftermath.
- A pasted offer's product may be a shelf's name, for all of its products. A product of that name wins.
- Two promotions become one if they share a product and their dates overlap or touch, until no two do.
  A promotion has one bracket, which stops short of the next promotion that shares any product.
- A promoted product's own offer days go to the bump, and its other days after the first of those go
  to the dip. Before its first, it's a neighbor in every way.
- Neighbors are counted on the days when at least one promoted product is. On those days, a promoted
  product's shortage weighs against a real gain, as a neighbor's does.
- There's one verdict and one "give or take". Each promoted product that has a counted offer day must
  be counted on half of the aftermath, which is the days after the promotion's last offer day.
- A promotion counts no product's day twice, and its products' figures add up exactly to its totals.
- Each offer is in exactly one promotion, and no product's day is in two brackets that promote it.
- With every day counted, shoppers who only switch between a promotion's products never make a real
  gain.

## Where the brief was silent

- Neighbors are the products on one shelf, and are measured over the whole bracket.
- A neighbor's offer also keeps a day out of the line. So a shelf that always has something on offer
  can't be measured, and the page says so. Split it into shelves of close substitutes.
- An aftermath is 14 days unless you say otherwise. A bracket stops at the product's next offer.
- A day isn't counted if it's out of stock, has no record or has no expected line. Nor is a neighbor
  during its own offer or aftermath, or on a day when the promoted product isn't. The result lists
  what was left out.
- A neighbor's shortage can swell the net, so the result says how much of it that could explain.
- Sales above the line in an aftermath, or for a neighbor, add to the gain.
- Two products on offer at once can each be charged with a third's loss. The result warns of it, and
  the table has no grand total.
- A heading's capitals, spaces and punctuation don't matter, so `InStock` and `In Stock?` are read.
  If there are several stock columns, a day is out of stock when any of them says so.
- Capitals and extra spaces don't matter in the name of a product or a shelf. Products that have no
  shelf share one called "All products".
- A paste is refused if a column seems to be about stock but can't be read, such as `Closing stock`,
  or a stock column beside a column for each product.
- With a column for each product, totals and calendar columns such as `Week` aren't products. Nor is a
  heading whose last or only word is `price`, `cost`, `revenue` or `margin`, whatever its capitals,
  punctuation and currency signs. One that seems to be about stock, as `OOS cost` does, is refused.
- In either layout, a total is known by a name like `Total units`, or by being on every day the exact
  sum of the other products, of its shelf, or of those beside it. The second takes at least ten
  different daily figures. A warning names each total, and each column whose cells weren't read.
- For filling in zeros, a row with an empty cell is still a row, the other product may be on any
  shelf, and a total isn't a product. Like the pasted text, the tick stays until the page is reloaded.
- A browser can keep about 350 products over three years. A larger study works until the page is
  reloaded, and the page says that it couldn't be saved.

## Limits

- With a column for each product, any other unknown heading is a product, and so a neighbor. That
  includes `Lager`, `UnitPrice` and `Price (GBP)`. There's no step for confirming columns, and a
  warning only if one has just 0s and 1s.
- A neighbor's shortage doesn't keep a day out of the line. If it lifts the product's sales, the line
  runs high and a gain looks smaller than it was.
- The handle can't ask for more aftermath than there's room for. So moving it on a bracket that was
  cut short asks for fewer days, which can turn an unconfirmed gain into a real one. The offer's
  Change button can ask for more again.

## The code

It's in site/src. The rules are in `baseline`, `promotions`, `tracks`, `impact`, `shelves`, `study`
and `findings`, the state is in `workspace` and `viewing`, and the views start at `app`. The slow
model is slow_model.tests, and proofs/found has the proofs that took a long search.

It uses Stet's look, data table, tabs, dialogs, toasts, tooltips, popovers, range slider, uploads and
icons. It leaves out extra/panes, since the bracket has to run unbroken through panes that don't need
resizing, and extra/zoomable, which scales a picture both ways where only the days should zoom. A
plain select picks an offer's product in place of a combobox, and there are no commands for
widgets/shortcuts.
