# Promotion Bump and Dip

A page that measures a loyalty offer's bump against the slump that follows it, and against the sales
that its neighbors lose. It runs in the browser with no server, and keeps your data there. It's
written in Stet, whose pages are experimental.

    stet run --watch    # serves it, and prints its address
    stet release        # writes the site to site/dist

## Using it

It opens on three made-up years. Pick a promotion from the dots above the overview, or from the
table, which can be downloaded.

- **Stretch the bracket** by its orange handle, with the pointer or the arrow keys, or sweep across
  an offer and its aftermath in the product's pane. That sets the aftermath, from 0 to 84 days, and
  never moves the offer's own dates. A sweep where there's no offer starts a new one.
- **Point at a day** to light up the ordinary days that its expected sales came from.
- **Paste data** from a spreadsheet or a CSV file. Sales need `date`, `product` and `units`, and may
  have `shelf` and `in stock`. A date column with a column for each product works too, with `OOS` for
  out of stock. Offers need `product`, `start` and `end`, and may have `offer` and `aftermath`.

## The rules

**Offer days, their aftermath and days out of stock never feed the expected line.** It's proved that
a day's expected sales are the average of other days of the same weekday, within thirteen weeks,
when the product was in stock and none of its shelf's offers was running or in its aftermath. It's
also proved that rewriting the sales of those excluded days can't move the line. Matching offers to
a shelf, and picking the nearest four days on each side, are only tested.

**The net gain is the bump less the later dip and the neighbors' losses.** That's proved, in whole
units. So is that it equals what the shelf sold beyond what was expected on the days counted, that
every neighbor is measured, and that a day out of stock isn't one to count. Adding up the days is
only tested, by hand and against a slow model.

**Overlapping offers on one product are reported together.** It's proved that each of a product's
offers is in exactly one promotion, that two that share a day are in the same one, and that no day
is in two of the product's brackets. Collecting each product's offers is only tested.

The proofs cover calls that return. Reading pastes, saving, the gestures, the "give or take" and all
that's drawn are only tested. One test plants known effects in the sample, and finds them again.

## Where the brief was silent

- Neighbors are the products on one shelf, and are measured over the whole bracket.
- A neighbor's offer also keeps a day out of the line. So a shelf that always has something on offer
  can't be measured, and the page says so. Split it into shelves of close substitutes.
- An aftermath is 14 days unless you say otherwise. A bracket stops at the product's next offer, and
  offers that only touch end to end are reported apart.
- A day isn't counted if it's out of stock, has no record or has no expected line. Nor is a neighbor
  during its own offer or aftermath. The result lists what was left out.
- Sales above the line in an aftermath, or for a neighbor, add to the gain.
- Two products on offer at once can each be charged with a third's loss. The result warns of it, and
  the table has no grand total.

## The code

It's in site/src. The rules are in `baseline`, `promotions`, `tracks`, `impact` and `shelves`, the
state is in `workspace` and `viewing`, and the views start at `app`.

It uses Stet's look, data table, tabs, dialogs, toasts, tooltips, range slider, uploads and icons. It
leaves out extra/panes, since the bracket has to run unbroken through panes that don't need resizing,
and extra/zoomable, which scales a picture both ways where only the days should zoom. A plain select
picks an offer's product in place of a combobox, and there are no commands for widgets/shortcuts.
