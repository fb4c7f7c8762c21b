# Promotion Bump and Dip

Double points on coffee sells a lot of coffee, but some shoppers are only stocking up or switching
brands. This page tells a supermarket analyst how much an offer really added. It measures the bump in
sales during the offer, and takes off the dip that follows it and the sales that the other products on
the shelf lose.

The page runs in the browser with no server, and keeps your data there. It's written in Stet, whose
pages are experimental.

## Measure your first offer

Run `stet run --watch` in this folder, and open the address that it prints. The page opens on three
made-up years of sales. Press **Paste data**, and copy these five weekends into **Daily sales**:

```csv
date,Beans,Pods
2026-03-07,102,50
2026-03-08,81,41
2026-03-14,98,52
2026-03-15,79,39
2026-03-21,200,40
2026-03-22,60,40
2026-03-28,101,48
2026-03-29,82,40
2026-04-04,99,50
2026-04-05,78,40
```

Copy this into **Offer dates**. It's an offer on one Saturday, with one day of aftermath in which to
look for a dip.

```csv
product,start,end,offer,aftermath
Beans,2026-03-21,2026-03-21,Double points,1
```

Press **Measure the offers**, and then **Replace** if the page asks. The verdict is **Real gain**, and
the page shows these figures, with a give or take of about 10.

| Figure | Units | Why |
|-|-|-|
| Bump during the offer | +100 | Beans sold 200, and it averages 100 on the other Saturdays. |
| Borrowed from later | −20 | Beans sold 60 the next day, and it averages 80 on the other Sundays. |
| Taken from neighbors | −10 | Pods sold 40 during the offer, and it averages 50 on the other Saturdays. |
| Net gain | +70 | That's what is left of the bump. |

For your own offers, paste every day's sales, with several ordinary weeks before and after each offer.

## The words that the page uses

- An offer's **aftermath** is the days after it, in which shoppers who stocked up may stay away.
- A **promotion** is an offer, or several that are reported together.
- A promotion's **bracket** is its offer days and their aftermath.
- A product's **neighbors** are the other products on its shelf.
- A product's **line** is what it was expected to sell each day, had nothing been on offer.
- A day is **counted** if it goes into the figures.
- The **net** is the bump, less the later dip and the neighbors' losses.
- The **give or take** is how far everyday ups and downs could move the net.

## What the verdicts mean

| Verdict | What it means |
|-|-|
| Real gain | At least half of the bump is left, and that's more than the give or take, shortages or rounding could explain. |
| Gain unconfirmed | It would be a real gain, but a dip or a neighbor's loss may have been missed, or sales may have been rising or falling anyway. A warning says which. |
| Mostly borrowed | Less than half of the bump is left, and the later dip took more than half. Shoppers stocked up. |
| Mostly taken | Less than half of the bump is left, and the neighbors' losses took more than half. Shoppers switched brands. |
| Mostly shifted | Less than half of the bump is left. The dip and the neighbors' losses did that between them, and neither took more than half. |
| Net loss | There was a bump, but the net is below zero by more than the give or take. |
| Loss unconfirmed | It would be a net loss, but sales may have been rising or falling anyway. |
| Too close to call | There was a bump, but it or the gain is too small to be sure of, or there are too few ordinary days to work out a give or take. |
| No bump | The products on offer sold no more than expected on their offer days, whatever happened afterward. |
| Can't be measured | None of its offer days is counted. The page gives no figures, and says what's missing. |

The three "Mostly" verdicts need a bump that's larger than the give or take, and a net that isn't a
loss by more than it. If the dip and the neighbors' losses each take more than half of the bump, the
larger one names the verdict, and the dip wins a tie.

## Using the page

- **Pick a promotion** from the dots above the overview, or from the table.
- **Stretch the bracket** by its orange handle, or sweep across an offer and its aftermath in any
  promoted product's pane. That sets the aftermath of all the promotion's products, from 0 to 84 days,
  and never moves an offer's own dates. The arrow keys move the handle by a day, and Page Up and Page
  Down move it by a week.
- **Add or change an offer** in its form, on one or more of a shelf's products, or on all at once. A
  sweep where there's no offer starts a new one, and so does a sweep that ends before the product's own
  first offer day.
- **Point at a day** to light up the ordinary days that its line came from, or on a holiday to read
  which years it came from. With the keys, tab to the dates under the panes and press left or right,
  with Shift for a week.
- **Set, change or clear the holiday season** under "Holidays". One undo reverses a change.
- **Read a row's warnings** in the table by pressing their number, with the pointer, a finger or the
  keys. The table has the give or take too. On a phone, a row's other figures are under "More".
- **Download the table** as a CSV file, whose last two columns are the give or take and the warnings.

## The rules

### Pasting sales

- You can paste from a spreadsheet or a CSV file. A paste replaces both the sales and the offers, after
  asking.
- Sales come in two layouts. With a row for each product and day, they need `date`, `product` and
  `units`, and may have `shelf` and `in stock`. Otherwise they need a date column and a column for each
  product, with `OOS` for out of stock.
- A heading's capitals, spaces and punctuation don't matter, so `InStock` and `In Stock?` are read.
  Capitals and extra spaces don't matter in the name of a product or a shelf.
- Products that have no shelf share one called "All products".
- A day out of stock is a record, and an empty cell isn't.
- If there are several stock columns, a day is out of stock when any of them says so. A paste is refused
  if a column seems to be about stock but can't be read, such as `Closing stock`, `OOS cost` or any stock
  column beside a column for each product.
- With a column for each product, calendar columns such as `Week` aren't products. Nor is a heading
  whose last or only word is `price`, `cost`, `revenue` or `margin`, whatever its capitals, punctuation
  and currency signs.
- A warning names each total that was left out, and each column whose cells weren't read.

**Totals aren't products,** in either layout. A total is known in one of three ways, and the last two
take at least ten different daily figures.

- It has a name like `Total units`.
- On every day, it's the exact sum of the other products, of its shelf, or of those beside it. Those are
  the rows just above or just below its own on each day, so a product needn't have a row every day.
- It sells the same every day as one product, anywhere in the paste, and it alone has the word "total"
  or "subtotal" in its name.

**A day with no row is unknown,** unless you tick "A day with no row sold nothing" because your tills
leave out zeros.

- A product with no row on a day then sold 0 and was in stock, if the day is between its first and last
  rows and some other product has a row that day. That product may be on any shelf, but can't be a total.
- Any other gap stays unknown. A row with an empty cell is still a row, and its day stays unknown too, so
  the box changes nothing with a column for each product.
- The page says how many zeros it filled in. Like the pasted text, the tick stays until the page is
  reloaded.

### Offers and promotions

- Pasted offers need `product`, `start` and `end`, and may have `offer` and `aftermath`. An aftermath is
  14 days unless you say otherwise, and an offer with no name is called "Offer".
- An offer's product may be a shelf's name, which stands for all of its products. A product of that name
  wins.
- No two products have one name. An offer has at least one product, and all of its products are on one
  shelf.
- Offers on one shelf with the same name, first day and last day are one offer, whether they're pasted,
  typed or were saved earlier, and even if they have no name. Capitals and extra spaces are ignored. The
  joined offer has each product once and the longest aftermath. It keeps the first spelling, so an offer
  that's typed or changed to match another takes that one's.
- Promotions that share a product, and overlap or touch, are reported together. A promotion's dates run
  from its first offer day to its last, and two touch if one starts on the day after the other ends.
- A bracket ends with the last of its offers' aftermaths. It stops sooner only at the next promotion that
  shares a product, or at the end of the records. That's the last date in the pasted sales, even if its
  own products' rows stop sooner.

### The expected line

- Offer days, their aftermath and days out of stock never feed a line. A day is **ordinary** if it isn't a
  holiday, the product has a record of sales in stock, and nothing on its shelf is on offer or in an
  aftermath. So a neighbor's offer keeps a day out of the line too.
- Outside the holiday season, a day's line is the average of the nearest ordinary days of the same
  weekday. It takes up to four on each side, within thirteen weeks. If there are none, the day has no
  line, and if there are fewer than four, a warning says so.
- A day's line is **one-sided** if the days that feed it are all earlier or all later, on holidays too. A
  promoted product's line is **mostly one-sided** if that's so on more than half of its counted offer
  days.

### Holidays

- The season has a first and a last day and month, both included, and applies to all shelves. It comes
  round every year and may cross New Year, and the panes mark its days.
- A date that no year has is refused. A season may start or end on 29 February, and that day is only
  compared with other leap years.
- A holiday's line is the average of what the product sold on that date in the other years, whatever the
  weekday. Those are calendar years, later ones too, so 1 January 2026 can be "from 2025".
- A year is left out if that day has no record, was out of stock, or had an offer or an aftermath on its
  shelf. With no year left, the holiday has no line.
- A holiday's sales never move the line of a day outside the season, or the everyday ups and downs that
  the give or take is judged by.
- A warning says how many holidays a bracket has, even those that aren't counted. The warning about fewer
  than four ordinary days is only for other days.
- The season is saved with the study, and a paste keeps it. Studies from before there were seasons have
  none. Nor do the sample years, so opening them clears the season, after asking.

### The figures

- The net always equals the bump less the later dip and the neighbors' losses, in whole units. Each
  product's part is the sum of its counted days, with the expected sales rounded once.
- A promoted product's own offer days go to the bump, and its other days after the first of those go to
  the dip. Before that it's a neighbor, as the shelf's other products are for the whole bracket.
- Sales above the line in an aftermath, or for a neighbor, add to the gain.
- A product's day is counted unless it's out of stock, has no record or has no line. A neighbor is also
  left out during its own offer or aftermath, and on days when no promoted product is counted. A loss on
  such a day isn't in the net, so the result lists what was left out.
- A product's shortage can send its shoppers to the others, and swell the net. The result says how much of
  the net that could explain, which is the **allowance for shortages**.
- Two separate promotions at once can each be charged with a third product's loss. The result warns of
  it, and the table has no grand total.

### The give or take

- It's about two standard deviations of the net. It's judged by how much sales change between ordinary
  days that are a week apart.
- It allows for how far the counted products change together. So it's wider where they share busy and
  quiet days, and narrower where one's good day is another's bad one.
- It grows with what an offer sells. Ups and downs of up to a tenth of the usual sales grow in proportion,
  and the rest grow with the square root, as they would if shoppers came at random.

### When a gain or a loss is confirmed

A gain is Too close to call unless its net exceeds the give or take plus the allowance for shortages.
It's also Too close to call if rounding alone could explain it. That allows for the rounding of each
product's figures, and for half a hundredth of a unit in the line of each day that's counted. With one
product promoted, it only applies if the net was rounded up.

What would be a Real gain is Gain unconfirmed in these four cases, and no others. A warning says which,
names the product, and says what it's missing.

1. A promoted product is counted on an offer day, but on fewer than half of the aftermath's days. Those
   are the days asked for after the promotion's last offer day, even if the bracket is cut short. An
   aftermath of 0 days passes.
2. On one of the promotion's offer days, a neighbor is in its own offer or aftermath.
3. On an offer day when a promoted product is counted, another product on the shelf has no record or no
   line. It may be promoted too, or out of stock. Days before its first record or after its last don't
   count against it.
4. Any promoted product's line is mostly one-sided, so rising or falling sales could pass for the offer's
   effect.

Only the fourth makes a Net loss into Loss unconfirmed, and it's warned of whatever the verdict.

### What the page shows and saves

- The result, the table and the download give a promotion the same figures, verdict and warnings. During
  a drag the result is a preview, and the table follows when the drag ends.
- The promoted products' panes come first. A long shelf shows six until you ask for all, even if more are
  promoted.
- A list of more than four products is cut to three and a count, except in the download's column of
  products. Under each of the result's figures, the products' parts stop at ten, with a button that says
  how many more there are.
- If a saved study can't be read, or breaks the rules on products and offers, it gives way to the sample,
  and the page says so.

## Limits

### Rising and falling sales

- The page can't always tell a trend from an offer. A line with one later day and four earlier ones isn't
  one-sided, but still lags. With sales rising by one a day, and records that end a week after the
  aftermath, an offer that does nothing is +205, Real gain. A line from both sides can also miss a peak.
- Where offers leave few ordinary days, the line comes from up to thirteen weeks away. A seasonal swing
  can then make a gain read Net loss, with no warning.
- A shelf that always has something on offer can't be measured, and the page says so. Split it into
  shelves of close substitutes.
- Only the promoted products' offer days are checked for a one-sided line, and not their aftermath or
  their neighbors. Verdicts other than a real gain or a net loss just get the warning.

### The give or take

- It takes one day's luck to be unrelated to the next, a product's ups and downs to be alike all through
  its records, and a line to have eight days. So it's too small where busy spells last for days on end, in
  a product's high season, or where the line is thin.
- It can't tell how an offer changes the ups and downs. For an offer that multiplies sales, it can be a
  third too small for a jumpy product, and too wide for a slow one. Gaps tend to make it too wide.
- It's judged by ordinary days, so it's likely to be too small for a bracket with many holidays.

### Holidays

- There's one holiday season, and it has fixed dates, so it doesn't follow Easter.
- A holiday's line ignores the weekday and growth between years, and may rest on one day of one year. So
  an offer that does nothing can look like a gain, if it falls on a weekend or the shop has grown.
- The first and the latest Christmas on record are unconfirmed, since their other years are on one side.
- A shelf that has an offer on the same holidays every year has no year to compare them with. With two
  years, one offer whose aftermath reaches last Christmas is enough to leave this one unmeasured.

### Days that aren't counted

- Switching from a product whose records stop before the offer, or start after it, can be a Real gain. A
  neighbor that lacks records only in the aftermath doesn't make a gain unconfirmed either.
- An offer that sells out can be a Net loss, since its few counted days are set against the whole dip.
- A second offer can hide a dip that was never counted. Only the days after a promotion's last offer day
  are checked for that, so a product whose own offer ended sooner can miss its dip with just a warning.
- The handle can't ask for more aftermath than there's room for. So moving it on a bracket that was cut
  short asks for fewer days, which can turn an unconfirmed gain into a real one. The offer's Change button
  can ask for more again.

### Neighbors

- A neighbor's good week can be nearly all of a Real gain, with no warning.
- A neighbor's shortage doesn't keep a day out of the line. If it lifts the product's sales, the line runs
  high and a gain looks smaller than it was, with no warning.
- A shortage on a day that has no line adds nothing to the allowance for shortages.

### Pastes

- A negative figure, a weighed amount such as 1.5, or a date like 05/01/26 refuses the whole paste. So
  does a row of totals at the foot, or a name that starts with a quoted word, like `"Finest" Beans`. The
  page names the line.
- A file has to be UTF-8 text. One in UTF-16 or Windows-1252 is refused, with advice.
- With a column for each product, any other unknown heading is a product, and so a neighbor. That includes
  `Lager`, `UnitPrice` and `Price (GBP)`. There's no step for confirming columns, and there's a warning
  only if one has just 0s and 1s.
- A subtotal stays as a neighbor, with no warning, if it has fewer than ten different daily figures, or if
  it's neither next to its products nor the sum of its shelf. So does the total of one product, unless it
  alone has "total" or "subtotal" in its name.
- Totals are found as a paste is read. One that's in a saved study stays until the sales are pasted again.

### The page

- Searching the table for "Gain unconfirmed", "Too close to call" or "Can't be measured" finds nothing.
  Search for `unconfirmed`, `too close` or `measured`.
- The table's shelf filter outlasts a paste, which can leave the table empty. The table says so.
- Undo keeps 30 steps, and each press of an arrow key on the handle is one. So holding a key down can put
  an earlier study out of reach.
- A browser can keep about 350 products over three years, and fewer if many offers are on all of them. A
  larger study works until the page is reloaded, and the page says that it couldn't be saved.
- Pasting 350 products over three years can take 15 seconds. With 1,000 offers, a key press then takes 3
  to 5 seconds if they share one shelf, and about half a second on twenty shelves. With 4,550 offers on one
  shelf, it takes about 8 seconds.
- Hundreds of subtotals can make a paste take half a minute, and their warning runs off the screen.
- A study that was saved while each offer had one product still opens. Once it's changed, a copy of the
  page from that time can't read it. A copy from before there were seasons ignores the season, and drops it
  if it saves.

## What's proved, and what's only tested

The proofs hold for every study that's already loaded, and cover calls that return. **These are proved.**

- **The line.** A day is ordinary, and a day's line is worked out, exactly as the rules say. No day in a
  bracket is ordinary on that shelf. Rewriting the sales of offer days, aftermaths and days out of stock
  can't move any line, even a holiday's.
- **Holidays.** A day is a holiday exactly when its day and month are in the season, and with no season
  none is. A holiday's line comes from exactly the years that the rules allow. Rewriting the holidays'
  sales can't move a line outside the season, or a product's measure of everyday ups and downs.
- **The figures.** The net is the bump less the dip and the neighbors' losses, and the products' parts add
  up exactly to the promotion's. Each of a product's days in the bracket is counted or left out as the
  rules say, and goes to just one figure. A part is the sum of its counted days, rounded once.
- **The verdicts.** Given the give or take and the allowance for shortages, each of the ten verdicts is
  given exactly when this README says. An unconfirmed verdict always has one of the four reasons to give.
- **Gains and losses that could mislead.** A promotion is never a Real gain if, on its counted days, the
  shelf sold no more than its lines and the allowance for shortages add up to, however the figures round.
  One whose offer days have only one-sided lines is never a Real gain or a Net loss.
- **Brackets.** A bracket ends where the rules say. A stretch sets the aftermath of each of that
  promotion's offers, and changes no other offer, no date and no sales.
- **Promotions.** No two that share a product overlap or touch, and offers are only put together when that
  calls for it. No product's day is in two brackets that promote it. Each offer is in exactly one bracket,
  and in exactly one row of the table, with all of its products.
- **Offers and shelves.** No paste or change leaves two offers apart that should be one, and joining them
  loses no product and no day of aftermath. A shelf has all of its products and no others. No paste or
  change gives two products one name, or leaves an offer with no product or with one from another shelf.
  For the offer's form that last rule is checked on every save, and for a saved study as it's loaded.

**These are only tested.**

- Reading a paste, with its marks of stock, its totals and its zeros, is only tested. So is that joined
  offers ignore capitals and extra spaces, keep the first spelling and list each product once.
- The forms, saving, undoing, dragging, the warnings, the download and all that's drawn are only tested.
  So is that a bracket ends where you dragged it, and that the result, the table and the download are given
  the same study and season, and agree.
- The give or take is tested on drawn shelves of 1 to 30 products, and on sellers as slow as one in 200
  days. On each, an offer that does nothing has to be a Real gain at most 15 times in 200.
- The allowance for shortages is only tested. So is that shoppers who only switch brands on the offer days
  never make a Real gain, while every product is between its first and last records. That test draws
  shelves with gaps, shortages and missing lines.

Among the tests, a slow model that shares no code with the page works out every line, bracket, total and
row again, with the days that are one-sided or lack a record or a line. It leaves out the verdicts and the
give or take. It runs on random shops with three shelves and forty weeks or more, again after a stretch,
and with a random season over as much as three years. Another test plants known effects in the sample and
finds them again, and one follows the example at the top of this README.

## Working on the code

    stet test --fix     # formats the code, and runs the tests
    stet prove          # proves the claims
    stet release        # does both in full, and writes the site to site/dist

The code is in site/src, and proofs/found has the proofs that took a long search.

| To change | Start in |
|-|-|
| How a paste is read | `pasted_sales` and `pasted_offers`. The first calls on `row_layout`, `column_layout`, `stock_columns`, `stock_marks`, `ledger`, `totals` and `zeros`. |
| Offers and brackets | `offers`, `study`, `promotions` and `schedules` |
| The expected line | `baseline` and `seasons` |
| The figures | `tracks`, `shares`, `impact`, `shelves` and `findings` |
| The give or take | `swings` and `give_or_take` |
| A verdict or a warning | `impact`, `doubts`, `warnings` and `wording` |
| The page | `app` for the views, and `workspace` and `viewing` for the state |

A module's tests are beside it, and the page tests of a rule are named for it, as missed_losses.tests is.
A page test writes its paste with test_shop.tests, and works the page with test_page.tests. The tests of
the rules build their products with fixtures.tests. Keep slow_model.tests and the spec functions apart
from the code that they check, so that one slip can't change both.

The page uses Stet's look, data table, tabs, dialogs, toasts, tooltips, popovers, range slider,
MultiSelect, uploads and icons. It leaves out extra/panes, since the bracket has to run unbroken through
panes that don't need resizing, and extra/zoomable, which scales a picture both ways where only the days
should zoom. Plain selects pick an offer's shelf and a season's months, of which there are few, and there
are no commands for widgets/shortcuts.
