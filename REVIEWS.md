# Reviews

## 8 January 2027, at 654483c

I ran the built page in Chromium. Figures are bump, later, neighbors and net. In the inputs below:

- **Christmas** is the shop of the holidays ticket. It has a row for each product and day from
  2 September 2024 to 29 March 2026. Beans sells 100 a day and Pods 50, or 180 and 90 on 22–28
  December, which is the season. The offer is `Double,Beans,2025-12-22,2025-12-28`, aftermath 7.
- **March** has a row for each product and day from 5 January to 24 May 2026, and no season. The offer
  is on the first product named, 16–22 March, aftermath 7.

### Bugs, worst first

**1. Shoppers who only switch brands make a "Real gain" when the neighbor isn't counted.**
- Input: Christmas. On 22–28 December 2025 Beans sells 240 and Pods 30, so the shelf sells its usual
  270. Pods was out of stock on 22–28 December 2024. It's the same if Pods has no rows that week, or
  none before March 2025, as for any product under a year old.
- Right: anything but "Real gain", since the shelf sold nothing more. README.md says that a gain that
  wasn't checked isn't called real, and that switching must never be one. With last year's Pods in
  stock, the page says +420, 0, −420, 0, Mostly taken.
- Got: **+420, 0, 0, +420, Real gain**, give or take 0, and "Once the aftermath and the neighbors are
  counted, all of the bump is left." Pods wasn't counted on any offer day, as a warning does say.
- It's also Real gain if Double is on both products (Pods with no rows before March 2025). And it
  needs no season: in March, with Beans at 100 and Pods at 60, and then Beans at 160 and no rows for
  Pods on the offer days, it's +420, Real gain unless the box for zeros is ticked.
- The owner gave just two reasons for "Gain unconfirmed", before there were seasons. This would be a third.

**2. A neighbor's shortage makes a "Real gain" when its days have no line.**
- Input: Christmas. On 22–28 December 2025 Pods is out of stock and sells 0, and Beans sells 270. Pods
  has no rows on 22–28 December 2024.
- Right: not "Real gain". README.md says that the net must exceed what the neighbors failed to sell for
  want of stock, and that the result says how much that could explain. With last year's rows, the page
  says Too close to call, and that the shortage "may have added up to 630 units".
- Got: **+630, 0, 0, +630, Real gain**. It warns that Pods' 7 days weren't counted, but not that the
  shortage may have added to the net.

**3. The total of a shelf with one product doubles its gain, with no warning.**
- Input: March, as `date,product,units,shelf`. On the shelf Tea, Assam sells 60 on Mondays, rising by
  one a day to 66 on Sundays, and 30 more on offer days. A row `Tea total`, on the same shelf, has the
  same figure each day, as a pivot table's subtotal would.
- Right: +210, 0, 0, +210, as it is without those rows, and a warning that names `Tea total`. README.md
  says that a total is known by being the exact sum of its shelf, given ten different figures. This has 14.
- Got: **+210, 0, +210, +420**, Real gain. In a paste that also had `Coffee total` for two coffees, that
  one was left out and named, so it looked as if the totals had been dealt with.

**4. A slow seller's offer is "Too close to call", however much it sells.**
- Input: March, with Beans alone. It sells 1 on every fourth day from 5 January and otherwise 0, and 100
  a day on the offer days.
- Right: Real gain. It sold 700 in a week in which it would have sold 2, and the page says that the give
  or take is a guide to everyday ups and downs.
- Got: **+697, give or take 934, Too close to call**, with no warning. At 10 a day it's +67, give or
  take 93, and at 1,000 a day it's +6,997, give or take 9,342.

### Known gaps that could hurt, for the owner to decide

README.md names each of these. I tried them, and this is what they cost.

- **The handle turns an unconfirmed gain into a real one.** March, Beans at 100 and then 160, with
  records that end on 24 March, is +420, Gain unconfirmed. Press left and then right on the handle. The
  bracket and figures are as they were, but it's Real gain and both warnings have gone.
- **A holiday's line ignores the weekday.** A product sells 80, 80, 90, 100, 130, 200 and 60 from Monday
  to Sunday, every week from September 2023. With the season 22–28 December, an offer on 27–28 December
  2024 (aftermath 0) that does nothing is +140, Real gain, give or take 0.
- **Growth counts as gain.** Christmas, with all sales 10% higher from June 2025 and an offer that does
  nothing, is +189, Real gain, give or take 8.
- **The give or take is too small on holidays.** Of 200 offers that did nothing, on products with
  Beans' sales and 10% noise, 8 were a Real gain in Christmas week, and none in a week of October.
- **One offer last December can leave this Christmas unmeasured.** An offer on Pods on 9–15 December
  2024, with the usual 14 days of aftermath, is enough. The result says why.
- **A neighbor's shortage lifts the line, with no warning.** March, with Beans at 100 and then 160, is
  +420. If Pods (50 a day) was out of stock for the four weeks before, and Beans sold 150 then, it's
  +245, −175, 0, +70, Mostly borrowed.
- **Some columns become neighbors, with no warning.** `Price (GBP)`, at 400 and then 350 in the offer,
  turns +280 into −70, Net loss. A `Tea total` of two slow sellers, with fewer than ten different
  figures, turns +35 into +70.

### What I tried and found sound

- The proved rules, through the page: 60 random shops with seasons, shortages, gaps and overlapping
  offers were pasted in shuffled order, and half were reloaded. All 200 downloaded rows matched a model
  of my own, in grouping, aftermath, the four figures and the count of holidays.
- Seasons of one day, of 29 February, of the whole year and with their ends swapped. Bad numbers in both
  forms. Offers in 1900 and 2199, one a century long, and a study of one day.
- Pastes with a byte order mark, CRLF, semicolons, tabs, quotes, formulas and markup in names, and the
  same sales or offer twice. A tab-parted name like `"Finest" Beans` is refused, with its line.
- Dragging, the keys, saving twice, undoing a removal and a replacement, a second tab, a save cut short,
  a study too large to save over one that fits, and a phone's width with ten years.
- 350 products, three years and 1,000 offers. On one shelf, loading or a key press takes about 3 s. On
  twenty shelves a key press takes 0.6 s, and the 383,600 rows take 15 s to paste and load.

## 8 January 2027, a second review, at 501669d

I ran the built page in Chromium, and looked where the review above didn't. The code hasn't changed
since, so its four bugs stand, and these are numbered on from them. **March** is as above.

### Bugs, worst first

**5. On a long shelf, everyday ups and downs are a "Real gain" when the products share them.** They do
in any shop that has busy and quiet days.
- Input: March, with ten products on one shelf. Each sells 90 plus the last digit of the day of the
  month, every day. So the offer does nothing.
- Right: Too close to call. The page says that a real gain is larger than the give or take, its guide to
  everyday ups and downs. One of these products alone is +15, give or take 27, Too close to call. Ten of
  them have ten times the net and ten times the ups and downs, so about 270.
- Got: **+3, +12, +135, +150, Real gain, give or take 84**, with no warning.
- How often: I made 200 week-long offers that did nothing (aftermath 7), on products that sell 100 a day.
  Each day was 10% busier or quieter at random for the whole shelf, and each product had 5% noise of its
  own. **With 10 products on a shelf, 36 were a Real gain, and with 30 products, 50.** None had a
  warning. With noise of the same size that wasn't shared, it was 5 and 4.

**6. A subtotal becomes a neighbor, with no warning, if one of its products has no row on the first day.**
That's so of a new product, or of a slow seller when the tills leave out zeros.
- Input: March, as `date,product,units`. Each day has rows for Beans, Pods, Decaf, `Coffee total` and
  Assam, in that order, and the total is the sum of the three above it. Beans sells 100 on Mondays, rising
  by one a day to 106 on Sundays, and 60 more on offer days. Pods sells 50, or 10 on offer days. Decaf
  sells 20 and Assam 60. Decaf has no row on 5 January.
- Right: +420, 0, −280, +140, Mostly taken, and a warning that names `Coffee total`. README.md says that in
  either layout, a total is known by being on every day the exact sum of the products beside it. The page
  gives just that answer if the missing row is on 6 January instead.
- Got: **+420, 0, −140, +280, Real gain**, and "Loaded 5 products".
- It's the same with the box for zeros ticked, or with all five on a shelf called Hot drinks. It's right
  if the coffees and their total have a shelf to themselves. Unlike bug 3, this total has several parts.

**7. Searching the table for three of its verdicts finds nothing.**
- Input: March, with Beans at 100 and then 160, and no rows for it on 23–29 March. Its row says Gain
  unconfirmed. Type `Gain unconfirmed` in the table's search.
- Right: that row, as `Real gain`, `Net loss`, `No bump` and `Mostly borrowed` each find theirs. The search
  is the only way to pick rows by verdict, so she'd conclude that no gain is unconfirmed.
- Got: **no rows**. It's the same for `Too close to call` and `Can't be measured`, in a table that has
  them. `unconfirmed`, `too close` and `measured` do find them.

### Gaps that could hurt, for the owner to decide

Each of these follows a rule in README.md, except for the limit on undoing, which it doesn't mention.

- **An offer that sells out can be a "Net loss".** March, with Beans at 100, then 250 on offer days and 60
  in the aftermath, is +770, Real gain. Keep those sales, but mark Beans out of stock on 17–22 March, as a
  closing stock of 0 would. One day's bump is then set against the whole dip: +150, −280, 0, −130, Net
  loss, give or take 0. It does warn of six days not counted. There's no "unconfirmed" for a loss.
- **Rising sales make the latest offer a "Real gain", with no warning.** March, with Beans alone, selling
  100 on 5 January and one more each day, and an offer that does nothing, is No bump. If the records end
  on 29 March, so that the line has only earlier days, it's +122, +171, 0, +293, Real gain, give or take 43.
- **A second offer can hide a dip that was never counted.** March, with Double on Beans and Pods. Beans
  sells 100, or 110 on 16–29 March. Pods sells 50, then 100 on offer days, and has no rows on 23–29 March.
  That's +490, Gain unconfirmed. Add Coupon on Beans, 23–29 March, and it's +490, Real gain, with a warning
  of days not counted. If Pods sold nothing that week, the true answer is +140, Mostly borrowed.
- **A neighbor's good week can be nearly all of a "Real gain".** March, with Beans at 100 and then 101, and
  Pods at 50 and then 100, is +7, 0, +350, +357, Real gain, with no warning.
- **A subtotal that isn't next to its products is a neighbor, with no warning.** Bug 6's sales, as the
  columns `date,Beans,Pods,Assam,Coffee total` with no Decaf, are +280, Real gain, in place of +140.
- **Undo keeps 30 steps, and each press of an arrow key on the handle is one.** Paste over a study, and
  press the right arrow 31 times, as holding it down would. Neither the old study nor the aftermath that
  she started from can then be got back by undoing.

### What I tried and found sound

- Dates in the result, the table and the download, in time zones on both sides of UTC and a German locale.
- Typing dates and picking products with the keys. A half-typed date, and the paste form sent twice.
- Escape during a sweep, and letting go outside the chart. Scrolling, dragging and sweeping by touch.
- A change in one tab while another was frozen, or away on another page and then brought back.
- Opening files: bare CR line ends are read, and UTF-16 and Windows-1252 are refused with advice. A row
  of totals at the foot is refused, and a stray row ten years on changes no figure.
- The table's shelf filter and the download under it, with commas, bars and Arabic in shelves' names. The
  filter outlasts a paste, which can leave the table empty, but it says so.
- 350 products over three years on one shelf. With 37 offers on all of them, pasted as 12,950 rows, it
  loads in 7 s. With 146, the study is too large to save, and the page says so. With 4,550 separate
  offers, it loads in 13 s and a key press takes 8 s. 2,000 products over 20 weeks load in 5 s, or in 28 s
  with 200 subtotals, whose warning then runs off the screen. I saw no panic.
