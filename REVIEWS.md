# Reviews

## 8 January 2027, at 654483c

I ran the built page in Chromium. Figures are bump, later, neighbors and net. In the inputs below:

- **Christmas** is the shop of the holidays ticket. It has a row for each product and day from
  2 September 2024 to 29 March 2026. Beans sells 100 a day and Pods 50, or 180 and 90 on 22–28
  December, which is the season. The offer is `Double,Beans,2025-12-22,2025-12-28`, aftermath 7.
- **March** has a row for each product and day from 5 January to 24 May 2026, and no season. The offer
  is on the first product named, 16–22 March, aftermath 7.

### Bugs, worst first

**1. Shoppers who only switch brands make a "Real gain" when the neighbor isn't counted.**
- Input: Christmas. On 22–28 December 2025 Beans sells 240 and Pods 30, so the shelf sells its usual
  270. Pods was out of stock on 22–28 December 2024. It's the same if Pods has no rows that week, or
  none before March 2025, as for any product under a year old.
- Right: anything but "Real gain", since the shelf sold nothing more. README.md says that a gain that
  wasn't checked isn't called real, and that switching must never be one. With last year's Pods in
  stock, the page says +420, 0, −420, 0, Mostly taken.
- Got: **+420, 0, 0, +420, Real gain**, give or take 0, and "Once the aftermath and the neighbors are
  counted, all of the bump is left." Pods wasn't counted on any offer day, as a warning does say.
- It's also Real gain if Double is on both products (Pods with no rows before March 2025). And it
  needs no season: in March, with Beans at 100 and Pods at 60, and then Beans at 160 and no rows for
  Pods on the offer days, it's +420, Real gain unless the box for zeros is ticked.
- The owner gave just two reasons for "Gain unconfirmed", before there were seasons. This would be a third.

**2. A neighbor's shortage makes a "Real gain" when its days have no line.**
- Input: Christmas. On 22–28 December 2025 Pods is out of stock and sells 0, and Beans sells 270. Pods
  has no rows on 22–28 December 2024.
- Right: not "Real gain". README.md says that the net must exceed what the neighbors failed to sell for
  want of stock, and that the result says how much that could explain. With last year's rows, the page
  says Too close to call, and that the shortage "may have added up to 630 units".
- Got: **+630, 0, 0, +630, Real gain**. It warns that Pods' 7 days weren't counted, but not that the
  shortage may have added to the net.

**3. The total of a shelf with one product doubles its gain, with no warning.**
- Input: March, as `date,product,units,shelf`. On the shelf Tea, Assam sells 60 on Mondays, rising by
  one a day to 66 on Sundays, and 30 more on offer days. A row `Tea total`, on the same shelf, has the
  same figure each day, as a pivot table's subtotal would.
- Right: +210, 0, 0, +210, as it is without those rows, and a warning that names `Tea total`. README.md
  says that a total is known by being the exact sum of its shelf, given ten different figures. This has 14.
- Got: **+210, 0, +210, +420**, Real gain. In a paste that also had `Coffee total` for two coffees, that
  one was left out and named, so it looked as if the totals had been dealt with.

**4. A slow seller's offer is "Too close to call", however much it sells.**
- Input: March, with Beans alone. It sells 1 on every fourth day from 5 January and otherwise 0, and 100
  a day on the offer days.
- Right: Real gain. It sold 700 in a week in which it would have sold 2, and the page says that the give
  or take is a guide to everyday ups and downs.
- Got: **+697, give or take 934, Too close to call**, with no warning. At 10 a day it's +67, give or
  take 93, and at 1,000 a day it's +6,997, give or take 9,342.

### Known gaps that could hurt, for the owner to decide

README.md names each of these. I tried them, and this is what they cost.

- **The handle turns an unconfirmed gain into a real one.** March, Beans at 100 and then 160, with
  records that end on 24 March, is +420, Gain unconfirmed. Press left and then right on the handle. The
  bracket and figures are as they were, but it's Real gain and both warnings have gone.
- **A holiday's line ignores the weekday.** A product sells 80, 80, 90, 100, 130, 200 and 60 from Monday
  to Sunday, every week from September 2023. With the season 22–28 December, an offer on 27–28 December
  2024 (aftermath 0) that does nothing is +140, Real gain, give or take 0.
- **Growth counts as gain.** Christmas, with all sales 10% higher from June 2025 and an offer that does
  nothing, is +189, Real gain, give or take 8.
- **The give or take is too small on holidays.** Of 200 offers that did nothing, on products with
  Beans' sales and 10% noise, 8 were a Real gain in Christmas week, and none in a week of October.
- **One offer last December can leave this Christmas unmeasured.** An offer on Pods on 9–15 December
  2024, with the usual 14 days of aftermath, is enough. The result says why.
- **A neighbor's shortage lifts the line, with no warning.** March, with Beans at 100 and then 160, is
  +420. If Pods (50 a day) was out of stock for the four weeks before, and Beans sold 150 then, it's
  +245, −175, 0, +70, Mostly borrowed.
- **Some columns become neighbors, with no warning.** `Price (GBP)`, at 400 and then 350 in the offer,
  turns +280 into −70, Net loss. A `Tea total` of two slow sellers, with fewer than ten different
  figures, turns +35 into +70.

### What I tried and found sound

- The proved rules, through the page: 60 random shops with seasons, shortages, gaps and overlapping
  offers were pasted in shuffled order, and half were reloaded. All 200 downloaded rows matched a model
  of my own, in grouping, aftermath, the four figures and the count of holidays.
- Seasons of one day, of 29 February, of the whole year and with their ends swapped. Bad numbers in both
  forms. Offers in 1900 and 2199, one a century long, and a study of one day.
- Pastes with a byte order mark, CRLF, semicolons, tabs, quotes, formulas and markup in names, and the
  same sales or offer twice. A tab-parted name like `"Finest" Beans` is refused, with its line.
- Dragging, the keys, saving twice, undoing a removal and a replacement, a second tab, a save cut short,
  a study too large to save over one that fits, and a phone's width with ten years.
- 350 products, three years and 1,000 offers. On one shelf, loading or a key press takes about 3 s. On
  twenty shelves a key press takes 0.6 s, and the 383,600 rows take 15 s to paste and load.
