// An offer on several products is measured, shown and changed as one.
import json
import test_tabs { BrowserTab, css, open_tab, wait }
import ./pasted_sales
import ./test_page { download, downloaded, open_with, rows, shaded_week, sweep, warnings }
import ./test_shop { TestShop, between, offer, offer_headings, offer_week, week_after }

with test_tabs

fn steady_shop() -> TestShop {
  TestShop()
    .with_product("Beans", 100, "Coffee")
    .with_product("Pods", 50, "Coffee")
    .with_product("Instant", 80, "Coffee")
    .with_product("Assam", 60, "Tea")
}

// The same, with what the offer `double` did.
fn bumped_shop() -> TestShop {
  steady_shop()
    .with_sales("Beans", 160, offer_week)
    .with_sales("Pods", 80, offer_week)
    .with_sales("Instant", 60, offer_week)
    .with_sales("Beans", 90, week_after)
    .with_sales("Pods", 45, week_after)
}

const on_beans = offer_headings + offer("Double", "Beans")
const double = on_beans + offer("Double", "Pods")
const double_row = "Double: +630 −105 −140 +385 Real gain"

fn products(tab: BrowserTab) -> List<Text> { tab.texts(css(".ranking tbody tr > :nth-child(2)")) }

test "an offer on two products has one row, one dot and one result, however it was pasted" {
  tab = open_with(
    bumped_shop().sales(),
    each(
      double,
      on_beans + offer("DOUBLE", "Pods", aftermath: 3),
      double + offer("Double", "Pods"),
      offer_headings + offer("Double", "Pods") + offer("Double", "Beans"),
    ),
  )
  expect tab.is_visible("Loaded 4 products and 1 offer.")
  expect rows(tab) == [double_row] and products(tab) == ["Beans, Pods"]
  expect tab.count(css(".markers button")) == 1 and tab.is_visible("Beans, Pods · 16 – 22 Mar 2026")
  expect tab.is_visible("units net, give or take about 0") and warnings(tab).is_empty()
  expect tab.texts(css(".steps .bump small"))
    == ["1,680 sold, 1,050 expected, across 2 products", "Beans +420", "Pods +210"]
  expect tab.texts(css(".steps .dip small"))[1..] == ["Beans −70", "Pods −35"]
  expect tab.texts(css(".neighbors small")) == ["Instant −140"]
  expect download(tab)[1..].map(it => it.join("|"))
    == ["Double|Beans, Pods|Coffee|2026-03-16|2026-03-22|7|630|-105|-140|385|Real gain|0|"]
}

test "it's the same if the study was saved with a row for each product" {
  tab = open_tab("/")
  row = `{"id":1,"name":"Double","product":"Beans","first":20528,"last":20534,"aftermath":7}`
  both = "[{row},{row.replace(`"id":1`, `"id":2`).replace("Beans", "Pods")}]"
  sold = json.encode(pasted_sales.read(bumped_shop().sales()).products)
  tab.store(:local, "study", `{"title":"Your sales","products":` + sold + `,"offers":` + both + `}`)
  tab.reload()
  expect rows(tab) == [double_row] and products(tab) == ["Beans, Pods"]
}

test "offers with different names stay apart" {
  expect rows(open_with(bumped_shop().sales(), on_beans + offer("Coupon", "Pods")))
    == ["Double: +420 −70 −140 +210 Gain unconfirmed", "Coupon: +210 −35 −140 +35 Mostly taken"]
}

test "an offer on a whole shelf stays apart from the same one on another shelf" {
  tab = open_with(
    bumped_shop().with_sales("Assam", 90, offer_week).sales(),
    offer_headings + offer("Double", "coffee") + offer("Double", "Assam"),
  )
  expect rows(tab) == ["Double: +490 −105 0 +385 Real gain", "Double: +210 0 0 +210 Real gain"]
  expect products(tab) == ["Beans, Pods, Instant", "Assam"]
}

test "switching between the promoted products is no bump" {
  switched = steady_shop().with_sales("Beans", 130, offer_week).with_sales("Pods", 20, offer_week)
  expect rows(open_with(switched.sales(), double)) == ["Double: 0 0 0 0 No bump"]
}

fn open_with_earlier_coupon() -> BrowserTab {
  week_before = between("2026-03-09", "2026-03-15")
  shop = bumped_shop().with_sales("Beans", 130, week_before).with_sales("Pods", 40, week_before)
  open_with(shop.sales(), double + offer("Coupon", "Beans", week_before))
}

test "a promoted product is a neighbor until its first offer day" {
  tab = open_with_earlier_coupon()
  expect rows(tab) == ["Coupon + Double: +840 −105 −210 +525 Real gain"]
  expect tab.is_visible("Beans, Pods · 9 – 22 Mar 2026")
  expect tab.texts(css(".neighbors small")) == ["Pods −70", "Instant −140"]
  expect tab.texts(css(".offer small"))
    == ["Beans · 9 – 15 Mar 2026", "Beans, Pods · 16 – 22 Mar 2026"]
}

test "a product's days between and after its own offers go to the dip" {
  shop = bumped_shop()
    .with_sales("Beans", 160, week_after)
    .with_sales("Beans", 90, between("2026-03-30", "2026-04-05"))
  coupon = offer("Coupon", "Beans", between("2026-03-20", "2026-03-29"))
  (taster, row) = each(
    (Text(""), "Double + Coupon: +1,050 −105 −140 +805 Real gain"),
    (
      offer("Taster", "Pods", between("2026-03-26", "2026-03-27")),
      "Double + Coupon + Taster: +1,040 −95 −140 +805 Real gain",
    ),
  )
  expect rows(open_with(shop.sales(), double + coupon + taster)) == [row]
}

test "a promoted product's shortage is warned of" {
  shop = bumped_shop().with_shortage("Pods", between("2026-03-21", "2026-03-22"))
  tab = open_with(shop.sales(), double)
  expect rows(tab) == ["Double: +570 −105 −140 +325 Real gain"]
  expect warnings(tab) == [
    "Not counted: 2 days when Pods was out of stock.",
    "Shoppers who found a product out of stock may have added up to 100 units to the net.",
  ]
}

test "a gain that a promoted product's shortage could explain is too close to call" {
  shop = steady_shop().with_sales("Beans", 140, offer_week).with_shortage("Pods", offer_week)
  expect rows(open_with(shop.sales(), double)) == ["Double: +280 0 0 +280 Too close to call"]
}

test "a neighbor isn't counted on a day when no promoted product is" {
  shop = bumped_shop()
    .without_rows("Beans", between("2026-03-16", "2026-03-17"))
    .without_rows("Pods", between("2026-03-17", "2026-03-18"))
  tab = open_with(shop.sales(), double)
  expect rows(tab) == ["Double: +450 −105 −120 +225 Gain unconfirmed"]

  // Neither is counted on 17 March, so that day doesn't count against the gain.
  expect warnings(tab)[..2] == [
    "The gain is unconfirmed, since Beans has no record on 1 of the offer days.",
    "The gain is unconfirmed, since Pods has no record on 1 of the offer days.",
  ]
  expect warnings(tab)[4..]
    == ["The neighbors are only counted on the days that a promoted product is."]
}

test "the bracket stops short of the next promotion on either product" {
  coupon = offer("Coupon", "Pods", between("2026-03-25", "2026-03-31"))
  tab = open_with(bumped_shop().sales(), double + coupon)
  expect rows(tab)[0] == "Double: +630 −30 −140 +460 Gain unconfirmed"
  expect products(tab) == ["Beans, Pods", "Pods"]
  tab.click("Double")
  expect tab.attribute(css(".handle"), "aria-valuetext") == "2 days, to 24 Mar 2026"
}

test "only the product that misses most of the aftermath is named" {
  tab = open_with(bumped_shop().without_rows("Pods", week_after).sales(), double)
  expect rows(tab) == ["Double: +630 −70 −140 +420 Gain unconfirmed"]
  expect warnings(tab) == [
    "The gain is unconfirmed, since Pods is counted on 0 of the 7 days of aftermath asked for.",
    "Not counted: 7 days when Pods has no record.",
  ]
}

test "the table shortens a long list of products, but the search and the download have them all" {
  sold = "date,Beans,Pods,Instant,Decaf,Mocha\n2026-03-16,1,2,3,4,5"
  coupon = offer("Coupon", "Pods", between("2026-05-01", "2026-05-02"))
  tab = open_with(sold, offer_headings + offer("Double", "all products") + coupon)
  tab.type("Search", "mocha")
  wait(1s)
  expect products(tab) == ["Beans, Pods, Instant and 2 more"]
  expect downloaded(tab, "product") == "Beans, Pods, Instant, Decaf, Mocha"
}

test "the promoted panes come first, in the shelf's order" {
  tab = open_with(
    bumped_shop().sales(),
    offer_headings + offer("Double", "Instant") + offer("Double", "Pods"),
  )
  expect tab.texts(css(".pane h3")) == ["Pods", "Instant", "Beans"]
  expect tab.texts(css(".promoted h3")) == ["Pods", "Instant"]
}

test "a pane is shaded as a neighbor's until its product's first offer day" {
  tab = open_with_earlier_coupon()
  expect tab.attribute(css("[aria-label=Pods] path.loss"), "d") == shaded_week(28, 50, 40)
  expect tab.attribute(css("[aria-label=Pods] path.bump"), "d") == shaded_week(35, 50, 80)
  expect tab.attribute(css("[aria-label=Pods] path.dip"), "d") == shaded_week(42, 50, 45)

  // The frame has 77 days.
  day = tab.bounding_box(css(".chart")).width / 77.0
  expect tab.bounding_boxes(css(".offer-days")).map(it => (it.width / day).round()) == [14.0, 7.0]
}

test "the handle, or a sweep in any promoted pane, sets the aftermath of all the products" {
  tab = open_with(bumped_shop().sales(), double)
  tab.press_in(css(".handle"), "home")
  expect rows(tab) == ["Double: +643 0 −140 +503 Real gain"]
  tab.click("Undo")
  expect rows(tab) == [double_row]
  sweep(tab, "Pods", 2.0, 8.0)
  expect tab.texts(css(".dip .products small")) == ["Beans −20", "Pods −10"]
}

test "a sweep before a product's first offer day starts a new offer" {
  weekend = offer("Double", "Coffee", between("2026-03-21", "2026-03-22"))
  tab = open_with(bumped_shop().sales(), offer_headings + offer("Coupon", "Beans") + weekend)
  sweep(tab, "Pods", 1.0, 3.0)
  expect tab.value("First day") == "2026-03-17" and tab.value("Last day") == "2026-03-19"
}

test "the form changes or removes the whole offer, and one undo restores it" {
  tab = open_with(bumped_shop().sales(), double)
  change = "Change Double, 16 – 22 Mar 2026"
  tab.click(change)
  tab.click("Remove: Pods")
  tab.click("Save")
  expect rows(tab) == ["Double: +420 −70 +35 +385 Real gain"] and products(tab) == ["Beans"]
  tab.click("Undo")
  expect rows(tab) == [double_row]
  tab.click(change)
  tab.click("Remove")
  expect rows(tab).is_empty()
  tab.click("Tea")
  tab.click("Undo")
  expect rows(tab) == [double_row] and tab.is_visible("Beans, Pods · 16 – 22 Mar 2026")
}

test "with no product picked, the form doesn't save, and says why" {
  tab = open_with(bumped_shop().sales(), double)
  tab.click("Change Double, 16 – 22 Mar 2026")
  tab.click("Remove: Pods")
  tab.click("Remove: Beans")
  tab.click("Save")
  expect tab.texts(css("dialog .alert")) == ["Pick at least one product."]
  tab.click("Cancel")
  expect rows(tab) == [double_row]
}
