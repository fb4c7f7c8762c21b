import test_tabs { BrowserTab, css, in_row, open_blank_tab, open_tab }
import ./test_page { download, figures, open_corner_shop, open_with, paste, warnings }
import ./test_shop {
  TestShop, between, corner_shop, double_points, just, offer, offer_headings, offer_week,
  week_after,
}

with test_tabs

const three_offers = double_points
  + offer("Planned", "Pods", between("2027-01-04", "2027-01-10"))
  + offer("=Coupon", "Soap", between("2026-02-02", "2026-02-03"), aftermath: 2)

fn row(tab: BrowserTab, number: Int) -> Text {
  tab.texts(css(".ranking tbody tr:nth-child({number}) > *")).join(" | ")
}

test "promotions are ranked by net gain, and one that hasn't happened has no figures" {
  tab = open_corner_shop(three_offers)
  expect row(tab, 1)
    == "Double points | Beans | Coffee | 16 – 22 Mar 2026 | 7 days | +420 | −140 | −84 | +196 | 0 | Mostly shifted | "
  expect row(tab, 2)
    == "=Coupon | Soap | Laundry | 2 – 3 Feb 2026 | 2 days | 0 | 0 | 0 | 0 | 0 | No bump | "
  expect row(tab, 3).ends_with("| – | – | – | – | – | Can't be measured | 4 warnings")
}

test "the table follows the bracket" {
  tab = open_corner_shop()
  for _ in 0..4 { tab.press_in(css(".handle"), "left") }
  expect row(tab, 1).contains("| 3 days | +430 | −60 | −84 | +286 |")
}

test "a row opens its promotion, on whichever shelf that is" {
  tab = open_corner_shop(three_offers)
  tab.click(in_row("Soap", "=Coupon"))
  expect tab.texts(css(".pane h3")) == ["Soap"] and tab.is_visible("Soap · 2 – 3 Feb 2026")
  expect tab.texts(css(".ranking tbody [aria-current]")) == ["=Coupon"]
}

test "the download has the table's rows, and no formulas" {
  tab = open_corner_shop(three_offers)
  lines = download(tab)
  expect tab.downloads()[0].body.starts_with([0xef, 0xbb, 0xbf])
  expect lines.map(cells => cells.join(",")) == [
    "offer,product,shelf,start,end,aftermath,bump,later,neighbors,net,verdict,give or take,warnings",
    "Double points,Beans,Coffee,2026-03-16,2026-03-22,7,420,-140,-84,196,Mostly shifted,0,",
    "'=Coupon,Soap,Laundry,2026-02-02,2026-02-03,2,0,0,0,0,No bump,0,",
    "Planned,Pods,Coffee,2027-01-04,2027-01-10,0,,,,,Can't be measured,,"
      + "Not counted: 7 days when Pods has no record. Not counted: 7 days when Beans has no record. "
      + "Not counted: 7 days when Decaf has no record. "
      + "The end of the records cuts the aftermath short, so some of the dip may be missed.",
  ]
}

type Input = pointer | touch | keys

test "a row's warnings can be read by pointer, touch or keys, without opening its promotion" {
  set_time_limit(120s)
  input = each(Input.pointer, Input.touch, Input.keys)
  tab = open_blank_tab()
  if input == :touch {
    tab.add_touch_screen()
    tab.resize(360, 740)
  }

  tab.visit("/")
  (button, list) = (in_row("Plain Skyr", "2 warnings"), css(".ranking .warning-list"))
  match input {
    :pointer => tab.click(button)
    :touch => tab.tap(button)
    :keys => {
      tab.focus(in_row("Plain Skyr", "Try it for 200 points"))
      tab.press("tab")
      tab.press("enter")
    }
  }

  expect tab.texts(css(".ranking .warning-list li")) == [
    "Not counted: 2 days when Greek Natural was out of stock.",
    "Shoppers who found a neighbor out of stock may have added up to 316 units to the net.",
  ]
  expect not tab.overflows_horizontally(list) and tab.texts(css(".result h2")) == ["Double points"]
  tab.press("escape")
  expect not tab.is_visible(list)
}

test "a search doesn't look in the warnings" {
  tab = open_corner_shop(three_offers)
  tab.type("Search", "Beans")
  test_tabs.wait(1s)
  expect tab.texts(css(".ranking .row-link")) == ["Double points"]
}

test "a search for unconfirmed finds both a gain and a loss" {
  shop = TestShop(until: "2026-03-29")
    .with_product("Beans", 100, "Coffee")
    .with_product("Assam", 100, "Tea")
    .with_product("Soap", 100, "Laundry")
    .with_sales("Beans", 160, offer_week)
    .with_sales("Assam", 160, offer_week)
    .with_sales("Assam", 20, week_after)
  offers = ["Beans", "Assam", "Soap"].map(product => offer("On {product}", product))
  tab = open_with(shop.sales(), offer_headings + offers.join(""))
  expect tab.texts(css(".ranking .verdict")) == ["Gain unconfirmed", "No bump", "Loss unconfirmed"]
  tab.type("Search", "unconfirmed")
  test_tabs.wait(1s)
  expect tab.texts(css(".ranking .row-link")) == ["On Beans", "On Assam"]
}

// These get from no warnings to many. Tea has too few days for a "give or take".
const troubled_offers = offer("Again", "Beans", between("2026-03-25", "2026-03-26"))
  + offer("Rival", "Pods", between("2026-03-10", "2026-03-12"))
  + offer("Quiet", "Soap", between("2026-02-02", "2026-02-03"), aftermath: 2)
  + offer("Planned", "Soap", between("2027-01-04", "2027-01-10"))
  + offer("Taster", "Tea", just("2026-01-12"), aftermath: 0)

test "the result, the table and the download agree on each promotion" {
  tab = open_tab("/")
  sales = corner_shop()
    .with_shortage("Beans", just("2026-03-24"))
    .with_shortage("Decaf", just("2026-03-17"))
    .with_sales("Beans", 150, just("2026-01-20"))
    .sales()
  tea = "2026-01-05,Tea,4,Tea\n2026-01-12,Tea,9,Tea"
  paste(tab, sales + tea, double_points + troubled_offers)
  lines = download(tab)
  expect lines.size == 7 and lines[1][10] == "Gain unconfirmed"
  for number in 1..lines.size {
    [title, _, _, _, _, _, bump, later, neighbors, net, verdict, give_or_take, warned] =
      lines[number] else panic("a line has thirteen cells")
    within = ".ranking tbody tr:nth-child({number})"
    cells = tab.texts(css("{within} > *"))
    expect cells[5..11].map(it => it.replace("+", "").replace("−", "-").replace("–", ""))
      == [bump, later, neighbors, net, give_or_take, verdict]

    tab.click(title)
    if verdict == "Can't be measured" {
      expect tab.has_text(css(".result"), "can't be measured") and cells[5..10].all(it => it == "–")
    } else {
      closeness = if give_or_take.is_empty() {
        "from too few days to say how closely"
      } else {
        "give or take about {give_or_take}"
      }

      expect figures(tab) == cells[5..9].join(" ")
      expect tab.texts(css(".headline > *"))[1..].join(" ") == "{verdict} units net, {closeness}"
    }

    shown = warnings(tab)
    expect warned == shown.join(" ") and cells[11].is_empty() == shown.is_empty()
    if shown.is_empty() { continue }
    expect cells[11].starts_with("{shown.size} warning")
    tab.click(css("{within} .warnings"))
    expect tab.texts(css(".ranking .warning-list li")) == shown
    tab.press("escape")
  }
}

test "on a phone a promotion takes three lines, and the rest is a tap away" {
  set_time_limit(120s)
  tab = open_blank_tab()
  tab.add_touch_screen()
  tab.resize(360, 740)
  tab.visit("/")
  paste(tab, corner_shop().sales(), three_offers)
  expect row(tab, 1) == "Double points | Beans | 16 – 22 Mar 2026 | +196 | Mostly shifted | More"
  expect tab.is_visible(in_row("Planned", "4 warnings"))
  expect tab.bounding_boxes(css(".ranking tbody tr")).all(it => it.height < 120.0)
  tab.tap(in_row("Beans", "More"))
  expect tab.texts(css(".more > *")).join(" ")
    == "Shelf Coffee Aftermath 7 days Bump +420 Later −140 Neighbors −84 Give or take 0"
}
