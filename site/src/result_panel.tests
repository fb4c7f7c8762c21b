import test_tabs { css, open_tab }
import ./test_page {
  figures, one_sided_warning, open_corner_shop, open_with, paste, rows, shaded_week, warnings,
}
import ./test_shop {
  beans_shop, between, corner_shop, double_points, just, offer, offer_a, offer_headings, offer_week,
  week_after,
}

with test_tabs

test "each figure is the one worked out by hand" {
  tab = open_corner_shop()
  expect tab.is_visible("Beans · 16 – 22 Mar 2026")
  expect tab.texts(css(".figure")) == [
    "Bump during the offer +420",
    "Borrowed from later −140",
    "Taken from neighbors −84",
    "Net gain +196",
  ]
  expect tab.texts(css(".headline > *"))
    == ["+196", "Mostly shifted", "units net, give or take about 0"]
  expect tab.texts(css(".working"))
    == ["1,120 sold, 700 expected, over 7 days", "560 sold, 700 expected, over 7 days"]
  expect tab.texts(css(".neighbors small")) == ["Pods −70", "Decaf −14"]
  expect tab.has_text(css(".summary"), " 47% of the bump is left")
  expect tab.count(css(".warning-list")) == 0
}

test "each bar starts where the one above it ended" {
  tab = open_corner_shop()
  lane = tab.bounding_boxes(css(".steps .lane"))[0]
  units = 420.0 / lane.width
  bars = tab.bounding_boxes(css(".steps .bar"))
  expect bars.map(bar => ((bar.x - lane.x) * units).round()) == [0.0, 280.0, 196.0, 0.0]
  expect bars.map(bar => (bar.width * units).round()) == [420.0, 140.0, 84.0, 196.0]
}

test "the panes shade the same units that the figures count" {
  tab = open_corner_shop()
  expect tab.attribute(css("[aria-label=Beans] path.bump"), "d") == shaded_week(28, 100, 160)
  expect tab.attribute(css("[aria-label=Beans] path.dip"), "d") == shaded_week(35, 100, 80)
  expect tab.attribute(css("[aria-label=Pods] path.loss"), "d") == shaded_week(28, 50, 40)
  expect tab.attribute(css("[aria-label=Pods] path.expected"), "d") == "M0 50h1{"V50h1".repeat(69)}"
}

test "a pane says where its scale ends" {
  expect open_corner_shop().texts(css("[aria-label=Beans] .axis-top"))
    == ["Top of scale: 160 a day"]
}

test "overlapping offers are reported together, and no unit is counted twice" {
  earlier = offer("Double points", "Beans", between("2026-03-16", "2026-03-20"))
  later = offer("Coupon", "Beans", between("2026-03-18", "2026-03-22"))
  tab = open_corner_shop(offer_headings + earlier + later)
  expect tab.texts(css(".result h2")) == ["Double points + Coupon"]
  expect figures(tab) == "+420 −140 −84 +196"
}

test "a fortnight's offer that's entered as two weeks is one promotion, in a saved study too" {
  shop = beans_shop()
    .with_product("Pods", 50)
    .with_sales("Beans", 160, week_after)
    .with_sales("Beans", 80, between("2026-03-30", "2026-04-05"))
  tab = open_with(shop.sales(), offer_a + offer("B", "Beans", week_after))
  expect rows(tab) == ["A + B: +840 −140 0 +700 Real gain"]
  tab.reload()
  expect rows(tab) == ["A + B: +840 −140 0 +700 Real gain"]
  expect tab.is_visible("Beans · 16 – 29 Mar 2026")
  expect tab.is_visible("These 2 offers overlap or touch, so they're reported together.")
}

test "days that aren't counted are owned up to" {
  shop = corner_shop().with_shortage("Beans", just("2026-03-24"))
  coupon = offer("Coupon", "Pods", between("2026-03-15", "2026-03-16"), aftermath: 1)
  tab = open_with(shop.sales(), double_points + coupon)
  expect figures(tab) == "+420 −120 −64 +236"
  expect warnings(tab) == [
    "The gain is unconfirmed, since Pods had its own offer or aftermath during this offer.",
    "Not counted: 1 day when Beans was out of stock.",
    "The neighbors are only counted on the days that Beans is.",
    "Not counted: 2 days when Pods had its own offer or aftermath.",
    "Another offer on this shelf reaches into these days, so their effects are mixed.",
  ]
}

test "a gain that a neighbor's shortage could explain is too close to call, and says why" {
  tab = open_with(corner_shop().with_shortage("Pods", offer_week).sales(), double_points)
  expect tab.texts(css(".headline > *"))[..2] == ["+266", "Too close to call"]
  expect warnings(tab) == [
    "Not counted: 7 days when Pods was out of stock.",
    "Shoppers who found a neighbor out of stock may have added up to 350 units to the net.",
  ]
}

test "short records come with warnings" {
  tab = open_tab("/")
  paste(tab, "date,Tea\n2026-01-01,4\n2026-01-08,9", "product,start,end\nTea,2026-01-08,2026-01-08")
  expect figures(tab) == "+5 0 0 +5"
  expect tab.texts(css(".headline > *"))
    == ["+5", "Too close to call", "units net, from too few days to say how closely"]
  expect warnings(tab) == [
    one_sided_warning("Tea"),
    "The end of the records cuts the aftermath short, so some of the dip may be missed.",
    "In places, the expected line rests on fewer than four ordinary days.",
  ]
}

test "an offer with no ordinary days near it gets no figures" {
  tab = open_corner_shop("product,start,end\nBeans,2026-01-01,2026-06-01")
  expect tab.has_text(css(".result"), "can't be measured") and figures(tab) == ""
}

test "a shelf without offers says so" {
  tab = open_corner_shop()
  tab.click("Laundry")
  expect tab.is_visible("No offers on this shelf")
}

test "a net loss is drawn to the left of zero" {
  tab = open_with(corner_shop().with_sales("Beans", 32, week_after).sales(), double_points)
  expect figures(tab) == "+420 −476 −84 −140" and tab.has_text(css(".summary"), "none of the bump")
  lane = tab.bounding_boxes(css(".steps .lane"))[0]
  bars = tab.bounding_boxes(css(".steps .bar"))
  expect bars.map(bar => ((bar.x - lane.x) * 560.0 / lane.width).round()) == [140.0, 84.0, 0.0, 0.0]
}

test "sales above the line aren't called borrowed or taken" {
  shop = corner_shop().with_sales("Beans", 110, week_after).with_sales("Pods", 55, offer_week)
  tab = open_with(shop.sales(), double_points)
  expect tab.texts(css(".figure"))[1..]
    == ["Carried on afterward +70", "Gained by neighbors +21", "Net gain +511"]
  expect tab.has_text(css(".summary"), "all of the bump")
}

test "a long list of products says how many more there are, and shows them when asked" {
  // The offer is on 30 of the shelf's 41 products.
  names = List.filled_by(41, i => "Coffee number {i + 1}")
  tab = open_tab("/")
  paste(
    tab,
    "date,{names.join(",")}\n2026-01-01{",4".repeat(41)}\n2026-01-08{",9".repeat(41)}",
    "product,start,end" + names[..30].map(name => "\n{name},2026-01-08,2026-01-08").join(""),
  )
  parts = names.map(name => "{name} +5")
  bumps = css(".bump .products small")
  expect tab.texts(bumps) == parts[..10]
  expect tab.texts(css(".steps button")) == ["Show 20 more", "Show 20 more", "Show 1 more"]
  tab.click(css(".bump .products button"))
  tab.click("Show 1 more")
  expect tab.texts(bumps) == parts[..30] and tab.texts(css(".neighbors small")) == parts[30..]

  // None of them is scrolled out of sight.
  list = tab.bounding_box(css(".bump .products"))
  expect tab.bounding_boxes(bumps).all(it => it.y < list.y + list.height)
  tab.click(css(".bump .products button"))
  expect tab.texts(bumps) == parts[..10]
}
