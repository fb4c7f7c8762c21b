import test_tabs { BrowserTab, css, role }
import ./test_page { figures, open_corner_shop, paste_elsewhere, sweep }
import ./test_shop { between, corner_shop, double_points, offer, offer_headings }

with test_tabs

const change_button = "Change Double points, 16 – 22 Mar 2026"

fn picked(tab: BrowserTab) -> List<Text> { tab.texts(css(".chip")).map(it => it.replace(" ×", "")) }

fn pick(tab: BrowserTab, product: Str) {
  tab.type("Products", product.lower_ascii())
  tab.click(role(:option, product))
}

test "an offer is only added once its form makes sense" {
  tab = open_corner_shop("")
  tab.click("Add an offer")
  tab.click("Save")
  expect tab.is_visible("Give a first and a last day, between 1900 and 2199.")
  tab.type("First day", "2026-03-16")
  tab.type("Last day", "2026-03-15")
  tab.click("Save")
  expect tab.is_visible("The offer ends before it starts.")
  tab.type("Last day", "2026-03-22")
  tab.click("Save")
  expect figures(tab) == "+420 −140 −84 +196" and tab.count(css("dialog")) == 0
}

test "an offer that's added over another is reported with it, until it's removed" {
  tab = open_corner_shop()
  tab.click("Add an offer")
  tab.type("Name", "Coupon")
  tab.type("First day", "2026-03-14")
  tab.type("Last day", "2026-03-16")
  tab.click("Save")
  expect tab.texts(css(".result h2")) == ["Coupon + Double points"]
  expect tab.texts(css(".ranking .row-link")) == ["Coupon + Double points"]
  expect figures(tab) == "+420 −140 −84 +196"
  tab.click("Change Coupon, 14 – 16 Mar 2026")
  tab.click("Remove")
  expect tab.texts(css(".ranking .row-link")) == ["Double points"]
}

test "a sweep over days that have no offer starts one, and Cancel drops it" {
  tab = open_corner_shop()
  sweep(tab, "Pods", -14.0, -8.0)
  expect picked(tab) == ["Pods"]
  expect tab.value("First day") == "2026-03-02" and tab.value("Last day") == "2026-03-08"
  tab.click("Cancel")
  expect tab.count(css(".markers button")) == 1
}

test "an offer that's moved to another shelf is followed there" {
  tab = open_corner_shop()
  tab.click(change_button)
  tab.type(css("dialog select"), "Laundry")
  expect picked(tab).is_empty()
  pick(tab, "Soap")
  tab.click("Save")
  expect tab.texts(css(".pane h3")) == ["Soap"] and figures(tab) == "0 0 0 0"
  tab.click("Coffee")
  expect tab.is_visible("No offers on this shelf")
}

test "a change that's abandoned is forgotten" {
  tab = open_corner_shop()
  tab.click(change_button)
  tab.type("Days of aftermath", "0")
  tab.press("escape")
  tab.click(change_button)
  expect tab.value("Days of aftermath") == "7"
}

test "Undo brings back a removed offer, and shows it" {
  tab = open_corner_shop()
  tab.click(change_button)
  tab.click("Remove")
  expect tab.is_visible("No offers on this shelf")
  tab.click("Laundry")
  tab.click("Undo")
  expect figures(tab) == "+420 −140 −84 +196"
}

test "the form closes if another tab replaces the study" {
  tab = open_corner_shop()
  tab.click(change_button)
  paste_elsewhere(corner_shop().sales(), double_points.replace("Beans", "Pods"))
  expect tab.count(css("dialog")) == 0
}

test "an offer can be put on some of a shelf's products, or on all at once" {
  tab = open_corner_shop()
  tab.click(change_button)
  tab.click("Products")
  expect tab.texts(css("[role=option]")) == ["Pods", "Decaf"]
  pick(tab, "Decaf")
  tab.click("Save")
  expect tab.is_visible("Beans, Decaf · 16 – 22 Mar 2026") and figures(tab) == "+406 −140 −70 +196"
  tab.click(change_button)
  tab.click("Pick all")
  expect picked(tab) == ["Beans", "Pods", "Decaf"]
  tab.click("Save")
  expect figures(tab) == "+336 −140 0 +196"
}

test "an offer that's typed with another's name and dates joins it, and is shown" {
  later = offer("Later", "Decaf", between("2026-05-04", "2026-05-05"), aftermath: 1)
  tab = open_corner_shop(offer_headings + offer("Double points", "Pods") + later)
  tab.click("Add an offer")
  tab.type("Name", " double  POINTS")
  tab.type("First day", "2026-03-16")
  tab.type("Last day", "2026-03-22")
  tab.click("Save")
  expect tab.texts(css(".result hgroup > *")) == ["Double points", "Beans, Pods · 16 – 22 Mar 2026"]
  expect tab.attribute(css(".handle"), "aria-valuenow") == "14"
}
