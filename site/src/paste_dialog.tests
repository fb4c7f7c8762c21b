import test_tabs { css, open_tab, wait }
import ./test_page { figures, open_corner_shop, paste, paste_elsewhere }
import ./test_shop { corner_shop, double_points }

with test_tabs

const shop_title = "Your sales · 5 Jan – 24 May 2026"
const sample_title = "Sample years · 1 Jan 2024 – 31 Dec 2026"

test "a paste replaces the sample, can be undone and redone, and outlasts a reload" {
  tab = open_corner_shop()
  expect tab.is_visible("Loaded 4 products and 1 offer.")
  expect tab.texts(css(".pane h3")) == ["Beans", "Pods", "Decaf"]
  tab.click("Undo")
  expect tab.is_visible(sample_title)
  tab.click("Redo")
  tab.reload()
  expect tab.is_visible(shop_title)
}

test "a paste with a mistake changes nothing, and is still there to mend" {
  tab = open_tab("/")
  paste(tab, corner_shop().sales(), double_points.replace("Beans", "Tea"))
  expect tab.is_visible("Line 2: the sales have no product called “Tea”.")
  tab.press("escape")
  expect tab.is_visible(sample_title) and tab.is_disabled("Undo")
  tab.click("Paste data")
  tab.type("Offer dates", double_points)
  tab.click("Measure the offers")
  expect tab.is_visible(shop_title)
}

// The corner shop's sales, with Beans marked "no" under this heading on a Monday when it sold none.
fn with_shortage(heading: Str) -> Text {
  corner_shop()
    .sales()
    .replace("shelf", "shelf,{heading}")
    .replace("03-09,Beans,100,Coffee", "03-09,Beans,0,Coffee,no")
}

test "a day that's marked out of stock doesn't move the figures" {
  tab = open_tab("/")
  paste(tab, with_shortage("In Stock?"), double_points)
  expect figures(tab) == "+420 −140 −84 +196" and not tab.screen().contains("Not read")
}

test "a neighbor whose shelf is typed without a capital still counts" {
  tab = open_tab("/")
  sales = corner_shop().sales().replace("50,Coffee", "50,coffee").replace("40,Coffee", "40,coffee")
  paste(tab, sales, double_points)
  expect figures(tab) == "+420 −140 −84 +196"
}

test "the columns that weren't read are named, and the warning stays" {
  tab = open_tab("/")
  paste(tab, with_shortage("Lager"), double_points.replace("aftermath", "Slump"))
  wait(1m)
  expect tab.is_visible("Not read from the sales: “Lager”.")
  expect tab.is_visible("Not read from the offers: “Slump”.")
}

test "a column of 0s and 1s that's read as a product is pointed out" {
  tab = open_tab("/")
  paste(tab, "date,Beans,Lager\n2026-01-01,100,1\n2026-01-02,0,0", "")
  wait(1m)
  expect tab.has_text(css("body"), "Only 0s and 1s, but read as sales: “Lager”.")
}

test "a dropped file fills its field, unless it isn't text" {
  tab = open_tab("/")
  tab.add_file("sales.csv", "text/csv", "date,Tea\n2026-01-01,4")
  tab.add_file("sales.xlsx", "application/zip", [0xff, 0xfe, 0x80])
  tab.click("Paste data")
  tab.drop_files("Daily sales", ["sales.xlsx"])
  expect tab.has_text(css("dialog .alert"), "isn't UTF-8 text")
  tab.drop_files("Daily sales", ["sales.csv"])
  tab.click("Measure the offers")
  expect tab.texts(css(".pane h3")) == ["Tea"]
}

test "the sample only replaces her data once she has agreed" {
  tab = open_corner_shop()
  tab.click("Sample years")
  tab.click("Cancel")
  expect tab.is_visible(shop_title)
  tab.click("Sample years")
  tab.click("Open the sample")
  expect tab.is_visible(sample_title)
}

test "pasting the sales again doesn't erase her offers without asking" {
  tab = open_corner_shop()
  tab.reload()
  paste(tab, corner_shop().sales(), "")
  tab.reload()
  expect figures(tab) == "+420 −140 −84 +196"
}

test "a paste that she declines is still there to accept" {
  tab = open_corner_shop()
  tab.reload()
  paste(tab, "date,Tea\n2026-01-01,4", "")
  tab.press("escape")
  tab.click("Measure the offers")
  tab.click("Replace")
  expect tab.texts(css(".pane h3")) == ["Tea"] and tab.count(css("dialog")) == 0
}

type Work = pasted | stretched | added

test "whatever she has made, nothing replaces it unless she agrees" {
  set_time_limit(120s)
  tab = open_tab("/")
  match each(Work.pasted, Work.stretched, Work.added) {
    :pasted => paste(tab, corner_shop().sales(), double_points)
    :stretched => tab.press_in(css(".handle"), "left")
    :added => {
      tab.click("Add an offer")
      tab.type("First day", "2026-01-05")
      tab.type("Last day", "2026-01-06")
      tab.click("Save")
    }
  }

  hers = tab.stored(:local, "study")
  tab.reload()
  if each(true, false) {
    tab.click("Sample years")
  } else {
    paste(tab, "date,Tea\n2026-01-01,4", "")
  }

  tab.press("escape")
  expect hers is not none and tab.stored(:local, "study") == hers
}

test "a saved study that can't be read is owned up to" {
  tab = open_corner_shop()
  expect not tab.has_text(css("body"), "couldn't be read")
  tab.store(:local, "study", (tab.stored(:local, "study") else "").replace("Pods", "Beans"))
  tab.reload()
  expect tab.is_visible(sample_title) and tab.has_text(css("body"), "couldn't be read")
}

test "sales that are too large to save can still be studied" {
  tab = open_tab("/")
  tab.set_storage_full(true)
  paste(tab, corner_shop().sales(), double_points)
  expect tab.has_text(css("body"), "couldn't be saved")
  expect tab.is_visible(shop_title)
}

test "a change in another tab shows here, and can't be erased by Undo" {
  tab = open_corner_shop()
  paste_elsewhere("date,Tea\n2026-01-01,4", "")
  expect tab.texts(css(".pane h3")) == ["Tea"] and tab.is_disabled("Undo")
}
