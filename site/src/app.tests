import test_tabs { css, open_tab }
import ./test_page { open_corner_shop, paste }
import ./test_shop { corner_shop, double_points }

with test_tabs

test "the page opens on the sample's coffee, and each shelf has a pane for each product" {
  tab = open_tab("/")
  expect tab.is_visible("Sample years · 1 Jan 2024 – 31 Dec 2026")
  expect tab.texts(css(".pane h3")) == ["House Roast", "Milano Espresso", "Morning Instant"]
  expect tab.is_visible("House Roast, Milano Espresso · 14 – 23 Sep 2026")
  tab.click("Laundry")
  expect tab.texts(css(".pane h3")) == ["Brightwash Pods", "Meadow Liquid", "Value Powder"]
}

test "a long shelf shows six panes, with the promoted product first, until asked for all" {
  tab = open_tab("/")
  paste(
    tab,
    "date,A,B,C,D,E,F,G,H\n2026-01-01,1,1,1,1,1,1,1,1",
    "product,start,end\nH,2026-01-01,2026-01-01",
  )
  expect tab.texts(css(".pane h3")).join("") == "HABCDE"
  tab.click("Show all 8 products")
  expect tab.texts(css(".pane h3")).join("") == "HABCDEFG"
}

test "the page fits a phone, where the figures are repeated above the bracket" {
  tab = open_tab("/")
  tab.resize(360, 740)
  expect not tab.overflows_horizontally(css("html"))
  paste(tab, corner_shop().sales(), double_points)
  expect tab.texts(css(".running-sum b")) == ["+420", "−140", "−84", "+196"]
}

test "a save whose product has no days doesn't break the page" {
  tab = open_tab("/")
  product = `{"name":"Tea","shelf":"Tea","first":0,"readings":[]}`
  tab.store(:local, "study", `{"title":"Shop","offers":[],"products":[` + product + `]}`)
  tab.reload()
  expect tab.has_text(css("body"), "Your saved study couldn't be read")
}

test "no run of clicks and keys breaks the page" {
  set_time_limit(120s)
  open_corner_shop().run_random_steps(150)
}
