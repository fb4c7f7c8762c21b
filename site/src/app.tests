import test_tabs { css, open_tab }

with test_tabs

test "the page opens on the sample's coffee, and each shelf has a pane for each product" {
  tab = open_tab("/")
  expect tab.is_visible("Sample years · 1 Jan 2024 – 31 Dec 2026")
  expect tab.texts(css(".pane h3")) == ["House Roast", "Milano Espresso", "Morning Instant"]
  tab.click("Laundry")
  expect tab.texts(css(".pane h3")) == ["Brightwash Pods", "Meadow Liquid", "Value Powder"]
}
