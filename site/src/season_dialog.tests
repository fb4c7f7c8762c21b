import test_tabs { css, open_tab }
import ./test_page { open_corner_shop, paste, season_button, set_season }

with test_tabs

const christmas = "Holidays: 22 Dec – 28 Dec"

test "the form opens on the season as it is, and one undo reverses a change" {
  tab = open_corner_shop()
  set_season(tab)
  set_season(tab, "29 February", "3 March")
  expect tab.texts(season_button) == ["Holidays: 29 Feb – 3 Mar"]
  tab.click(season_button)
  expect ["First day", "First month", "Last day", "Last month"].map(it => tab.value(it))
    == ["29", "2", "3", "3"]
  tab.click("Cancel")
  tab.click("Undo")
  expect tab.texts(season_button) == [christmas]
}

test "a date that no year has isn't saved, and the form says why" {
  tab = open_corner_shop()
  (first, reason) = each(
    ("30 February", "No year has 30 February. Its days run from 1 to 29."),
    ("0 May", "No year has 0 May. Its days run from 1 to 31."),
    (" May", "Give a first and a last day."),
  )
  set_season(tab, first)
  expect tab.texts(css("dialog .alert")) == [reason] and tab.texts(season_button) == ["Holidays"]
}

test "a paste keeps the season, and doesn't ask if the rest is just the sample" {
  tab = open_tab("/")
  set_season(tab)
  paste(tab, "date,Tea\n2026-01-01,4", "")
  expect tab.texts(css(".pane h3")) == ["Tea"] and tab.texts(season_button) == [christmas]
}

test "a paste keeps a season that another tab set while it was asking" {
  tab = open_corner_shop()
  tab.reload()
  paste(tab, "date,Tea\n2026-01-01,4", "")
  set_season(open_tab("/"))
  tab.click("Replace")
  expect tab.texts(css(".pane h3")) == ["Tea"] and tab.texts(season_button) == [christmas]
}

test "the sample has no season, so opening it asks first" {
  tab = open_tab("/")
  expect tab.texts(season_button) == ["Holidays"]
  set_season(tab)
  tab.click("Sample years")
  expect tab.has_text(css("dialog"), "So will your holiday season.")
  tab.click("Open the sample")
  expect tab.texts(season_button) == ["Holidays"]
}
