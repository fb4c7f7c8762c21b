// Follows the example in README.md, and holds the page to what it says there.
import test_tabs { css }
import ./impact { Verdict }
import ./test_page { open_with, warnings }

const readme: Str = embed "../../README.md"

test "the README's example gives the figures and the verdict that it shows" with test_tabs {
  blocks = readme.split_text("```csv\n").map(it => Text(it.cut_text("```").0))
  [_, sales, offers] = blocks else panic("the README has one block of sales, and one of offers")
  tab = open_with(sales, offers)
  expect tab.texts(css(".headline > *")) == ["+70", "Real gain", "units net, give or take about 10"]
  expect readme.contains("The verdict is **Real gain**") and readme.contains("take of about 10.")
  expect warnings(tab).is_empty()

  (labels, units) = (tab.texts(css(".figure span")), tab.texts(css(".figure b")))
  expect units == ["+100", "−20", "−10", "+70"]
  for i, label in labels { expect readme.contains("| {label} | {units[i]} |") }
}

test "the README says what each verdict means" {
  for verdict in Verdict.all { expect readme.contains("\n| {verdict.label} | ") }
}
