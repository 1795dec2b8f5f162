// README.md's example is read from there, so that it can't drift from what the page shows.
import test_tabs { css, open_tab }
import ./pages { choose_file, losses, table_rows }

const readme: Str = embed "../../README.md"

fn example() -> Text {
  rest = readme.cut_text("```csv\n").1 else panic("there's an example")
  rest.cut_text("```").0
}

test "the example opens as it's printed, and gives the figures beside it" with test_tabs {
  tab = open_tab("/")
  choose_file(tab, example())
  expect tab.is_visible("mine.csv") and tab.count(css(".alert")) == 0
  expect tab.texts(css(".day")) == ["As of Mar 31, 2026"]
  expect readme.contains("\n| {tab.texts(css(".reconciliation .sum")).join(" | ")} |\n")
  expect tab.texts(css("#ages h3")) == ["Unbilled work $400.00", "Unpaid bills $650.00"]
  expect losses(tab) == ["Ann", "$350", "Bo", "$200"]
  tab.click("Show losses under who approved them")
  expect table_rows(tab, "people") == [
    "P Pat | $300 | – | – | – | – | $300 | 54.5%",
    "Q Quinn | – | – | $250 | – | – | $250 | 45.5%",
  ]
}
