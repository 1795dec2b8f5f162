import test_tabs { css }
import ../pages { chart, chips, choose_bar, choose_step, open_small_firm, reconciliation }

with test_tabs

test "the charts start with all losses, as a share of billed work only" {
  tab = open_small_firm()
  expect chart(tab, "client") == ["Acme $1.6k 44.6%", "Bolt $400 25.0%", "Cove $0 –"]
  expect chart(tab, "partner") == ["Pat $1.6k 52.0%", "Quinn $400 19.0%"]
  expect chart(tab, "task") == ["Advice $920 36.8%", "Research $740 52.9%", "Drafting $300 25.0%"]
  expect chart(tab, "seniority")
    == ["Partner $920 36.8%", "Trainee $740 52.9%", "Associate $300 25.0%"]
  tab.click("Percent")
  expect chart(tab, "task")[0] == "Research $740 52.9%"
}

test "a step of the waterfall filters the charts, until it's chosen again" {
  tab = open_small_firm()
  choose_step(tab, :general_cut)
  expect tab.texts(css("#charts h2")) == ["General cuts"]
  expect chart(tab, "task") == ["Advice $180 7.2%", "Research $60.00 4.3%", "Drafting $0 0.0%"]
  choose_step(tab, :unbilled)
  expect chart(tab, "task")[0] == "Research $600 30.0%"
  choose_step(tab, :unbilled)
  expect tab.texts(css("#charts h2")) == ["All losses"]
}

test "bars filter everything but their own chart" {
  tab = open_small_firm()
  choose_bar(tab, "task", "Research")
  expect reconciliation(tab) == "$2,000.00 $0.00 $740.00 $825.00 $435.00"
  expect tab.is_visible("3 time entries")
  expect chart(tab, "task").size == 3
  expect tab.attribute(css(".by-client .group:first-child"), "data-tip")
    == "$640.00, on $1,000.00 of billed work"
  expect chart(tab, "client") == ["Acme $640 64.0%", "Bolt $100 25.0%", "Cove $0 –"]
  choose_bar(tab, "client", "Bolt")
  choose_bar(tab, "client", "Cove")
  expect chips(tab) == ["Task: Research", "Client: Bolt", "Client: Cove"]
  expect reconciliation(tab) == "$1,000.00 $0.00 $100.00 $825.00 $75.00"
  tab.click("Remove Client: Bolt")
  expect reconciliation(tab) == "$600.00 $0.00 $0.00 $600.00 $0.00"
  tab.click("Clear all")
  expect reconciliation(tab).starts_with("$5,700.00") and chips(tab).is_empty()
}

test "filters that leave no work say so" {
  tab = open_small_firm()
  choose_bar(tab, "client", "Acme")
  choose_bar(tab, "client", "Cove")
  choose_bar(tab, "task", "Advice")
  choose_bar(tab, "client", "Acme")
  expect tab.is_visible("No recorded work matches these filters. Remove one to see more.")
  expect reconciliation(tab) == "$0.00 $0.00 $0.00 $0.00 $0.00"
  expect chart(tab, "task").has("Advice $0 –")
}

test "a bar's parts are drawn to the chosen scale" {
  tab = open_small_firm()
  track = tab.bounding_box(css(".by-partner .group:first-child .track")).width
  overrun = css(".by-partner .group:last-child .step-overrun")
  expect (tab.bounding_box(overrun).width - track * 400.0 / 1560.0).abs() < 1.0
  tab.click("Percent")
  at_rate = track * (400.0 / 2100.0) / (1560.0 / 3000.0)
  expect test_tabs.becomes_true(2s, () => (tab.bounding_box(overrun).width - at_rate).abs() < 1.0)
}
