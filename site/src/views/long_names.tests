// However long the names are, each amount in a table can be brought wholly into view.
import test_tabs { BoundingBox, BrowserTab, css }
import ../pages { choose_bar, open_sheet }
import ../quiet_firm { quiet_firm }

with test_tabs

const long_task = "Drafting and negotiating the share purchase agreement"

fn right_of(box: BoundingBox) -> F64 { box.x + box.width }

// Scrolls each column of amounts to the table's right edge, where it has to be clear of the first
// column, which may be pinned. Scrolling is by whole pixels, so an edge can be one out.
fn expect_amounts_in_reach(tab: BrowserTab, table: Str, screen_width: Int) {
  (row, frame) = ("{table} tbody tr:first-child", tab.bounding_box(css(table)))
  expect frame.x >= 0.0 and right_of(frame) <= F64(screen_width)
  amounts = css("{row} td.numeric")
  for i in 0..tab.bounding_boxes(amounts).size {
    beyond = right_of(tab.bounding_boxes(amounts)[i]) - right_of(frame)
    tab.scroll_by(css(table), beyond.ceil(), 0.0)
    (cell, first) = (tab.bounding_boxes(amounts)[i], tab.bounding_box(css("{row} td:first-child")))
    is_below = cell.y + 1.0 >= first.y + first.height
    expect cell.x + 1.0 >= frame.x and right_of(cell) - 1.0 <= right_of(frame)
    expect is_below or cell.x + 1.0 >= right_of(first)
  }

  expect not tab.overflows_horizontally(amounts)
}

test "a long task doesn't hide a bill's amounts, or the shares of a cut, on a phone" {
  (task, width) = (each(long_task, "W".repeat(60)), each(390, 320))
  tab = open_sheet(quiet_firm.replace("Research", task))
  tab.resize(width, 800)
  tab.click("Open bill B1")
  tab.type("Amount", "100")
  expect tab.texts(css(".share")) == ["$75.00", "$25.00"]
  expect_amounts_in_reach(tab, "#lines", width)
}

test "no name hides an amount in any table, on a narrow screen or a wide one" {
  set_time_limit(180s)  // Scrolling through seven tables takes about ten seconds.
  (long, width) = (each(long_task, "W".repeat(200)), each(320, 1000))

  // B1 has the widest amounts that a fee can have, and a cut that names an entry and a partner.
  var sheet = quiet_firm.replace("28,B1,,,,,,,,,,", "28,B1,,,,,,,,,,999999999.99")
    + "\nentry cut,2026-06-16,B1,T1,,,,,,,,,5,Pat"
  for name in ["B1", "T1", "T6", "Acme", "Lease", "Pat", "Ann", "Research", "Advice"] {
    sheet = sheet.replace(",{name}", ",{long}{name}")
  }

  tab = open_sheet(sheet)
  tab.resize(width, 800)
  choose_bar(tab, "client", "{long}Acme")
  for panel in ["#people", "#unbilled", "#unpaid", "#ledger"] {
    expect_amounts_in_reach(tab, "{panel} .data-table", width)
  }

  for (button, table) in [
    ("Open unpaid bill {long}B1", "#lines"),
    (css("#unbilled tbody button"), "#draft-lines .data-table"),
    ("Write off over 90 days", "#old-bills .data-table"),
  ] {
    tab.press_in(button, "enter")
    if table == "#lines" { tab.type("Amount", "900,000,000") }
    expect_amounts_in_reach(tab, table, width)
    expect not tab.overflows_horizontally(css("dialog, .history"))
    tab.press("escape")
  }

  // An approver's name heads a column of the ledger.
  tab.click("Show losses under who approved them")
  tab.press_in("Filter by {long}Pat", "enter")
  tab.click("Time entries")
  for panel in ["#people", "#ledger"] { expect_amounts_in_reach(tab, "{panel} .data-table", width) }
  expect not tab.overflows_horizontally(css("main"))
}
