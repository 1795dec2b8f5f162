// A client disputes an entry and pays for the others, and a partner cuts it afterwards.
import test_tabs { BrowserTab, css }
import ./pages { open_sheet, reconciliation, table_rows, type_change }
import ./rules/flow { Flow }
import ./rules/helpers { day }
import ./sheet/reading { read_books }
import ./sheet/rows { Problem }

// B1 has $100 of Ann's work, $600 of Bo's and $300 of Cy's, and then these rows.
fn sheet(rows: [Text], fee: Str = "") -> Text {
  """
    record,date,bill,entry,amount,approver,client,matter,partner,person,seniority,task,hours,standard_rate
    time,2026-01-05,B1,T1,,,Acme,Lease,Pat,Ann,Associate,Advice,1,100
    time,2026-01-05,B1,T2,,,Acme,Lease,Pat,Bo,Associate,Advice,6,100
    time,2026-01-05,B1,T3,,,Acme,Lease,Pat,Cy,Associate,Advice,3,100
    bill,2026-01-31,B1,,{fee},,,,,,,,,
    {rows.join("\n")}
    """
}

fn pay(dollars: Str) -> Text { "payment,2026-02-20,B1,,{dollars},,,,,,,,," }

fn cut(entry: Str, dollars: Str) -> Text {
  "entry cut,2026-03-10,B1,{entry},{dollars},Quinn,,,,,,,,"
}

fn flows(rows: [Text], fee: Str = "", as_of: Str = "2026-03-31") -> List<Flow> {
  read_books(sheet(rows, fee)).trails(day(as_of)).map(trail => trail.flow)
}

test "a disputed entry can be cut once the client has paid for the rest" {
  after = flows([pay("900"), cut("T1", "100")])
  expect after.map(it => (it.cash, it.owed)) == [(0, 0), (600_00, 0), (300_00, 0)]
  expect after.map(it => (it.lost.aimed_cut, it.lost.total())) == [(100_00, 100_00), (0, 0), (0, 0)]
}

test "the cash moves on the cut's date, and earlier days read as they did" {
  as_of = each("2026-02-28", "2026-03-09")
  before = flows([pay("900"), cut("T1", "100")], as_of: as_of)
  expect before.map(it => (it.cash, it.lost.total())) == [(90_00, 0), (540_00, 0), (270_00, 0)]
  expect flows([pay("900"), cut("T1", "100")], as_of: "2026-03-10")[0].cash == 0
}

test "a cut takes what's owed on its entry before it frees any cash" {
  expect flows([pay("900"), cut("T1", "10")]).map(it => it.cash) == [90_00, 540_00, 270_00]
  expect flows([pay("900"), cut("T1", "40")]).map(it => (it.cash, it.owed))
    == [(60_00, 0), (560_00, 40_00), (280_00, 20_00)]
  expect flows([pay("900"), cut("T1", "40"), cut("T1", "60")])
    == flows([pay("900"), cut("T1", "100")])
}

test "a cut can't be more than is owed on the bill" {
  expect flows([pay("950"), cut("T1", "50.01")]) fails Problem {
    message: "Row 7: at most $50.00 can be cut from that entry.",
  }

  expect flows([pay("950"), cut("T1", "50")]).map(it => it.cash) == [50_00, 600_00, 300_00]
  expect flows([pay("1000"), cut("T1", "0.01")]) fails Problem {
    message: "Row 7: at most $0.00 can be cut from that entry.",
  }
}

test "a cut can't take what its entry has already lost" {
  trim: Text = "general cut,2026-02-01,B1,,200,Pat,,,,,,,,"
  expect flows([trim, pay("400"), cut("T1", "80.01")]) fails Problem {
    message: "Row 8: at most $80.00 can be cut from that entry.",
  }

  expect flows([trim, pay("400"), cut("T1", "80")]).map(it => it.cash) == [0, 266_66, 133_34]
}

test "cash that has moved can move again, but not back to an entry that's been struck out" {
  expect flows([pay("600"), cut("T1", "100")]).map(it => it.cash) == [0, 400_00, 200_00]
  after = flows([pay("600"), cut("T1", "100"), cut("T3", "300")])
  expect after.map(it => (it.cash, it.owed)) == [(0, 0), (600_00, 0), (0, 0)]
  expect after.map(it => it.lost.total()) == [100_00, 0, 300_00]
}

test "under a fixed fee, a cut can take an entry's whole share, and the gains stay" {
  after = flows([pay("1080"), cut("T1", "120")], fee: "1200")
  expect after.map(it => (it.gain, it.cash)) == [(20_00, 0), (120_00, 720_00), (60_00, 360_00)]
}

test "the page has the only loss under Ann, or under Quinn, and none in February" with test_tabs {
  tab = open_sheet(sheet([pay("900"), cut("T1", "100")]))
  expect reconciliation(tab) == "$1,000.00 $0.00 $100.00 $0.00 $900.00"
  expect table_rows(tab, "people") == [
    "A Ann | – | – | $100 | – | – | $100 | 100.0%",
    "B Bo | – | – | – | – | – | $0 | 0.0%",
    "C Cy | – | – | – | – | – | $0 | 0.0%",
  ]
  tab.click("Show losses under who approved them")
  expect table_rows(tab, "people") == ["Q Quinn | – | – | $100 | – | – | $100 | 100.0%"]
  tab.type("As of", "1")
  expect reconciliation(tab) == "$1,000.00 $0.00 $0.00 $100.00 $900.00"
}

fn try_cut(paid: Str, dollars: Str) -> BrowserTab {
  tab = open_sheet(sheet([pay(paid)]))
  tab.click("Open bill B1")
  type_change(tab, "Entry cut", dollars)
  tab
}

test "the form lists the most that can be cut from each entry, and refuses more" with test_tabs {
  tab = try_cut(paid: "600", dollars: "100.01")
  expect tab.texts(css("dialog option")).filter(text => text.starts_with("T"))
    == ["T1, Ann, $100.00", "T2, Bo, $400.00", "T3, Cy, $300.00"]
  expect tab.is_visible("That won't fit: at most $100.00 can be cut from that entry.")
  expect tab.is_disabled("Add to the bill")
}

test "a preview has the whole cut on its entry, and says what cash will move" with test_tabs {
  tab = try_cut(paid: "900", dollars: "100")
  expect tab.texts(css(".share")) == ["$100.00", "–", "–"]
  expect tab.is_visible("$90.00 of cash will move from T1 to the bill's other entries.")
  tab.type("Amount", "10")
  expect tab.texts(css(".share")) == ["$10.00", "–", "–"]
  expect not tab.has_text(css("dialog"), "will move")
}

test "the history says how much cash each cut moved, if it moved any" with test_tabs {
  tab = open_sheet(sheet([pay("900"), cut("T1", "5"), cut("T1", "35"), cut("T1", "60")]))
  tab.click("Open bill B1")
  expect tab.texts(css(".history li"))[1..5] == [
    "Payment −$900.00 Feb 20, 2026",
    "Cut to T1 −$5.00 Mar 10, 2026 · Quinn",
    "Cut to T1 −$35.00 Mar 10, 2026 · Quinn · $30.00 of cash moved to the other entries",
    "Cut to T1 −$60.00 Mar 10, 2026 · Quinn · $60.00 of cash moved to the other entries",
  ]
}

test "a cut that moves cash is kept after a reload, and undo puts the cash back" with test_tabs {
  cash = css("#lines tbody .step-cash")
  tab = try_cut(paid: "900", dollars: "100")
  tab.click("Add to the bill")
  tab.reload()
  tab.click("Open bill B1")
  expect tab.texts(cash) == ["–", "$600.00", "$300.00"]
  expect tab.texts(css(".history li"))[2]
    == "Cut to T1 −$100.00 Feb 28, 2026 · Pat · Added by you · $90.00 of cash moved to the other entries"
  tab.click("Undo your last change")
  expect tab.texts(cash) == ["$90.00", "$540.00", "$270.00"]
  expect not tab.has_text(css(".history"), "moved")
}
