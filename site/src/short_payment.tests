// A client disputes an entry and pays for the others, and a partner cuts it afterwards.
import ./rules/flow { Flow }
import ./rules/helpers { day }
import ./sheet/reading { read_books }

// B1 has $100 of Ann's work, $600 of Bo's and $300 of Cy's, and then these rows.
fn sheet(rows: [Text], fee: Str = "") -> Text {
  """
    record,date,bill,entry,amount,approver,client,matter,partner,person,seniority,task,hours,standard_rate
    time,2026-01-05,B1,T1,,,Acme,Lease,Pat,Ann,Associate,Advice,1,100
    time,2026-01-05,B1,T2,,,Acme,Lease,Pat,Bo,Associate,Advice,6,100
    time,2026-01-05,B1,T3,,,Acme,Lease,Pat,Cy,Associate,Advice,3,100
    bill,2026-01-31,B1,,{fee},,,,,,,,,
    {rows.join("\n")}
    """
}

fn pay(dollars: Str) -> Text { "payment,2026-02-20,B1,,{dollars},,,,,,,,," }

fn cut(entry: Str, dollars: Str) -> Text {
  "entry cut,2026-03-10,B1,{entry},{dollars},Quinn,,,,,,,,"
}

fn flows(rows: [Text], fee: Str = "", as_of: Str = "2026-03-31") -> List<Flow> {
  read_books(sheet(rows, fee)).trails(day(as_of)).map(trail => trail.flow)
}

test "a disputed entry can be cut once the client has paid for the rest" {
  after = flows([pay("900"), cut("T1", "100")])
  expect after.map(it => (it.cash, it.owed)) == [(0, 0), (600_00, 0), (300_00, 0)]
  expect after.map(it => (it.lost.aimed_cut, it.lost.total())) == [(100_00, 100_00), (0, 0), (0, 0)]
}
