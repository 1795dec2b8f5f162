// Books with clients who have gone quiet. Every rate is $100, and on 2026-06-30:
//
//   bill  matter                  days  work                owed
//   B1    Acme's Lease, by Pat     122  Ann 600, Bo 200      400
//   B2    Acme's Claim, by Quinn    91  Bo 500               500
//   B3    Acme's Lease, by Pat      90  Ann 300              300
//   B4    Bolt's Sale, by Quinn    122  Bo 700               700
//   none  Acme's Lease, by Pat      20  Ann 100, unbilled
pub const quiet_firm = """
  record,date,bill,entry,client,matter,partner,person,seniority,task,hours,standard_rate,amount,approver
  time,2026-02-02,B1,T1,Acme,Lease,Pat,Ann,Associate,Research,6,100,,
  time,2026-02-03,B1,T2,Acme,Lease,Pat,Bo,Associate,Advice,2,100,,
  time,2026-03-02,B2,T3,Acme,Claim,Quinn,Bo,Associate,Advice,5,100,,
  time,2026-03-03,B3,T4,Acme,Lease,Pat,Ann,Associate,Research,3,100,,
  time,2026-02-04,B4,T5,Bolt,Sale,Quinn,Bo,Associate,Advice,7,100,,
  time,2026-06-10,,T6,Acme,Lease,Pat,Ann,Associate,Advice,1,100,,
  bill,2026-02-28,B1,,,,,,,,,,,
  bill,2026-03-31,B2,,,,,,,,,,,
  bill,2026-04-01,B3,,,,,,,,,,,
  bill,2026-02-28,B4,,,,,,,,,,,
  payment,2026-06-15,B1,,,,,,,,,,400,
  """

// The same books, with $200 of Acme's work that's 91 days old, and has never been billed.
pub const with_old_work =
  "{quiet_firm}\ntime,2026-03-31,,T7,Acme,Lease,Pat,Bo,Associate,Advice,2,100,,"
