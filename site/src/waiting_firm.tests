// Books with work that's waiting to be billed. Every standard rate is $100, and on 2026-06-30:
//
//   entry  matter                 days  unbilled  owed
//   T1     Acme's Lease, by Pat     91       100
//   T2     Acme's Lease, by Pat     90       200
//   T3     Acme's Lease, by Pat     31       300
//   T4     Acme's Lease, by Pat     30       400
//   T5     Bolt's Lease, by Quinn   60       500
//   T6     on B1                    61             300
//   T7     on B1                    61             100
pub const waiting_firm = """
  record,date,bill,entry,client,matter,partner,person,seniority,task,hours,standard_rate,agreed_rate,amount,approver
  time,2026-03-31,,T1,Acme,Lease,Pat,Ann,Associate,Research,1,100,90,,
  time,2026-04-01,,T2,Acme,Lease,Pat,Bo,Associate,Advice,2,100,90,,
  time,2026-05-30,,T3,Acme,Lease,Pat,Ann,Associate,Research,3,100,90,,
  time,2026-05-31,,T4,Acme,Lease,Pat,Bo,Associate,Advice,4,100,90,,
  time,2026-05-01,,T5,Bolt,Lease,Quinn,Bo,Associate,Advice,5,100,100,,
  time,2026-03-02,B1,T6,Acme,Lease,Pat,Ann,Associate,Research,6,100,100,,
  time,2026-03-02,B1,T7,Acme,Lease,Pat,Bo,Associate,Advice,2,100,100,,
  bill,2026-04-30,B1,,,,,,,,,,,,
  payment,2026-06-15,B1,,,,,,,,,,,400,
  """
