// Books that are small enough to work out by hand. In dollars, at the end of April:
//
//   entry  standard  unbilled  discount  overrun  gain  entry cut  general cut  write-off  owed  cash
//   T1        1,000                 100                       300           60        180         360
//   T2        2,000                 200                                    180        540       1,080
//   T3        1,200                          300                                            675   225
//   T4          400                          100                                            225    75
//   T5          500                                150                                      650
//   T6          600       600
//   all       5,700       600       300      400   150        300          240        720 1,550 1,740
pub const small_firm = """
  record,date,bill,entry,client,matter,partner,person,seniority,task,hours,standard_rate,agreed_rate,amount,approver,note
  time,2026-01-05,B1,T1,Acme,Lease,Pat,Ann,Trainee,Research,5,200,180,,,Read the cases
  time,2026-01-06,B1,T2,Acme,Lease,Pat,Pat,Partner,Advice,4,500,450,,,Advise the board
  time,2026-01-20,B2,T3,Bolt,Merger,Quinn,Bo,Associate,Drafting,4,300,,,,Draft the deed
  time,2026-02-03,B2,T4,Bolt,Merger,Quinn,Ann,Trainee,Research,2,200,,,,Check the register
  time,2026-02-10,B3,T5,Acme,Patent,Quinn,Pat,Partner,Advice,1,500,,,,Review the claims
  time,2026-03-02,,T6,Cove,Appeal,Pat,Cy,Associate,Research,2,300,150,,,Find the grounds
  bill,2026-02-01,B1,,,,,,,,,,,,,
  bill,2026-03-01,B2,,,,,,,,,,,1200,,
  bill,2026-03-01,B3,,,,,,,,,,,650,,
  write-off,2026-04-10,B1,,,,,,,,,,,720,Quinn,Disputed
  entry cut,2026-02-01,B1,T1,,,,,,,,,,300,Pat,Too slow
  general cut,2026-02-01,B1,,,,,,,,,,,240,Quinn,Goodwill
  payment,2026-03-15,B1,,,,,,,,,,,1440,,
  payment,2026-03-20,B2,,,,,,,,,,,300,,
  """

// The same books, except that Rae, who leads no matter, agreed B1's rates, and Pat agreed the fee
// for Quinn's B2. B3 still names nobody.
pub const agreed_by_others = small_firm
  .replace("bill,2026-02-01,B1,,,,,,,,,,,,,", "bill,2026-02-01,B1,,,,,,,,,,,,Rae,")
  .replace(",1200,,", ",1200,Pat,")
