// The made-up firm of Harlow & Finch. Its habits are uneven on purpose, so that there's something
// to find. Each chance and discount here is a percentage.
import ../rules/entries { Rate, Seniority }

// `cut_chance` is how often this person's entries are cut, and `trim_chance` is how often they trim
// a whole bill of their own.
pub table Person | full_name: Str | seniority: Seniority | rate: Rate | cut_chance: Int
    | trim_chance: Int {
  harlow | "Margaret Harlow" | :partner   | 950_00 | 0  | 10
  finch  | "Daniel Finch"    | :partner   | 880_00 | 1  | 85
  raman  | "Priya Raman"     | :partner   | 905_00 | 0  | 8
  ortega | "Tomás Ortega"    | :partner   | 845_00 | 1  | 25
  voss   | "Elena Voss"      | :senior    | 640_00 | 2  | 0
  bell   | "Marcus Bell"     | :senior    | 615_00 | 4  | 0
  khan   | "Aisha Khan"      | :associate | 465_00 | 4  | 0
  reed   | "Jonah Reed"      | :associate | 430_00 | 22 | 0
  lin    | "Mei Lin"         | :associate | 445_00 | 6  | 0
  platt  | "Oliver Platt"    | :trainee   | 265_00 | 26 | 0
  marsh  | "Sofia Marsh"     | :trainee   | 255_00 | 16 | 0
  odum   | "Grace Odum"      | :paralegal | 195_00 | 6  | 0
}

// `mix` is how much of each seniority's time the task takes, from partners down. `scrutiny`
// multiplies the chance of a cut, and `objection` is the reason that's given for one.
pub table Task | label: Str        | mix: [F64; 5]             | scrutiny: Int | objection: Str {
  research     | "Research"        | [0.0, 1.0, 3.0, 5.0, 1.0] | 3             | "Took longer than it should"
  drafting     | "Drafting"        | [2.0, 4.0, 4.0, 2.0, 0.0] | 1             | "Had to be redrafted"
  review       | "Document review" | [0.5, 1.0, 3.0, 3.0, 5.0] | 1             | "Duplicates another review"
  meetings     | "Meetings"        | [3.0, 2.0, 1.0, 1.0, 0.0] | 2             | "Too many people attended"
  negotiation  | "Negotiation"     | [3.0, 2.0, 0.5, 0.0, 0.0] | 0             | ""
  advice       | "Advice"          | [4.0, 2.0, 1.0, 0.0, 0.0] | 1             | "Outside the instructions"
  admin        | "File admin"      | [0.0, 0.2, 0.5, 1.0, 4.0] | 4             | "Clerical, so not chargeable"
}

pub table notes_for(task: Task) -> [Str; 3] {
  :research    => ["Research recent case law", "Write a research memo", "Check the regulator's guidance"]
  :drafting    => ["Prepare the first draft", "Revise after comments", "Draft the schedules"]
  :review      => ["Review disclosed documents", "Review the contracts", "Check for privilege"]
  :meetings    => ["Meet the client", "Team strategy meeting", "Conference with the expert"]
  :negotiation => ["Call with the other side", "Negotiate open points", "Prepare a counteroffer"]
  :advice      => ["Advise on the options", "Write a letter of advice", "Brief the board"]
  :admin       => ["Index the file", "Assemble the bundle", "Update the deadlines"]
}

// `dispute_chance` is how often the client leaves part of a bill unpaid for good.
pub table Client | label: Str            | discount: Int | days_to_pay: Int | dispute_chance: Int {
  alder          | "Alder Foods"         | 0             | 18               | 0
  brightwater    | "Brightwater Homes"   | 5             | 35               | 10
  calder         | "Calder Shipping"     | 4             | 60               | 80
  kestrel        | "Kestrel Biotech"     | 0             | 25               | 0
  lumen          | "Lumen Studios"       | 8             | 45               | 20
  meridian       | "Meridian Bank"       | 10            | 30               | 5
  northgate      | "Northgate Insurance" | 22            | 40               | 15
  vantage        | "Vantage Retail"      | 5             | 70               | 25
}

// `fee` is a fixed fee for each stage, as a rough percentage of the work that the stage will take.
// `pace` is the entries in a month, and `cycle` is the months from one bill to the next.
pub table Case | title: Str | client: Client | team: [Person; 4] | fee: Int? | pace: Int
    | cycle: Int {
  supply    | "Supply contracts"    | :alder       | [:harlow, :voss, :khan, :odum]  | none | 12 | 1
  takeover  | "Dairy takeover"      | :alder       | [:raman, :bell, :lin, :marsh]   | none | 10 | 1
  riverside | "Riverside scheme"    | :brightwater | [:ortega, :bell, :lin, :platt]  | 66   | 21 | 2
  planning  | "Planning appeal"     | :brightwater | [:ortega, :voss, :reed, :odum]  | none | 7  | 2
  cargo     | "Cargo arbitration"   | :calder      | [:harlow, :bell, :khan, :marsh] | none | 20 | 1
  licensing | "Patent licensing"    | :kestrel     | [:raman, :voss, :lin, :odum]    | 124  | 15 | 2
  rights    | "Rights dispute"      | :lumen       | [:ortega, :khan, :reed, :marsh] | none | 16 | 6
  lending   | "Lending advice"      | :meridian    | [:finch, :voss, :reed, :platt]  | none | 19 | 1
  inquiry   | "Regulator's inquiry" | :meridian    | [:finch, :bell, :khan, :odum]   | none | 11 | 1
  claims    | "Claims defense"      | :northgate   | [:raman, :bell, :reed, :platt]  | none | 18 | 1
  coverage  | "Coverage opinions"   | :northgate   | [:harlow, :voss, :lin, :marsh]  | none | 10 | 2
  leases    | "Store leases"        | :vantage     | [:finch, :khan, :lin, :odum]    | 97   | 8  | 3
  tribunal  | "Employment claims"   | :vantage     | [:finch, :voss, :reed, :platt]  | none | 9  | 1
}

pub fn Case.partner(self) -> Person { @team[0] }
