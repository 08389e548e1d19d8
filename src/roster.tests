import ./made_up_customers
import ./samples { exported }

test "a made-up customer is found by number" {
  roster = Roster.made_up(7, 3)
  expect ["1", "003", "4", "0", "x"].map(name => roster.find(Id { company: :birch, name }))
    == [some(0), some(2), none, none, none]
  expect roster.customer(:birch, 2) == made_up_customers.from_seed(7, :birch, 3)
}

test "a real customer is found by company and exact name, if they're billed" {
  roster = exported("""
    alder,7,2026-01-01,Basic,10
    alder,007,2026-01-01,Basic,10
    birch,8,2026-01-01,Solo,3
    birch,7,2027-01-01,Solo,3
    """)

  expect roster.count(:alder) == 2 and roster.count(:birch) == 1
  expect roster is :real(billed) and billed.rows_read == 4 and billed.rows_later == 1
  for text in ["alder-7", "alder-007", "birch-8", "alder-07", "alder-8", "birch-7"] {
    id = Id.read(text) else panic("an id")
    found = roster.find(id).map(index => roster.customer(id.company, index).id)
    expect found == if text is "alder-7" | "alder-007" | "birch-8" { some(id) } else { none }
  }
}
