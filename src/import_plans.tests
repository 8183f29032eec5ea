import ./details { Home }

fn empty_plan() -> Plan {
  Plan(Known { people: Directory(), companies: Map(), facts: Set() })
}

fn Plan.outcomes(edit self, file: Str) -> List<Outcome> {
  sheets.badges(file, [], Home { country: 1 }).map(badge => @place(badge).outcome)
}

test "each row sees what earlier ones did" {
  var plan = empty_plan()
  file = """
    name,email,phone,note,opted_out
    ,a@x.org,,,
    Ann,a@x.org,4155550100,,
    Ann,,4155550100,,no
    Ann,,4155550100,Call,
    Ann,,4155550100,Call,yes
    ,a@x.org,,Call,yes
    Bob,a@x.org,,,
    ,a@x.org,,,
    Ann,,,,
    """
  expect plan.outcomes(file).map(outcome => outcome.name).join(" ")
    == "added updated unchanged updated updated unchanged added ambiguous too_little"
  expect plan.new_people == 2 and plan.new_facts.size == 7
}

test "a company is added once, as it's first spelled, and never for a skipped row" {
  var plan = empty_plan()
  file = "email,company\n,Acme\na@x.org,Café\na@x.org,CAFE\u{301}\na@x.org,Sø\na@x.org,So"
  expect plan.outcomes(file) == [:too_little, :added, :unchanged, :updated, :updated]
  expect plan.new_companies == ["Café", "Sø", "So"]
}

test "a yes on a row that would be skipped refuses the file" {
  var plan = empty_plan()
  file =
    "name,email,opted_out\nAnn,a@x.org,\nBob,a@x.org,\n{each(",a@x.org", "Ann,n/a", "Ann,")},yes"
  expect plan.outcomes(file) fails error.Error { status: 400, .. }
}

type Pick = Int where 0 <= it < 5

fn line(picks: [Pick; 4]) -> Text {
  [
    ["", "Ann Wu", "WU ann", "Bob", "Dr."][picks[0]],
    ["", "a@x.org", "A+b@x.org", "b@x.org", "n/a"][picks[1]],
    ["", "", "4155550100", "415 555 0100", "4155550111"][picks[2]],
    ["", "", "Acme", "ACMÉ", "Globex"][picks[3]],
  ].join(",")
}

test "a file that's placed again adds nothing more" (rows: List<[Pick; 4]>) {
  var plan = empty_plan()
  file = "name,email,phone,company\n{rows.map(line).join("\n")}"
  _ = plan.outcomes(file)
  counts = (plan.new_people, plan.new_companies.size, plan.new_facts.size)
  expect plan.outcomes(file).all(outcome => outcome is not :added | :updated)
  expect (plan.new_people, plan.new_companies.size, plan.new_facts.size) == counts
}
