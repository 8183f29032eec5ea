fn parse(file: Str, ignore: [Text] = []) -> List<Badge> {
  badges(file.bytes, ignore, Home { country: 1 })
}

fn refusal(file: [u8], ignore: [Text] = []) -> Text {
  _ = badges(file, ignore, Home { country: 1 }) catch e {
    return "{e.status} [{error.field_of(e)}] {e.reason}"
  }

  "accepted"
}

test "a file is read as a spreadsheet saves it, and its rows are numbered as one shows them" {
  (mark, end) = (each("", "\u{feff}"), each("\n", "\r\n"))
  lines = [
    `"NOTE", Last Name ,first_name`,
    "\"a, \"\"b\"\"\nc\",Wu,\u{a0}Ann ",
    "",
    " , ,",
    ",Ray,",
  ]
  found = parse("{mark}{lines.join(end)}{each("", end)}")
  expect found.map(badge => badge.row) == [2, 5]
  expect found[0].note == "a, \"b\"\nc" and found[0].name?.text == "Ann Wu"
  expect found[1].note is none and found[1].name?.text == "Ray" and found[1].dropped.is_empty()
}

test "cells that the book would refuse are dropped, and listed alphabetically" {
  bad = each("x".repeat(65_526), "a\u{0}")
  found = parse("title,phone,note,name,email,company\n{List.filled(6, bad).join(",")}")
  expect found == [Badge { row: 2, dropped: [:company, :email, :name, :note, :phone, :title] }]
  expect parse("email,phone\nn/a,ask me") == [Badge { row: 2, dropped: [:email, :phone] }]
  expect parse("phone\n415 555 0100\u{0}")[0].dropped == [:phone]
}

test "a cell may be just as long as the other routes allow" {
  for column in [Column.name, Column.title, Column.company] {
    found = parse("{column.name}\n {"é".repeat(300)} \n{"é".repeat(301)}")
    expect found[0].dropped.is_empty() and found[1].dropped == [column]
  }

  expect parse("note\n{"n".repeat(65_525)}")[0].dropped.is_empty()
  expect parse("first name,last name\n{"a".repeat(150)},{"b".repeat(150)}")[0].dropped == [:name]
}

test "opted_out takes six words in any case, and refuses any other" {
  found = parse("name,Opted Out\na,YES\na, True\na,1\na,No\na,FALSE\na,0\na,")
  expect found.map(badge => badge.opts_out) == [true, true, true, false, false, false, false]
  word = each("maybe", "y", "n/a", "01", "yes\u{0}")
  expect refusal("opted_out\nno\n{word}").starts_with("400 [] row 3:")
}

test "a broken file is refused, by its row" {
  for (file, row) in [
    ("", 1),
    ("\u{feff}", 1),
    (",\nname,email", 1),
    ("name,email\nAnn", 2),
    ("name\n\nAnn,Wu", 3),
    ("name\n\"A\nB\"\n\"Ann", 3),
    ("name\n\"Ann\"Wu", 2),
    ("name\rAnn", 1),
  ] {
    expect refusal(file).starts_with("400 [] row {row}")
  }

  expect refusal("name\nAnn\nJosé".bytes[..13]) == "400 [] row 3 isn't UTF-8"
}

test "a header is refused, by its column" {
  expect refusal("name,Opt Out").starts_with("400 [Opt Out]")
  expect refusal("name,") == "400 [] column 2 has no name"
  expect refusal("opted_out,Opted Out") == "400 [Opted Out] the column opted_out is repeated"
  expect refusal("last name,name") == "400 [] the column last_name can't be beside name"
  expect refusal("name,first_name") == "400 [] the column first_name can't be beside name"
  expect refusal("name", ["x", " Opted Out"]) == "400 [] the column opted_out can't be ignored"
}

test "an ignored column says nothing, however it's spelled and however often it comes" {
  found = parse("Badge ID,badge_id,,ÉTAGE\n1,2,3,4", ["BADGE_id", "", "étage", "absent"])
  expect found == [Badge { row: 2 }]
}

test "a file has up to 5,000 rows after its header, blank or not" {
  expect parse("title\n{"a\n".repeat(5_000)}").size == 5_000
  expect refusal("title\n{each("a\n", "\n").repeat(5_001)}").starts_with("413")
}

test "any bytes are read or refused" (rest: List<u8>) {
  answer = refusal(concat(["name,email,phone,note\n".bytes, rest]))
  expect answer == "accepted" or answer.starts_with("400 [] row ")
}
