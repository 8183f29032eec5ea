import json
import keys
import random { Rng }
import unicode
import server/scenarios
import ./team { admin, ids_on, with_server }

with scenarios
with Keys, keys.KeyChecks = team.server_keys()

// ## What each search looks at

fn contacts_found(encoded: Str) -> List<Int> { ids_on(admin().get("/contacts?search={encoded}")) }

test "a search of contacts finds a person once, by any of their values" {
  with_server(() => {
    ann = team.hire("ann")
    _ = team.add_contact(ann, `"name":"Patricia Lee","opted_out":true`)
    _ = team.add_contact(ann, `"name":"Al Diaz","email":"al@acme.com"`)
    _ = team.add_contact(ann, `"name":"Pat Lee"`, "phone_call")
    _ = team.merge(admin(), 3, [1])
    expect contacts_found("patricia") == [3] and contacts_found("lee") == [3]
    expect contacts_found("ACME") == [2] and contacts_found("_").is_empty()
  })
}

test "a search of contacts looks at a title and not a company, and an accent alone finds anyone" {
  with_server(() => {
    _ = team.add_company(admin(), "Globex")
    _ = team.add_contact(admin(), `"name":"Pat Lee","title":"Buyer","company_id":1`)
    expect contacts_found("buyer") == [1] and contacts_found("globex").is_empty()
    expect contacts_found("\u{301}".percent_encode()) == [1]
  })
}

test "a search of companies finds any part of a name" {
  with_server(() => {
    (ann, bo) = (team.hire("ann"), team.hire("bo"))
    for name in ["Acme", "100% Wool"] { _ = team.add_company(ann, name) }
    expect bo.get("/companies?search=CM").json_at("items") == `[{"id":1,"name":"Acme"}]`
    expect bo.get("/companies?search=%25").json_at("items") == `[{"id":2,"name":"100% Wool"}]`
  })
}

test "a search of contacts ignores accents, whether or not they were typed as separate characters" {
  with_server(() => {
    for name in ["José Núñez", "Jose\u{301} Ruiz", "Jose Diaz"] {
      _ = team.add_contact(admin(), "\"name\":\"{name}\"")
    }

    for word in ["jose", "JOSÉ", "jose\u{301}"] {
      expect contacts_found(word.percent_encode()) == [1, 2, 3]
    }

    expect contacts_found("nunez") == [1] and contacts_found("se+nu") == [1]
  })
}

test "a search of companies ignores accents" {
  with_server(() => {
    ann = team.hire("ann")
    for name in ["Société Générale", "Acme"] { _ = team.add_company(ann, name) }

    expect ann.get("/companies?search=societe").json_at("items")
      == `[{"id":1,"name":"Société Générale"}]`
  })
}

// ## Both searches, on the same texts

// Adds a contact and a company with this name, and so they have the same id.
fn add_both(name: Str) {
  contact = json.object().text("source", "web_form").text("name", name).finish()
  expect admin().post("/contacts", contact).int_at("id")
    == team.add_company(admin(), name).int_at("id")
}

fn expect_found(search: Str, ids: [Int]) {
  for path in ["/contacts", "/companies"] {
    expect ids_on(admin().get("{path}?search={search.percent_encode()}")) == ids
  }
}

// Each row has ways to write one character. The last few mean something in a pattern.
const spellings: List<List<Text>> = [
  ["e", "E", "é", "É", "e\u{301}", "ệ", "e\u{323}\u{302}", "Ê\u{323}"],
  ["n", "N", "ñ", "N\u{303}"],
  ["i", "I", "ı", "İ", "ï", "i\u{308}"],
  ["ø", "Ø", "ǿ", "ø\u{301}"],
  ["α", "Α", "ά", "Ά", "ἄ", "α\u{301}"],
  ["е", "Е", "ё", "е\u{308}"],
  ["ש", "ש\u{5c1}\u{5b8}"],
  ["하"],
  ["한"],
  ["%"],
  ["_"],
  ["\\"],
  ["."],
  ["["],
]

fn spell(edit rng: Rng, word: [Int]) -> Text {
  var text = ""
  for row in word { text.add(spellings[row][rng.below(spellings[row].size)]) }
  text
}

fn has_part(word: [Int], part: [Int]) -> Bool {
  List.filled_by(word.size, at => word[at..].first_items(part.size) == part).has(true)
}

test "a search finds just the names that have its characters, however either is spelled" {
  var rng = random.new(each(1..=4))
  words = List.filled_by(20, _ => List.filled_by(5, _ => rng.below(spellings.size)))
  with_server(() => {
    for word in words { add_both(spell(edit rng, word)) }
    for word in words {
      part = word[rng.below(word.size)..].first_items(rng.between(1, 4))
      ids = List.filled_by(words.size, at => at + 1).filter(id => has_part(words[id - 1], part))
      expect_found(spell(edit rng, part), ids)
    }
  })
}

test "every accented Latin, Greek and Cyrillic letter matches its parts, and its bare letter" {
  letters = List.filled_by(0x2000, code => Char.of(u32(code)) else ' ').filter(letter => {
    unicode.is_letter(letter)
      and unicode.script(letter) is :latin | :greek | :cyrillic
      and unicode.nfd("{letter}").char_count() > 1
  })

  expect letters.size > 700
  with_server(() => {
    for at, group in letters.chunks(70).list() {
      whole = group.map(letter => "{letter}").join("")
      bare = group.map(letter => "{unicode.nfd("{letter}").char_list()[0]}").join("")
      forms = [whole, unicode.nfd(whole), bare]
      for form in forms { add_both(form) }
      for form in forms { expect_found(form, [3 * at + 1, 3 * at + 2, 3 * at + 3]) }
    }
  })
}

test "each ASCII character in a search stands for itself" {
  marks = List.filled_by(127, code => Char(u8(code + 1))).filter(c => not unicode.is_letter(c))
  with_server(() => {
    for mark in marks { add_both("a{mark}b") }
    for at, mark in marks { expect_found("a{mark}b", [at + 1]) }
  })
}

test "a Turkish name is found in capitals or without them, and its company is added once" {
  with_server(() => {
    for name in ["Ayşe Yılmaz", "MEHMET YILDIZ"] { add_both(name) }
    for search in ["YILMAZ", "yilmaz"] { expect_found(search, [1]) }
    expect_found("Yıldız", [2])

    file = "email,company / a@x.org,Yapı Kredi / b@x.org,YAPI KREDİ"
    expect team.import_rows(admin(), file).int_at("counts.added") == 2
    expect admin().get("/companies").int_at("items.size") == 3
    expect admin().get("/companies?search=yapi").json_at("items")
      == `[{"id":3,"name":"Yapı Kredi"}]`

    // This time the company is one that's already saved.
    _ = team.import_rows(admin(), "email,company / c@x.org,yapi kredi")
    expect admin().get("/contacts/5").int_at("company.company_id") == 3
  })
}

// ## Patterns and plain texts, without a server

test "every letter is the same as its capital and its small letter, to a search and to an import" {
  letters =
    chars_where(c => unicode.is_letter(c) and unicode.upper_char(c) != unicode.lower_char(c))
  expect letters.size > 2_500
  for letter in letters {
    for other in [unicode.upper_char(letter), unicode.lower_char(letter)] {
      expect (letter, plain_text("{letter}")) == (letter, plain_text("{other}"))
      expect pattern("{letter}").contains("{other}") and pattern("{other}").contains("{letter}")
    }
  }
}

test "no character is left out of its own plain form's class" {
  for code in 0..0x110000 {
    c = Char.of(u32(code)) else continue
    plain = plain_form(c)
    expect is_accent(c) or plain == c or (other_forms.get(plain) else "").contains("{c}")
  }
}

test "two spellings have one plain text just when a search takes them for the same" {
  for at, row in spellings {
    for other_at, other_row in spellings {
      for text in row {
        expect other_row.all(other => (plain_text(text) == plain_text(other)) == (at == other_at))
      }
    }
  }

  for code in 0..128 {
    c = Char(u8(code))
    expect plain_text("{c}") == "{plain_form(c)}"
  }
}
