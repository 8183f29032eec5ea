test "any text can be given, and no key is empty" (text: Text, home: CountryCode) {
  expect of_name(text) != "" and of_email(text) != "" and of_phone(text, home) != ""
}

// ## Names

test "one name is known however it's typed" {
  name = each(
    "José O'Brien",
    "  JOSE   OBRIEN ",
    "O’Brien, Jose\u{301}",
    "Dr. Jose P. O'Brien",
    "Ｊｏｓｅ\u{a0}O\u{200b}Brien",
  )
  expect of_name(name) == "jose obrien"
}

test "a hyphen is a space, and ß is ss" {
  expect of_name("Anne-Marie Strauß") == of_name("anne marie STRAUSS")
}

test "an accent that's typed for an apostrophe joins as one does" {
  expect of_name(each("Pat O´Brien", "Pat O`Brien")) == of_name("Pat O'Brien")
}

test "every mark that's typed for an apostrophe joins its two sides" {
  for mark in "'’‘ʼʻ′´`＇\u{ff40}".chars { expect of_name("Pat O{mark}Brien") == "obrien pat" }
}

test "different names stay different" {
  (a, b) = each(
    ("J. Smith", "K. Smith"),
    ("J. Smith", "J. A. Smith"),
    ("Al Diaz Jr.", "Al Diaz Sr."),
    ("王 小明", "李 小明"),
    ("Иван Петров", "Иван Попов"),
    ("И. Петров", "П. Петров"),
    ("김 민수 영희", "이 민수 영희"),
  )
  expect of_name(a) is some(key) and of_name(b) is some(other) and key != other
}

test "a middle initial is ignored in any alphabet" {
  (full, short) = each(
    ("Иван П. Петров", "Иван Петров"),
    ("Γιάννης Κ. Παππάς", "ΓΙΑΝΝΗΣ ΠΑΠΠΑΣ"),
    ("Anna Þ. Björk", "Anna Bjork"),
    ("דוד א. כהן", "דוד כהן"),
  )
  expect of_name(full) is some(key) and of_name(short) == key
}

test "an initial that's spelled out as two letters, or is in another script, is still ignored" {
  (full, short) = each(
    ("Anna Æ. Berg", "Anna Berg"),
    ("ნინო გ. ბერიძე", "ნინო ბერიძე"),
    ("राम क. शर्मा", "राम शर्मा"),
  )
  expect of_name(full) is some(key) and of_name(short) == key
}

const alphabets: List<unicode.Script> = [
  :latin,
  :greek,
  :cyrillic,
  :armenian,
  :georgian,
  :hebrew,
  :arabic,
  :devanagari,
  :bengali,
  :tamil,
  :thai,
  :ethiopic,
  :cherokee,
  :coptic,
]

test "every letter of an alphabet is an initial, and no Chinese, Japanese or Korean character is" {
  for code in 0..0x3_0000 {
    c = Char.of(u32(code)) else continue
    if not unicode.is_letter(c) or unicode.is_default_ignorable(c) { continue }
    if unicode.nfkc("{c}").char_count() > 1 { continue }  // It stands for several, as ﬁ does.
    if alphabets.has(unicode.script(c)) { expect of_name("Anna {c}. Berg") == "anna berg" }
    if unicode.script(c) is :han | :hiragana | :katakana | :hangul {
      expect of_name("Anna {c} Berg") != "anna berg"
    }
  }
}

// Each letter's key, and then other ways to type it.
const letters: List<List<Text>> = [
  ["a", "A", "á", "A\u{308}", "ａ"],
  ["e", "E", "È", "e\u{301}", "\u{200b}e"],
  ["o", "O", "ø", "'O", "’o"],
  ["n", "N", "ñ", "Ń", "\u{ad}n"],
  ["и", "И", "и\u{301}", "И\u{301}", "'и"],
  ["σ", "Σ", "ς", "ʼσ", "𝛔"],
]

type Choice = Int where 0 <= it < 5
data Letter { index: LetterIndex, spelling: Choice }
type LetterIndex = Int where 0 <= it < 6
type Letters = List<Letter> where 2 <= it.size <= 8
data Word { letters: Letters, gap: Choice, initial: Letter? }
type Words = List<Word> where 2 <= it.size <= 4

fn Letter.key(self) -> Text { letters[@index][0] }
fn Letter.typed(self) -> Text { letters[@index][@spelling] }

// The key is given exactly, so two different names can't share one.
test "a drawn name has one key, however it's typed" (words: Words, honorific: Choice) {
  var typed: Text = ["", "Dr. ", "MRS ", "prof.", " Mx\t"][honorific]
  for word in words {
    typed.add(word.letters.map(letter => letter.typed()).join(""))
    typed.add([" ", ", ", "-", "\u{a0}", " / "][word.gap])
    if word.initial is some(letter) { typed.add("{letter.typed()}. ") }
  }

  keys = words.map(word => word.letters.map(letter => letter.key()).join(""))
  expect of_name(typed) == keys.sorted().join(" ")
}

test "any name keeps its key in another case or order, or with an honorific" (a: Text, b: Text) {
  key = of_name("{a} {b}")
  expect of_name("{b}, {a}") == key and of_name("Dr. {a} {b} ") == key
  expect of_name(unicode.lower("{a} {b}")) == key
}

test "every capital matches its small letter, even a Coptic or a Cherokee one" {
  expect of_name("Ϩ") == of_name("ϩ")
  for code in 0..0x1_F000 {
    if Char.of(u32(code)) is some(c) and unicode.is_upper(c) {
      expect of_name("{c}an") == of_name("{unicode.lower_char(c)}an")
    }
  }
}

test "a name's honorific and initials are read however they're typed" {
  expect style_of(
    each("Mr John É. B. Smith", "SMITH, john e.b. (MR.)", "Ｍｒ E\u{301}-B John Smith")
  ) == Style { is_mr: true, is_ms: false, initials: ["e", "b"] }
  expect style_of(each("Mrs Lee", "MS. LEE", "Lee, miss"))
    == Style { is_mr: false, is_ms: true, initials: [] }
  expect style_of(each("Dr Mx Prof Lee", "Mrsic Missy", "Pat O'Brien", "王 小 明"))
    == Style { is_mr: false, is_ms: false, initials: [] }
  expect style_of("Mr & Mrs И. Петров") == Style { is_mr: true, is_ms: true, initials: ["и"] }
}

test "a name with no words has no key" { expect of_name(each("?", "-- --", "Mr.")) is none }

// ## Emails

test "one address is known however it's typed" {
  expect of_email(each("Ann.Lee@Acme.com", " ann.lee+expo@acme.com\n")) == "ann.lee@acme.com"
  expect of_email(each("Ann.Lee@gmail.com", "annlee+a+b@googlemail.com")) == "annlee@gmail.com"
  expect of_email("+a@acme.com") != of_email("+b@acme.com")
}

type Part = ann | lee | j2 | o_neil
type Parts = List<Part> where 1 <= it.size <= 4

test "a drawn address has one key, and only Gmail's loses its dots" (
  parts: Parts,
  tags: Parts?,
  is_upper: Bool,
  is_padded: Bool,
) {
  names = parts.map(part => copy part.name)
  tag = if tags is some(list) { list.map(part => "+{part.name}").join(".") } else { "" }
  for (domain, key) in [
    ("acme.com", "{names.join(".")}@acme.com"),
    ("notgmail.com", "{names.join(".")}@notgmail.com"),
    ("gmail.com.au", "{names.join(".")}@gmail.com.au"),
    ("gmail.com", "{names.join("")}@gmail.com"),
    ("googlemail.com", "{names.join("")}@gmail.com"),
  ] {
    var typed = "{names.join(".")}{tag}@{domain}"
    if is_upper { typed = typed.upper_ascii() }
    if is_padded { typed = "\u{a0} {typed}\n" }
    expect of_email(typed) == key
  }
}

test "what isn't an address has no key" {
  expect of_email(each("", "n/a", "ann@", "@acme.com", "a@b@acme.com", "ann lee@acme.com")) is none
}

test "anywhere in an address, a letter of any script is fine, and punctuation or a symbol isn't" {
  for code in 128..0x3_0000 {
    c = Char.of(u32(code)) else continue
    kind = unicode.category(c).label
    for email in [
      "{c}pat@x.org",
      "p{c}at@x.org",
      "pat+{c}@x.org",
      "pat@x{c}y.org",
      "pat@x.org{c}",
    ] {
      if kind[0] is 'P' | 'S' { expect (email, of_email(email)) == (email, none) }
      if kind[0] is 'L' | 'M' and not unicode.is_default_ignorable(c) {
        expect of_email(email) is not none
      }
    }
  }
}

// ## Phones

test "one North American number is known however it's typed" {
  phone = each(
    "(415) 555-0100",
    "1-415-555-0100",
    "+1 415.555.0100",
    "(+1) 415 555 0100",
    "001 415 555 0100",
    "４１５ ５５５ ０１００",
  )
  expect of_phone(phone, home: 1) == "+14155550100"
}

test "one British number is known from at home and abroad" {
  expect of_phone(each("020 7946 0958", "+44 020 7946 0958"), home: 44) == "+442079460958"
  expect of_phone("011 44 20 7946 0958", home: 1) == "+442079460958"
  expect of_phone(each("+44 (0)20 7946 0958", "0044 20 7946 0958"), each(1, 44)) == "+442079460958"
}

test "a zero after the country code is ignored, wherever the team is" {
  phone = each("+44 020 7946 0111", "0044 020 7946 0111", "+44 20 7946 0111")
  expect of_phone(phone, home: each(1, 33, 44, 353)) == "+442079460111"
}

// Real codes of each length. Some end in a zero, and some begin as others do.
const countries: List<CountryCode> = [
  1, 7, 20, 27, 30, 31, 32, 33, 34, 36, 39, 40, 41, 43, 44, 45, 46, 47, 48, 49, 51, 52, 53, 54, 55,
  56, 57, 58, 60, 61, 62, 63, 64, 65, 66, 81, 82, 84, 86, 90, 91, 92, 93, 94, 95, 98, 212, 220, 234,
  240, 254, 260, 290, 350, 353, 370, 380, 420, 500, 506, 590, 670, 680, 690, 800, 852, 870, 880,
  960, 971, 998,
]

type Subscriber = Int where 2_000_000 <= it <= 9_999_999_999
type Separator = nothing | space | dash | dot | no_break_space

fn in_groups(number: Subscriber, separator: Separator) -> Text {
  between = ["", " ", "-", ".", "\u{a0}"][Int(separator)]
  digits = "{number}"
  "{digits[..3]}{between}{digits[3..6]}{between}{digits[6..]}"
}

// The key is given exactly, so two different numbers can't share one.
test "a number in any country has one key, however it's typed" (
  number: Subscriber,
  separator: Separator,
  home: CountryCode,
  extension: u16?,
) {
  ending = if extension is some(n) { "x{n}" } else { "" }
  typed = "{in_groups(number, separator)} {ending}"
  for country in countries {
    key = "+{country}{number}{ending}"
    for start in [
      "+{country} ",
      "+{country} 0",
      "+{country} (0)",
      "(+{country})",
      "00{country}-0",
    ] {
      expect of_phone("{start}{typed}", home) == key
    }

    expect of_phone("011 {country} 0{typed}", home: 1) == key
    expect of_phone(typed, home: country) == key
    is_call_abroad = country == 1 and typed.starts_with("11")  // With a zero, it begins with 011.
    if not is_call_abroad { expect of_phone("0{typed}", home: country) == key }
  }
}

test "a zero further into a number is kept" {
  for country in countries {
    for number in [20_000_000, 22_000_000, 22_200_000] {
      expect of_phone("+{country} {number}", home: 1) == "+{country}{number}"
    }
  }
}

test "a phone has 5 to 18 digits" {
  size = each(1..=20)
  expect (of_phone("2".repeat(size), home: 1) is not none) == (5 <= size <= 18)
}

test "an extension tells colleagues apart" {
  phone = each("415 555 0100 x12", "415 555 0100, Ext. 12", "4155550100#12")
  expect of_phone(phone, home: 1) == "+14155550100x12"
}

test "what isn't a phone number has no key" {
  expect of_phone(each("", "n/a", "1234", "x12345", "call 415 555 0100"), home: 1) is none
}
