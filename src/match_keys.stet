// Normal forms of names, emails and phones. Two values match if they have the same key, though the
// book shows each as it was typed. Keys decide who is suggested, who is held off the mailing list,
// whom an import's row fits, and which sure duplicates are merged for good. So a looser key can
// join two people, and a stricter one can mail someone who has opted out.
//
// Keys are stored. Those of names are worked out again at each start. A change to an email's or a
// phone's needs a migration, or old values stop matching new ones.
import text_search
import unicode
import server/account

// ## Names

const honorifics: List<Text> = ["mr", "mrs", "ms", "miss", "mx", "dr", "prof"]

// Postgres can't index a value of more than about 2,700 bytes.
const max_key_bytes = 1_000

// Ignores case, accents, punctuation, honorifics, middle initials and the order of the words.
// Returns none if that leaves nothing, since two such names say nothing about each other.
pub fn of_name(name: Str) -> Text? {
  var words = words_of(name).filter(word => not honorifics.has(text_search.fold(word)))

  // "J. Smith" keeps its initial, or it would match every other Smith's.
  if words.count(word => not is_initial(word)) >= 2 { words.retain(word => not is_initial(word)) }

  if words.is_empty() { return none }
  words.map(word => text_search.fold(word)).sorted().join(" ").first_bytes(max_key_bytes)
}

// What a name says that its key may leave out. `is_ms` also stands for Mrs and Miss.
pub data Style { is_mr: Bool, is_ms: Bool, initials: List<Text> }

pub fn style_of(name: Str) -> Style {
  words = words_of(name)
  folded = words.map(word => text_search.fold(word))
  Style {
    is_mr: folded.has("mr"),
    is_ms: folded.any(word => word is "mrs" | "ms" | "miss"),
    initials: words.filter(word => is_initial(word)).map(word => text_search.fold(word)),
  }
}

// Folding takes a letter's accents away, but it also spells "æ" out as "ae".
fn is_initial(word: Str) -> Bool { is_one_letter(word) or is_one_letter(text_search.fold(word)) }

// One Chinese, Japanese or Korean character is a whole name.
fn is_one_letter(word: Str) -> Bool {
  word.char_list() is [letter]
    and unicode.is_letter(letter)
    and unicode.script(letter) is not :han | :hiragana | :katakana | :hangul
}

// Returns them in lower case, since `fold` leaves the capitals of rarer scripts.
fn words_of(name: Str) -> List<Text> {
  var plain = ""
  typed = name.replace("´", "'")  // `nfkc` would make this a space and an accent.
  for c in unicode.lower(unicode.nfkc(typed)).chars {
    if c is '\'' | '’' | '‘' | 'ʼ' | 'ʻ' | '′' | '`' or unicode.is_default_ignorable(c) { continue }
    plain.push_char(if unicode.is_punctuation_or_symbol(c) { ' ' } else { c })
  }

  unicode.words(plain).filter(word => not text_search.fold(word).is_empty()).map(word => copy word)
}

// ## Emails

// Ignores case, a "+tag", and the dots that Gmail ignores. Returns none if it isn't an address.
pub fn of_email(email: Str) -> Text? {
  if not is_address(unicode.trim(email)) { return none }

  address = unicode.name_key(email)
  (tagged, after_at) = address.cut('@')
  domain = try after_at
  mailbox = if tagged.starts_with("+") { tagged } else { tagged.cut('+').0 }
  if domain is "gmail.com" | "googlemail.com" { return "{mailbox.replace(".", "")}@gmail.com" }

  "{mailbox}@{domain}"
}

// The library allows any visible character from outside ASCII, such as a curly quote.
fn is_address(text: Str) -> Bool {
  account.is_email(text)
    and not text.chars.any(c => Int(c) >= 128 and unicode.is_punctuation_or_symbol(c))
}

// ## Phones

// As in 1 for North America, or 44 for Britain.
pub type CountryCode = Int where 1 <= it <= 999

// Returns the number in international form, with any extension after an "x", since colleagues share
// the rest. A number with no country code is in `home`. Returns none if it isn't a phone number.
pub fn of_phone(phone: Str, home: CountryCode) -> Text? {
  typed = unicode.nfkc(phone).lower_ascii().replace("extension", "x").replace("ext", "x")
  marked = typed.replace("#", "x")
  (main, extension) = marked.cut('x')
  number = try international(main, home)
  digits = try digits_of(extension else "")
  if digits.is_empty() { "+{number}" } else { "+{number}x{digits}" }
}

fn international(number: Str, home: CountryCode) -> Text? {
  // In "+44 (0)20 …", the zero is only dialed from inside the country.
  digits = try digits_of(number.replace("(0)", ""))
  if not (5 <= digits.size <= 18) { return none }

  has_plus = number.bytes.first_where(byte => byte == '+' or byte.is_digit()) == '+'
  without_trunk_zero(if has_plus { digits } else { as_dialed_from(home, digits) })
}

// Where the team is makes no difference to a number that gives its own country.
pub proof fn home_is_ignored(number: Str, home: CountryCode, elsewhere: CountryCode) {
  require number.get(0) == '+'
  claim international(number, home) == international(number, elsewhere)
}

// Returns the digits that would follow a "+".
fn as_dialed_from(home: CountryCode, digits: Str) -> Text {
  exit_code = if home == 1 and digits.starts_with("011") { "011" } else { "00" }
  if digits.strip_prefix(exit_code) is some(abroad) { return abroad }
  if home == 1 and digits.size == 11 and digits.starts_with("1") { return digits }
  "{home}{digits}"
}

// People often leave that zero after the country code, as in "+44 020 …". In a few countries, such
// as Italy, it's part of the number, but a key is never dialed.
fn without_trunk_zero(digits: Str) -> Text {
  country = digits.first_bytes(country_code_size(digits))
  "{country}{digits[digits.bytes.skip(country.size, "0")..]}"
}

// No country's code begins with another's, so its first two digits say how long it is.
fn country_code_size(digits: Str) -> Size {
  match digits.first_bytes(2).to_int() else 0 {
    10..=19 | 70..=79 => 1
    20 | 27 | 30..=34 | 36 | 39..=41 | 43..=49 | 51..=58 | 60..=66 => 2
    81 | 82 | 84 | 86 | 90..=95 | 98 => 2
    else => 3
  }
}

// Drops spaces and punctuation. Returns none if there's a letter.
fn digits_of(text: Str) -> Text? {
  var digits = ""
  for c in text.chars {
    if unicode.is_letter(c) { return none }
    if unicode.digit_value(c) is some(digit) { digits.add_int(digit) }
  }

  digits
}
