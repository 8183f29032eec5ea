// Turns a search into a Postgres regular expression that ignores case and accents. Stored text is
// matched as it was typed, so there's no second copy of it to keep up to date.
import text_search
import unicode

// For `text ~ pattern`. Each character matches all of its forms, with any separate accents between.
pub fn pattern(search: Str) -> Text {
  classes = search.chars.filter(c => not is_accent(c)).map(c => {
    plain = plain_form(c)
    "[{escaped(plain)}{other_forms.get(plain) else ""}]"
  })

  classes.join("[{accents}]*")
}

// Two texts have the same plain text if a search can't tell them apart.
pub fn plain_text(text: Str) -> Text {
  var plain = ""
  for c in text.chars {
    if Int(c) < 128 {
      plain.push_char(c.lower_ascii())  // This is the same, but far quicker.
    } else if not is_accent(c) {
      plain.push_char(plain_form(c))
    }
  }

  plain
}

// These are the accents that names are matched without.
fn is_accent(c: Char) -> Bool {
  unicode.category(c) == :nonspacing_mark and text_search.fold("{c}").is_empty()
}

// A character that has several parts which aren't accents, such as the Japanese が, stays whole.
fn plain_form(c: Char) -> Char {
  if not may_have_forms(c) { return c }
  if c == 'ı' { return 'i' }  // Its capital is I, but folding leaves it alone.

  parts = unicode.nfd("{c}").chars.filter(part => not is_accent(part))
  unicode.fold_char(if parts is [only] { only } else { c })
}

fn escaped(c: Char) -> Text {
  if Int(c) < 128 and unicode.is_punctuation_or_symbol(c) { "\\{c}" } else { "{c}" }
}

// This leaves out most of Unicode, which `other_forms` would otherwise have to decompose.
fn may_have_forms(c: Char) -> Bool {
  unicode.category(c) is not :unassigned | :private_use and unicode.script(c) is not :han | :hangul
}

// No later character has a case or an accent.
const code_limit = 0x20000

fn chars_where(is_wanted: fn(Char) -> Bool) -> List<Char> {
  var found = List<Char>()
  for code in 0..code_limit {
    if Char.of(u32(code)) is some(c) and is_wanted(c) { found.push(c) }
  }

  found
}

const accents: Text = chars_where(is_accent).map(c => "{c}").join("")

// Such as "EÈÉÊË…" for 'e'.
const other_forms: Map<Char, Text> = find_other_forms()

fn find_other_forms() -> Map<Char, Text> {
  var forms = Map<Char, Text>()

  // Few characters pass the first test. The other way around, `stet build` warns that this is slow.
  for c in chars_where(c => plain_form(c) != c and not is_accent(c)) {
    forms.get_or_insert(plain_form(c), "").push_char(c)
  }

  forms
}
