// Reads an import's file into rows, without looking at the book.
import csv
import error
import json { Json }
import unicode
import ./details { Entry, Home, Typed }
import ./inputs { Line }
import ./notes

pub const max_bytes = 2 << 20

// This counts blank rows, and not the header.
const max_rows = 5_000

pub type Column = name | first_name | last_name | email | phone | title | company | note | opted_out
pub Column is Json

// What one row says. A cell that was blank or dropped is none.
pub data Badge {
  row: Int,
  name: Entry? = none,
  email: Entry? = none,
  phone: Entry? = none,
  title: Entry? = none,
  company: Text? = none,
  note: Text? = none,
  opts_out: Bool = false,
  dropped: List<Column> = [],
}

pub fn Badge.entries(self) -> List<Entry> {
  claim if @email is some(email) { result.has(email) }

  [@name, @email, @phone, @title].filter_map(entry => copy entry)
}

// Returns the rows that aren't blank.
pub fn badges(file: [u8], ignore: [Text], home: Home) -> List<Badge> {
  claim if succeeds {
    every badge in result { not (badge.opts_out and badge.dropped.has(:email)) }
  }

  rows = trimmed_rows(file)
  error.check(not rows.is_empty() and not is_blank(rows[0]), "row 1 has to name the columns")
  places = find_columns(rows[0], ignore)

  var found = List<Badge>()
  for at in 1..rows.size {
    (row, cells) = (at + 1, rows[at][..])
    if is_blank(cells) { continue }
    error.check(cells.size == rows[0].size, "row {row} doesn't have one cell for each column")
    found.push(Cells { row, cells, places }.badge(home))
  }

  found
}

fn is_blank(cells: [Text]) -> Bool { cells.all(cell => cell.is_empty()) }

fn trimmed_rows(file: [u8]) -> List<List<Text>> {
  // Bytes that aren't UTF-8 become U+FFFD, which shows what row they're in.
  (text, is_utf8) = (file.utf8_lossy(), file.utf8() is not none)
  var reader = csv.reader_with_blank_lines(text.trim_prefix("\u{feff}"), ',')
  var rows = List<List<Text>>()
  loop {
    row = rows.size + 1
    has_row = reader.next() catch e { fail error.bad_request("row {row}: {e.kind.message()}") }
    if not has_row { return rows }
    if rows.size > max_rows { fail error.new(413, "a file has up to {max_rows} rows") }
    if not is_utf8 and reader.row.any(cell => cell.contains("\u{fffd}")) {
      fail error.bad_request("row {row} isn't UTF-8")
    }

    rows.push(reader.row.map(cell => copy unicode.trim(cell)))
  }
}

// ## The header

// Returns where each known column is.
fn find_columns(headings: [Text], ignore: [Text]) -> Map<Column, Int> {
  ignored = Set.of(ignore.map(heading => column_name(heading)))
  for column in Column.all {
    error.check(not ignored.has(column.name), "the column {column} can't be ignored")
  }

  var places = Map<Column, Int>()
  for at, heading in headings {
    name = column_name(heading)
    if ignored.has(name) { continue }
    error.check(not name.is_empty(), "column {at + 1} has no name")
    column = error.check_field(heading, Column.from_name(name), "isn't a known or ignored column")
    if places.has(column) {
      fail error.with_field(error.bad_request("the column {column} is repeated"), heading)
    }

    places[column] = at
  }

  for part in [Column.first_name, Column.last_name] {
    error.check(
      not (places.has(:name) and places.has(part)),
      "the column {part} can't be beside name",
    )
  }

  places
}

fn column_name(heading: Str) -> Text { unicode.lower(unicode.trim(heading)).replace(" ", "_") }

// ## A row

type Cells { row: Int, cells: [Text], places: read Map<Column, Int> }

fn Cells.text(self, column: Column) -> Str {
  if @places.get(column) is some(at) { @cells[at] } else { "" }
}

fn Cells.badge(self, home: Home) -> Badge {
  // A yes keeps whatever address its row gives, so that the opt-out can hold it.
  claim if succeeds and result.opts_out and not @text(:email).is_empty() {
    result.email?.text == unicode.trim(@text(:email)) and result.email?.match_key is not none
  }

  // These are read in alphabetical order, since that's how the reply lists the dropped ones.
  var dropped = List<Column>()
  company = keep(:company, @text(:company), edit dropped, text => Line.of(text))
  email = keep(:email, @text(:email), edit dropped, text => entry_of(:email, text, home))
  name = keep(:name, @full_name(), edit dropped, text => entry_of(:name, text, home))
  note = keep(:note, @text(:note), edit dropped, text => notes.text_of(text))
  phone = keep(:phone, @text(:phone), edit dropped, text => entry_of(:phone, text, home))
  title = keep(:title, @text(:title), edit dropped, text => entry_of(:title, text, home))

  opts_out = @says_yes()
  if opts_out and dropped.has(:email) {
    fail error.bad_request("row {@row} opts out, but its email isn't an address")
  }

  Badge { row: @row, name, email, phone, title, company, note, opts_out, dropped }
}

// A file has either `name` or its two parts.
fn Cells.full_name(self) -> Text {
  parts = [@text(:name), @text(:first_name), @text(:last_name)]
  parts.filter(part => not part.is_empty()).join(" ")
}

fn Cells.says_yes(self) -> Bool {
  match @text(:opted_out).lower_ascii() {
    "yes" | "true" | "1" => true
    "no" | "false" | "0" | "" => false
    else => fail error.bad_request("row {@row}: opted_out has to be yes, true, 1, no, false or 0")
  }
}

// `accept` returns none for a text that the book's other routes would refuse, and then the cell is
// dropped. Postgres can't store a NUL, so they all refuse that too.
fn keep<T>(column: Column, text: Str, edit dropped: List<Column>, accept: fn(Str) -> T?) -> T? {
  if text.is_empty() { return none }
  kept = if text.contains("\u{0}") { none } else { accept(text) }
  if kept is none { dropped.push(column) }
  kept
}

fn entry_of(typed: Typed, text: Str, home: Home) -> Entry? {
  Entry.of(typed, try Line.of(text), home)
}
