// Reads an import's file into rows, without looking at the book.
import csv
import error
import json { Json }
import unicode
import ./details { Entry, Home }
import ./inputs { Line }
import ./match_keys
import ./notes

pub const max_bytes = 2 << 20

// This counts blank rows, and not the header.
const max_rows = 5_000

pub type Column = name | first_name | last_name | email | phone | title | company | note | opted_out
pub Column is Json

// What one row says. A cell that was blank or dropped is none.
pub data Badge {
  row: Int,
  name: Entry? = none,
  email: Entry? = none,
  phone: Entry? = none,
  title: Entry? = none,
  company: Text? = none,
  note: Text? = none,
  opts_out: Bool = false,
  dropped: List<Column> = [],
}

pub fn Badge.entries(self) -> List<Entry> {
  claim if @email is some(email) { result.has(email) }

  [@name, @email, @phone, @title].filter_map(entry => copy entry)
}

// Returns the rows that aren't blank.
pub fn badges(file: [u8], ignore: [Text], home: Home) -> List<Badge> {
  claim if succeeds {
    every badge in result { not (badge.opts_out and badge.dropped.has(:email)) }
  }

  rows = trimmed_rows(file)
  error.check(not rows.is_empty() and not is_blank(rows[0]), "row 1 has to name the columns")
  places = find_columns(rows[0], ignore)

  var found = List<Badge>()
  for at in 1..rows.size {
    (row, cells) = (at + 1, rows[at][..])
    if is_blank(cells) { continue }
    error.check(cells.size == rows[0].size, "row {row} doesn't have one cell for each column")
    found.push(Cells { row, cells, places }.badge(home))
  }

  found
}

fn is_blank(cells: [Text]) -> Bool { cells.all(cell => cell.is_empty()) }

fn trimmed_rows(file: [u8]) -> List<List<Text>> {
  // Bytes that aren't UTF-8 become U+FFFD, which shows what row they're in.
  (text, is_utf8) = (file.utf8_lossy(), file.utf8() is not none)
  var reader = csv.reader_with_blank_lines(text.trim_prefix("\u{feff}"), ',')
  var rows = List<List<Text>>()
  loop {
    row = rows.size + 1
    has_row = reader.next() catch e { fail error.bad_request("row {row}: {e.kind.message()}") }
    if not has_row { return rows }
    if rows.size > max_rows { fail error.new(413, "a file has up to {max_rows} rows") }
    if not is_utf8 and reader.row.any(cell => cell.contains("\u{fffd}")) {
      fail error.bad_request("row {row} isn't UTF-8")
    }

    rows.push(reader.row.map(cell => copy unicode.trim(cell)))
  }
}

// ## The header

// Returns where each known column is.
fn find_columns(headings: [Text], ignore: [Text]) -> Map<Column, Int> {
  ignored = Set.of(ignore.map(heading => column_name(heading)))
  for column in Column.all {
    error.check(not ignored.has(column.name), "the column {column} can't be ignored")
  }

  var places = Map<Column, Int>()
  for at, heading in headings {
    name = column_name(heading)
    if ignored.has(name) { continue }
    error.check(not name.is_empty(), "column {at + 1} has no name")
    column = error.check_field(heading, Column.from_name(name), "isn't a known or ignored column")
    if places.has(column) {
      fail error.with_field(error.bad_request("the column {column} is repeated"), heading)
    }

    places[column] = at
  }

  for part in [Column.first_name, Column.last_name] {
    error.check(
      not (places.has(:name) and places.has(part)),
      "the column {part} can't be beside name",
    )
  }

  places
}

fn column_name(heading: Str) -> Text { unicode.lower(unicode.trim(heading)).replace(" ", "_") }

// ## A row

type Cells { row: Int, cells: [Text], places: read Map<Column, Int> }

fn Cells.text(self, column: Column) -> Str {
  if @places.get(column) is some(at) { @cells[at] } else { "" }
}

fn Cells.badge(self, home: Home) -> Badge {
  // A yes keeps whatever address its row gives, so that the opt-out can hold it.
  claim if succeeds and result.opts_out and not @text(:email).is_empty() {
    result.email?.text == unicode.trim(@text(:email)) and result.email?.match_key is not none
  }

  parts = [@text(:name), @text(:first_name), @text(:last_name)]
  name = parts.filter(part => not part.is_empty()).join(" ")

  var badge = Badge { row: @row, opts_out: @says_yes() }
  alphabetical: List<Column> = [:company, :email, :name, :note, :phone, :title]
  for column in alphabetical {
    text = if column == :name { name[..] } else { @text(column) }
    if not text.is_empty() and not badge.accept(column, text, home) { badge.dropped.push(column) }
  }

  if badge.opts_out and badge.dropped.has(:email) {
    fail error.bad_request("row {@row} opts out, but its email isn't an address")
  }

  badge
}

fn Cells.says_yes(self) -> Bool {
  match @text(:opted_out).lower_ascii() {
    "yes" | "true" | "1" => true
    "no" | "false" | "0" | "" => false
    else => fail error.bad_request("row {@row}: opted_out has to be yes, true, 1, no, false or 0")
  }
}

// Returns false if the book's other routes would refuse the text.
fn Badge.accept(edit self, column: Column, text: Str, home: Home) -> Bool {
  fits = if column == :note { notes.would_accept(text) } else { Line.of(text) is not none }
  if not fits or text.contains("\u{0}") { return false }  // Postgres can't store a NUL.

  match column {
    :name => @name = details.typed(:name, text, match_keys.of_name(text))
    :email => @email = details.typed(:email, text, match_keys.of_email(text) else return false)
    :phone => @phone =
      details.typed(:phone, text, match_keys.of_phone(text, home.country) else return false)
    :title => @title = details.typed(:title, text, none)
    :company => @company = text
    :note => @note = text
    :first_name | :last_name | :opted_out => panic("these aren't saved as text")
  }

  true
}
