// Reads a CSV file of returns, in which each row is one person on one return.
import csv
import time { Date }
import unicode
import ./addresses { address_key }
import ./births { Birth, read_birth }
import ./decisions { Decision }
import ./kinship { Relationship, read_relationship, relationship_word }
import ./names { Name }
import ./words { is_non_answer }

const required_columns: List<Text> = ["return", "address", "given_name", "family_name"]
const optional_columns: List<Text> = ["birth_date", "age", "sex", "relationship"]

pub type Sex = female | male

pub data Entry {
  file: Text,
  line: Int,
  return_id: Text,  // In capitals, so that a slip of case doesn't split one return into two.
  address_key: Text,
  name: Name,
  birth: Birth?,
  written_sex: Sex?,
  implied_sex: Sex?,  // By the relationship.
  relationship: Relationship?,
  cells: Map<Text, Text>,  // By column, as they were written. Blank ones are left out.
  flaw: Text?,  // Why a clerk has to look at the row before it can be merged or counted.
  decisions: Map<Int, Decision> = Map(),  // The clerk's decisions about it, by their lines.
}

pub data Sheet { columns: List<Text>, entries: List<Entry> }

// The file is damaged in such a way that its entries can't all be told apart.
pub data InvalidFile { message: Text }

pub fn is_standard_column(column: Str) -> Bool {
  required_columns.has(column) or optional_columns.has(column)
}

pub fn Entry.cell(self, column: Str) -> Str { cell(@cells, column) }
pub fn Entry.sex(self) -> Sex? { @written_sex else @implied_sex }
pub fn Entry.source(self) -> Text { "{@file}:{@line}" }

pub fn Entry.written_name(self) -> Text {
  name = "{@cell("given_name")} {@cell("family_name")}"
  if name.is_blank() { "(no name)" } else { name.trim() }
}

fn cell(cells: Map<Text, Text>, column: Str) -> Str { cells.get(column) else "" }

table sex_named(word: Str) -> Sex? {
  "f" or "female" => :female
  "m" or "male"   => :male
  else            => none
}

table sex_of_relative(word: Str) -> Sex? {
  "wife" or "sister" or "mother" or "daughter" or "aunt" or "niece" => :female
  "husband" or "brother" or "father" or "son" or "uncle" or "nephew" => :male
  else => none
}

// Many forms don't ask for a sex, but a son still isn't a daughter.
fn implied_sex(relationship: Str) -> Sex? {
  sex_of_relative(relationship_word(relationship).trim_prefix("grand").trim_suffix("inlaw"))
}

fn read_entry(file: Str, line: Int, columns: [Text], row: [Text], census_day: Date) -> Entry {
  claim result.file == file and result.line == line
  claim (result.flaw is none)
    == (row.size == columns.size
      and result.cells.has("return")
      and not is_non_answer(result.cell("return"))
      and not result.address_key.is_empty()
      and result.name.has_given_name()
      and read_birth(result.cell("birth_date"), result.cell("age"), census_day) succeeds)

  var cells = Map<Text, Text>(), flaws = List<Text>()
  for at, column in columns {
    if row.get(at) is some(text) and not is_blank(text) { cells[column] = unicode.trim(text) }
  }

  if row.size != columns.size {
    flaws.push(
      "the row has {row.size.with_noun("cell", "cells")} but the header has {columns.size}"
    )
  }

  if is_non_answer(cell(cells, "return")) { flaws.push("there's no return id") }
  address = address_key(cell(cells, "address"))
  if address.is_empty() { flaws.push("there's no address") }
  name = Name(cell(cells, "given_name"), cell(cells, "family_name"))
  if not name.has_given_name() { flaws.push("there's no given name") }
  birth = read_birth(cell(cells, "birth_date"), cell(cells, "age"), census_day) catch mistake {
    flaws.push(mistake.message)
    none
  }

  Entry {
    file,
    line,
    return_id: unicode.upper(cell(cells, "return")),
    address_key: address,
    name,
    birth,
    written_sex: sex_named(cell(cells, "sex").lower_ascii()),
    implied_sex: implied_sex(cell(cells, "relationship")),
    relationship: read_relationship(cell(cells, "relationship")),
    cells,
    flaw: if flaws.is_empty() { none } else { flaws.join(", and ") },
  }
}

fn is_blank(text: Str) -> Bool { unicode.trim(text).is_empty() }

fn column_named(name: Str) -> Text { unicode.lower(unicode.trim(name)).replace(" ", "_") }

// Where files were joined, the first name may have a byte-order mark or another row stuck to it.
fn is_header(row: [Text]) -> Bool {
  required_columns.all(column => row.any(name => column_named(name).ends_with(column)))
}

fn read_header(row: [Text]) -> List<Text> {
  columns = row.map(name => column_named(name))
  for column in required_columns {
    if not columns.has(column) {
      fail InvalidFile { message: "there's no column named {column}" }
    }
  }

  var seen = Set<Text>()
  for column in columns {
    if seen.has(column) {
      fail InvalidFile { message: "two columns are named {column}" }
    }

    if not column.is_empty() { seen.add(column) }
  }

  columns
}

// A ditto mark is a whole cell, so it has a comma or a line break on each side.
fn is_between_ditto_marks(text: Str) -> Bool {
  text.bytes.first() is some(',' | '\r' | '\n') and text.bytes.last() is some(',' | '\n')
}

// Two stray quotes make valid CSV in which one cell holds the rows between. A cell may really have
// several lines, but not with any sign of that.
fn check_quotes(reader: csv.Reader, column_count: Size) {
  for text in reader.row {
    if not text.has('\n') { continue }
    if reader.row.size != column_count
        or text.count(",") >= column_count - 1
        or is_between_ditto_marks(text) {
      fail InvalidFile { message: "line {reader.line}: a quote seems to run on into the next row" }
    }
  }
}

pub fn read_sheet(file: Str, text: Str, census_day: Date) -> Sheet {
  var reader = csv.reader(text, ','), entries = List<Entry>()
  if not next_row(edit reader) { fail InvalidFile { message: "the file is empty" } }
  columns = read_header(reader.row)
  check_quotes(reader, columns.size)
  while next_row(edit reader) {
    check_quotes(reader, columns.size)
    if reader.row.all(is_blank) { continue }
    if is_header(reader.row) {
      fail InvalidFile {
        message: "line {reader.line}: there's a second header, so name each file separately",
      }
    }

    entries.push(read_entry(file, reader.line, columns, reader.row, census_day))
  }

  Sheet { columns, entries }
}

fn next_row(edit reader: csv.Reader) -> Bool {
  reader.next() catch e { fail InvalidFile { message: "{e}" } }
}
