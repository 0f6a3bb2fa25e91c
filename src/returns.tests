import ./samples { census_day, entries_of }

const header = "return,address,given_name,family_name,age\n"

fn entries_in(text: Str) -> List<Entry> { read_sheet("in", text, census_day).entries }

fn refusal(text: Str) -> Text {
  _ = entries_in(text) catch e { return e.message }
  "accepted"
}

test "a row becomes an entry" {
  entry = entries_of(["A, Ann ,Lee,1980-01-02,,Wife,F,visitor"])[0]
  expect entry.source() == "in:2" and entry.return_id == "A" and entry.written_name() == "Ann Lee"
  expect entry.birth?.age == 50 and entry.sex() == :female and entry.relationship == :spouse
  expect entry.cell("situation") == "visitor" and entry.flaw is none
}

test "a spreadsheet's export is read, and lines are still counted rightly" {
  text = "\u{feff}Given Name,Family Name,Return,Address\r\nAnn,Lee,A,\"1 Oak St\r\nYork\"\r\n,,,\r\n\r\nBo,Lee,A,x\r\n"
  expect entries_in(text).map(entry => entry.line) == [2, 6]
}

test "a flawed row is kept, with its flaw" {
  expect entries_in(header + ",x,Ann,Lee,")[0].flaw == "there's no return id"
  expect entries_in(header + "A,,,Lee,")[0].flaw == "there's no address, and there's no given name"
  expect entries_in(header + "A,x,Ann,Lee,old")[0].flaw
    == "the age isn't a whole number from 0 to 125"
  expect entries_in(header + "A,x,Ann,Lee")[0].flaw == "the row has 4 cells but the header has 5"
  expect entries_in(header + "A,x,Ann,Lee,1,2")[0].flaw
    == "the row has 6 cells but the header has 5"
}

test "a file whose entries can't all be found is refused" {
  expect refusal("") == "the file is empty"
  expect refusal("return,address,name\n") == "there's no column named given_name"
  expect refusal("Age," + header) == "two columns are named age"
  expect refusal(header + "A,x,\"Ann,Lee,1\n") == "a quote isn't closed, on line 2"
  expect refusal(header + "A,x,Ann,\",1\nA,x,Bo,\",2\n")
    == "line 2: a quote seems to run on into the next row"
}

test "any cells make one entry" (given: Text, family: Text, age: Text) {
  var writer = csv.Writer.for_programs(',')
  writer.write_row(["A", "x", given, family, age])
  text = header + writer.take_text()
  may_hide_a_row = [given, family, age].any(written => {
    written.has('\n')
      and (written.count(",") >= 4
        or (",\r\n".bytes.has(written[0]) and ",\n".bytes.has(written[written.size - 1])))
  })

  if may_hide_a_row {
    expect refusal(text) == "line 2: a quote seems to run on into the next row"
  } else {
    expect entries_in(text).size == 1
  }
}

fn sex_of(relationship: Str, sex: Str = "") -> Sex? {
  entries_of(["A,Sam,Lee,,,{relationship},{sex}"])[0].sex()
}

test "a relationship gives the sex, unless the row does" {
  (woman, man) = each(
    ("Wife", "Husband"),
    ("sister", "brother"),
    ("mother", "father"),
    ("daughter", "son"),
    ("aunt", "uncle"),
    ("niece", "nephew"),
    ("grandmother", "grandfather"),
    ("granddaughter", "grandson"),
    ("sister-in-law", "brother-in-law"),
    ("mother in law", "father in law"),
    ("daughter-in-law", "son-in-law"),
    ("stepdaughter", "foster son"),
  )
  expect sex_of(woman) == :female and sex_of(man) == :male
  expect sex_of(woman, "M") == :male and sex_of(man, "F") == :female
}

test "other relationships give no sex" {
  expect sex_of(each("", "self", "partner", "child", "cousin", "lodger", "son's wife")) is none
}

test "ditto marks never hide a row" {
  text = each(
    header + "A,x,Bo,\",9\nA,\",Cy,Lee,7\n",
    header + "A,x,Bo,\"\nA,x,Cy,\",7\n",
    "return,address,given_name,family_name,\"\nA,x,Cy,Lee,\"\n",
  )
  expect refusal(text).ends_with("a quote seems to run on into the next row")
}

// A row as someone might type it. Only the first five of these positions are cells.
type Position = Int where 0 <= it <= 7
data TypedRow { quotes: [Position; 2], last: Position }
type TypedRows = List<TypedRow> where it.size <= 4

fn TypedRow.cells(self, mistyped: Str) -> List<Text> {
  List.filled_by(5, at => if @quotes.any(quote => quote == at) { "{mistyped}" } else { "7" })
}

fn is_refused_or_traced(lines: [Text]) -> Bool {
  entries = entries_in(header + lines.join("\n")) catch _ { return true }
  entries.map(entry => entry.line) == List.filled_by(lines.size, at => at + 2)
}

test "wherever ditto marks are, each row is an entry or the file is refused" (rows: TypedRows) {
  expect is_refused_or_traced(rows.map(row => row.cells("\"").first_items(row.last + 1).join(",")))
}

test "a quote that's opened on one full row and closed on another never hides a row" (
  opening: TypedRow,
  closing: TypedRow,
) {
  expect is_refused_or_traced([opening.cells("\"7").join(","), closing.cells("7\"").join(",")])
}

test "however a cell says that there's no answer, its row has the flaw of a blank" {
  cell = each(
    "?",
    "-",
    "N/A",
    "n.a.",
    "UNKNOWN",
    "Not known",
    "Don't know",
    "not given",
    "Not stated",
    "None",
    "Refused",
  )
  row = each("_,x,Ann,Lee,", "A,_,Ann,Lee,", "A,x,_,Lee,")
  flaw = entries_in(header + row.replace("_", cell))[0].flaw
  expect flaw is not none and flaw == entries_in(header + row.replace("_", ""))[0].flaw
}

test "an export's word for a blank is a blank in any case, except for the given name Na" {
  word =
    each("Na", "Null", "Not applicable", "No address", "Address unknown", "No name", "Name unknown")
  cell = each("{word}", word.lower_ascii(), word.upper_ascii())
  (row, is_given_name) = each(
    ("_,x,Ann,Lee,", false),
    ("A,_,Ann,Lee,", false),
    ("A,_ 62704,Ann,Lee,", false),
    ("A,x,_,Lee,", true),
    ("A,x,<_>,Lee,", true),
    ("A,x,Ms _,Lee,", true),
    ("A,x,MS _,LEE,", true),
  )
  blank = entries_in(header + row.replace("_", "N/A"))[0].flaw
  expect blank is not none
  expect entries_in(header + row.replace("_", cell))[0].flaw
    == if is_given_name and cell is "Na" | "na" { none } else { blank }
}

test "an export's word for a blank is real in a family name, or as part of an answer" {
  word = each("NA", "NULL", "No name")
  entry = entries_in(header + "{word} 7,1 {word} Rd,{word} YOUNG,{word},")[0]
  expect entry.flaw is none and not entry.name.family_key().is_empty()
}

test "a real answer may look like a missing one" {
  expect entries_in(header + "NA-17,1 Unknown Soldier Rd,Na,Li,")[0].flaw is none
}

test "two files that were joined are refused, however each was written" {
  first = header + "A,x,Ann,Lee,4" + each("\n", "\r\n\r\n", "")
  second = each("", "\u{feff}") + each(
    header,
    "Family Name, Given Name, Address, Return\n",
    "age,return,address,given_name,family_name,sex\n",
  )
  expect refusal(first + second + "B,x,Bo,Lee,9\n").contains("there's a second header")
}

test "two files that were joined are refused if their headers are quoted" {
  quoted = "\u{feff}\"return\",\"address\",\"given_name\",\"family_name\"\n"
  expect refusal(quoted) == "accepted" and refusal(quoted + quoted) != "accepted"
}

test "a row may still use a column's name as an answer" {
  expect entries_in(header + "Return,Address,Ann,Lee,4")[0].flaw is none
  expect entries_in(header + "A,x,family_name,family_name,family_name").size == 1
}
