// The report, the sheets and the trace.
import csv
import server/scenarios { CommandResult, run_command, write_file }
import ../main { no_visitors, printed, short_header, with_tool }
import ./messy_rows { Submission, messy_row }

test "the report has a roster for each address, whatever the order of the files" with scenarios {
  with_tool(() => {
    expect run_command(each("--rules rules a b", "b a --rules rules")) == CommandResult {
      stdout: """
        1 Oak Street
          Residents: 1
            Person 1: John Lee, age 40
              Lives here (rule on line 3)
              - a:2, return A: John Lee, 40
              - b:2, return B: Jon Lee, 40
              Merged a:2 and b:2 (name differs by a typo, nickname or order; same age)
          Excluded: 1
            Person 2: Bo Day, age 70
              Visitor (rule on line 2)
              - a:3, return A: Bo Day, 70
              May be person 3 (same name; no birth date or age to compare)
          To review: 1
            Person 3: Bo Day
              Possible duplicate, neither merged nor counted
              - b:3, return B: Bo Day
              May be person 2 (same name; no birth date or age to compare)

        2 Oak St
          Residents: 1
            Person 1: John Lee, age 40
              Lives here (rule on line 3)
              - b:4, return C: John Lee, 40

        5 entries at 2 addresses: 2 residents, 1 excluded, 1 to review

        """,
    }
  })
}

test "a file with no rows has no rosters" with scenarios {
  with_tool(() => {
    write_file("a", short_header)
    expect run_command("--rules rules a") == CommandResult {
      stdout: "0 entries at 0 addresses: 0 residents, 0 excluded, 0 to review\n",
      stderr: no_visitors,
    }
  })
}

test "an entry with no address is reported, and can't control the terminal" with scenarios {
  with_tool(() => {
    write_file("a", short_header + "A,,Al\u{1b}[2J,Lee,,\n")
    output = run_command("--rules rules a").stdout
    expect output.starts_with("(no address)\n  Residents: 0\n  To review: 1\n")
    expect not output.contains("\u{1b}")
  })
}

// The CSV writer quotes every cell of a row that holds a semicolon.
test "residents and review cases can be printed as CSV" with scenarios {
  with_tool(() => {
    expect run_command("--rules rules a b --show residents").stdout == """
      address,person,name,birth_date,age,reason,entries,matching
      "1 Oak Street","1","John Lee","","40","Lives here (rule on line 3)","a:2; b:2","Merged a:2 and b:2 (name differs by a typo, nickname or order; same age)"
      2 Oak St,1,John Lee,,40,Lives here (rule on line 3),b:4,

      """
    expect run_command("--rules rules a b --show reviews").stdout == """
      address,person,name,birth_date,age,reason,entries,matching
      "1 Oak Street","3","Bo Day","","","Possible duplicate, neither merged nor counted","b:3","May be person 2 (same name; no birth date or age to compare)"

      """
  })
}

test "a birth date is printed in CSV" with scenarios {
  with_tool(() => {
    write_file("a", "birth_date,{short_header}1980-01-02,A,x,Al,Lee,,\n")
    expect printed("residents", "a")
      .ends_with("\nx,1,Al Lee,1980-01-02,50,Lives here (rule on line 3),a:2,\n")
  })
}

test "a name can't run as a spreadsheet formula" with scenarios {
  with_tool(() => {
    write_file("a", short_header + "A,x,=SUM(A1),Lee,,\n")
    expect run_command("--rules rules a --show {each("residents", "trace")}").stdout
      .contains("'=SUM(A1) Lee")
  })
}

test "the trace has every entry once, with an outcome and a reason" (drawn: List<[u8; 5]>)
    with scenarios {
  rows = drawn.map(messy_row)
  with_tool(() => {
    write_file("a", short_header + rows.join("\n"))
    result = run_command("--rules rules a --show trace")
    expect result.exit_code == 0
    traced = csv.rows(result.stdout, ',')
    expect traced[0]
      == ["file", "line", "return", "name", "address", "person", "outcome", "reason", "matching"]
    expect traced[1..].all(
      row => row[6] is "resident" | "excluded" | "review" and not row[7].is_empty()
    )
    for at, written in rows {
      is_entry = not written.replace(",", "").is_empty()
      expect traced.count(row => row[0] == "a" and row[1] == "{at + 2}")
        == if is_entry { 1 } else { 0 }
    }

    // No person has two entries from one return.
    expect Set.of(traced.map(row => "{row[2]}/{row[4]}/{row[5]}")).size == traced.size
  })
}

// Shares the rows out between the files a and b. Returns the row at each file and line.
fn submit(drawn: Submission) -> Map<Text, Text> {
  var submitted = Map<Text, Text>()
  for at, file in ["a", "b"] {
    rows = drawn
      .filter(picks => picks[5] % 2 == at)
      .map(picks => messy_row([picks[0], picks[1], picks[2], picks[3], picks[4]]))
      .filter(row => not row.replace(",", "").is_empty())
    write_file("{file}", short_header + rows.join("\n"))
    for line, row in rows { submitted["{file}:{line + 2}"] = row }
  }

  submitted
}

// Where one entry ended up.
data ShownFate { address: Text, person: Text, outcome: Text, reason: Text }

fn add_fate(edit fates: Map<Text, ShownFate>, source: Str, take fate: ShownFate) {
  expect not fates.has(source)
  fates[source] = fate
}

fn fates_in_trace() -> Map<Text, ShownFate> {
  var fates = Map<Text, ShownFate>()
  for row in csv.rows(printed("trace"), ',')[1..] {
    fate = ShownFate { address: row[4], person: row[5], outcome: row[6], reason: row[7] }
    add_fate(edit fates, "{row[0]}:{row[1]}", fate)
  }

  fates
}

fn fates_in_sheet(view: Str, outcome: Str) -> Map<Text, ShownFate> {
  var fates = Map<Text, ShownFate>()
  for row in csv.rows(printed(view), ',')[1..] {
    for source in row[6].split(';') {
      add_fate(edit fates, source.trim(), ShownFate {
        address: row[0],
        person: row[1],
        outcome,
        reason: row[5],
      })
    }
  }

  fates
}

fn fates_in_report(report: Str) -> Map<Text, ShownFate> {
  var fates = Map<Text, ShownFate>()
  var fate = ShownFate { address: "", person: "", outcome: "", reason: "" }
  lines = report.lines()
  for at, line in lines {
    if not line.starts_with(" ") { fate.address = line }
    if line.starts_with("  Residents") { fate.outcome = "resident" }
    if line.starts_with("  Excluded") { fate.outcome = "excluded" }
    if line.starts_with("  To review") { fate.outcome = "review" }
    if line.strip_prefix("    Person ") is some(title) {
      fate.person = title.cut(':').0
      fate.reason = lines[at + 1].trim()
    }

    if line.strip_prefix("      - ") is some(entry) { add_fate(edit fates, entry.cut(',').0, fate) }
  }

  fates
}

fn people_among(fates: Map<Text, ShownFate>, outcome: Str) -> Int {
  Set.of(
    fates.values()
      .filter(fate => fate.outcome == outcome)
      .map(fate => "{fate.address}/{fate.person}")
  ).size
}

// No claim covers what's printed, so each view is checked against the rows that were submitted.
test "every view gives each entry the same fate, and its row bears that out" (drawn: Submission)
    with scenarios {
  with_tool(() => {
    submitted = submit(drawn)
    fates = fates_in_trace()
    expect Set.of(fates.keys()) == Set.of(submitted.keys())
    for source, fate in fates {
      row = submitted.get(source) else panic("the keys are the same")
      cells = row.split(',').list()
      is_flawed = cells.size != 6 or cells[..3].has("") or cells[4] == "old"
      expect is_flawed == fate.reason.starts_with("The entry needs correcting")
      if is_flawed { expect fate.outcome == "review" }
      if fate.outcome == "resident" { expect not row.ends_with("visitor") }
      if fate.outcome == "excluded" {
        expect submitted.any(
          (other, written) => fates.get(other) == fate and written.ends_with("visitor")
        )
      }
    }

    (view, outcome) = each(("residents", "resident"), ("reviews", "review"))
    var expected = copy fates
    expected.retain((_, fate) => fate.outcome == outcome)
    expect fates_in_sheet(view, outcome) == expected

    report = printed("report")
    expect fates_in_report(report) == fates
    expect report.contains(": {people_among(fates, "resident")} resident")
    expect report.ends_with(
      ", {people_among(fates, "excluded")} excluded, {people_among(fates, "review")} to review\n"
    )
  })
}

test "the order of the files never matters" (drawn: Submission) with scenarios {
  with_tool(() => {
    _ = submit(drawn)
    expect printed("report", "a b") == printed("report", "b a")
  })
}
