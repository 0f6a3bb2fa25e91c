// Which returns share a roster, and how its address is shown.
import csv
import server/scenarios { CommandResult, write_file }
import ../main { printed, run_on, short_header, with_tool }
import ../samples { count_everyone }
import ./messy_rows { Submission, messy_row }

test "a flat has one roster, however it's written" with scenarios {
  with_tool(() => {
    rows = """
      A,12 Oak Terrace Apt 2,Ann,Lee,,40,F,self
      B,12 Oak Ter #2,Ann,Lee,,40,F,self
      C,12 Oak Ter #3,Raj,Patel,,33,M,self
      """
    expect run_on(rows) == CommandResult {
      stdout: """
        12 Oak Terrace Apt 2
          Residents: 1
            Person 1: Ann Lee, age 40
              Lives here (rule on line 2)
              - a.csv:2, return A: Ann Lee, 40, F, self
              - a.csv:3, return B: Ann Lee, 40, F, self
              Merged a.csv:2 and a.csv:3 (same name; same age)

        12 Oak Ter #3
          Residents: 1
            Person 1: Raj Patel, age 33
              Lives here (rule on line 2)
              - a.csv:4, return C: Raj Patel, 33, M, self

        3 entries at 2 addresses: 2 residents, 0 excluded, 0 to review

        """,
    }
  })
}

test "people at five-digit flats are never merged" with scenarios {
  with_tool(() => {
    header = "return,address,given_name,family_name,age"
    rows = """
      A,12 Oak St Apt 10001,Ann,Lee,40
      B,12 Oak St #10001 62704,Ann,Lee,40
      C,12 Oak St Apt 10002,Ann,Lee,40
      D,12 Oak St 62704,Ann,Lee,40
      """
    expect csv.rows(run_on(rows, header, arguments: "--show residents").stdout, ',')[1..]
        .map(row => "{row[0]}: {row[6]}")
      == [
        "12 Oak St 62704: a.csv:5",
        "12 Oak St #10001 62704: a.csv:2; a.csv:3",
        "12 Oak St Apt 10002: a.csv:4",
      ]
  })
}

test "periods in C.R. neither split a household nor merge it with a neighbor" with scenarios {
  with_tool(() => {
    rows = """
      A,12 C.R. 33010,Ann,Lee,,40,F,self
      A,12 C.R. 33010,Tom,Lee,,9,M,son
      B,"12 CR 33010, 62704",Ann,Lee,,40,F,self
      C,12 C.R. 33020,Ann,Lee,,40,F,self
      """
    expect run_on(rows) == CommandResult {
      stdout: """
        12 C.R. 33010
          Residents: 2
            Person 1: Ann Lee, age 40
              Lives here (rule on line 2)
              - a.csv:2, return A: Ann Lee, 40, F, self
              - a.csv:4, return B: Ann Lee, 40, F, self
              Merged a.csv:2 and a.csv:4 (same name; same age)
            Person 2: Tom Lee, age 9
              Lives here (rule on line 2)
              - a.csv:3, return A: Tom Lee, 9, M, son

        12 C.R. 33020
          Residents: 1
            Person 1: Ann Lee, age 40
              Lives here (rule on line 2)
              - a.csv:5, return C: Ann Lee, 40, F, self

        4 entries at 2 addresses: 3 residents, 0 excluded, 0 to review

        """,
    }
  })
}

test "a ZIP code doesn't split a household" with scenarios {
  with_tool(() => {
    rows = """
      A,"12 Oak St, 62704",Ann,Lee,,40,F,self
      B,12 Oak St,Ann,Lee,,40,F,self
      """
    expect run_on(rows) == CommandResult {
      stdout: """
        12 Oak St, 62704
          Residents: 1
            Person 1: Ann Lee, age 40
              Lives here (rule on line 2)
              - a.csv:2, return A: Ann Lee, 40, F, self
              - a.csv:3, return B: Ann Lee, 40, F, self
              Merged a.csv:2 and a.csv:3 (same name; same age)

        2 entries at 1 address: 1 resident, 0 excluded, 0 to review

        """,
    }
  })
}

test "an address is shown in its commonest spelling, with or without a ZIP code" with scenarios {
  with_tool(() => {
    rows = """
      A,12 Oak St,Ann,Lee,1990-01-15,,F,self
      B,"12 Oak Street, 62704-1234",Ann,Lee,1990-01-15,,F,self
      C,12 Oak St,Bo,Kim,,25,M,self
      D,12 Oak St 62704.,Cy,Diaz,,70,M,self
      """
    expect run_on(rows, arguments: "--show residents") == CommandResult {
      stdout: """
        address,person,name,birth_date,age,reason,entries,matching
        "12 Oak St","1","Ann Lee","1990-01-15","40","Lives here (rule on line 2)","a.csv:2; a.csv:3","Merged a.csv:2 and a.csv:3 (same name; same birth date)"
        12 Oak St,2,Bo Kim,,25,Lives here (rule on line 2),a.csv:4,
        12 Oak St,3,Cy Diaz,,70,Lives here (rule on line 2),a.csv:5,

        """,
    }
  })
}

test "two ZIP codes make one address, but two towns don't" with scenarios {
  with_tool(() => {
    rows = """
      A,"12 Oak St, Springfield, IL 62704-1234",Ann,Lee,,40,F,self
      B,12 Oak St Springfield IL 62740,Ann,Lee,,40,F,self
      C,"12 Oak St, Chatham, IL 62704",Bo,Kim,,25,M,self
      """
    expect run_on(rows, arguments: "--show residents") == CommandResult {
      stdout: """
        address,person,name,birth_date,age,reason,entries,matching
        "12 Oak St, Chatham, IL 62704",1,Bo Kim,,25,Lives here (rule on line 2),a.csv:4,
        "12 Oak St, Springfield, IL 62704-1234","1","Ann Lee","","40","Lives here (rule on line 2)","a.csv:2; a.csv:3","Merged a.csv:2 and a.csv:3 (same name; same age)"

        """,
    }
  })
}

test "a number that isn't a ZIP code still tells addresses apart" with scenarios {
  with_tool(() => {
    rows = """
      A,10250 Oak St 62704,Ann,Lee,,40,F,self
      B,10250 Oak St,Ann,Lee,,40,F,self
      C,10252 Oak St 62704,Bo,Kim,,25,M,self
      D,"10252 Oak St, Salem 627041",Cy,Diaz,,70,M,self
      E,"10252 Oak St, Salem",Di,Fox,,33,F,self
      """
    expect run_on(rows, arguments: "--show residents") == CommandResult {
      stdout: """
        address,person,name,birth_date,age,reason,entries,matching
        "10250 Oak St 62704","1","Ann Lee","","40","Lives here (rule on line 2)","a.csv:2; a.csv:3","Merged a.csv:2 and a.csv:3 (same name; same age)"
        10252 Oak St 62704,1,Bo Kim,,25,Lives here (rule on line 2),a.csv:4,
        "10252 Oak St, Salem",1,Di Fox,,33,Lives here (rule on line 2),a.csv:6,
        "10252 Oak St, Salem 627041",1,Cy Diaz,,70,Lives here (rule on line 2),a.csv:5,

        """,
    }
  })
}

test "a ZIP code alone is no address" with scenarios {
  with_tool(() => {
    rows = """
      A,62704,Ann,Lee,,40,F,self
      B,62704-1234,Bo,Kim,,25,M,self
      """
    expect run_on(rows) == CommandResult {
      stdout: """
        (no address)
          Residents: 0
          To review: 2
            Person 1: Ann Lee, age 40
              The entry needs correcting: there's no address
              - a.csv:2, return A: Ann Lee, 40, F, self
            Person 2: Bo Kim, age 25
              The entry needs correcting: there's no address
              - a.csv:3, return B: Bo Kim, 25, M, self

        2 entries at 1 address: 0 residents, 0 excluded, 2 to review

        """,
    }
  })
}

test "nobody is counted or merged at NA or NULL" with scenarios {
  with_tool(() => {
    rows = """
      A,12 Oak St,Ann,Lee,,30,F,self
      B,NA,Ann,Lee,,30,F,self
      C,null,John,Smith,,40,M,self
      D,NA,John,Smith,,41,M,self
      """
    expect run_on(rows) == CommandResult {
      stdout: """
        (no address)
          Residents: 0
          To review: 3
            Person 1: Ann Lee, age 30
              The entry needs correcting: there's no address
              - a.csv:3, return B: Ann Lee, 30, F, self
            Person 2: John Smith, age 40
              The entry needs correcting: there's no address
              - a.csv:4, return C: John Smith, 40, M, self
            Person 3: John Smith, age 41
              The entry needs correcting: there's no address
              - a.csv:5, return D: John Smith, 41, M, self

        12 Oak St
          Residents: 1
            Person 1: Ann Lee, age 30
              Lives here (rule on line 2)
              - a.csv:2, return A: Ann Lee, 30, F, self

        4 entries at 2 addresses: 1 resident, 0 excluded, 3 to review

        """,
    }
  })
}

test "a decision finds its rows whatever their ZIP codes" with scenarios {
  with_tool(() => {
    rows = """
      A,"12 Oak St,62704",John,Smith,1968-03-12,,M,self
      B,12 Oak St,John,Smith,,,M,self
      """
    decisions = """
      same: Phoned the house
      - a.csv:2, return A: John Smith, 1968-03-12, M, self
      - a.csv:3, return B: John Smith, M, self
      """
    expect run_on(rows, decisions: decisions) == CommandResult {
      stdout: """
        12 Oak St,62704
          Residents: 1
            Person 1: John Smith, age 62, born 1968-03-12
              Lives here (rule on line 2)
              - a.csv:2, return A: John Smith, 1968-03-12, M, self
              - a.csv:3, return B: John Smith, M, self
              Merged a.csv:2 and a.csv:3 (Phoned the house; decision on line 1)

        2 entries at 1 address: 1 resident, 0 excluded, 0 to review

        """,
    }
  })
}

test "a rule sees an address's ZIP code" with scenarios {
  with_tool(() => {
    rules = "exclude when address is 12_oak_st_62704: Demolished\n{count_everyone}"
    header = "return,address,given_name,family_name,age"
    rows = """
      A,12 Oak St 62704,Ann,Lee,40
      B,12 Oak St,Bo,Kim,25
      """
    expect run_on(rows, header, rules, arguments: "--show trace") == CommandResult {
      stdout: """
        file,line,return,name,address,person,outcome,reason,matching
        a.csv,2,A,Ann Lee,12 Oak St 62704,1,excluded,Demolished (rule on line 2),
        a.csv,3,B,Bo Kim,12 Oak St 62704,2,resident,Lives here (rule on line 3),

        """,
    }
  })
}

// The trace, with each address in its plainest spelling.
fn trace_of(rows: [Text]) -> List<List<Text>> {
  write_file("a", short_header + rows.join("\n"))
  var traced = csv.rows(printed("trace", "a"), ',')
  for edit row in traced { row[4] = row[4].first_bytes(8).lower_ascii() }
  traced
}

test "ZIP codes on any of the rows change nobody's fate" (drawn: Submission) with scenarios {
  zip_codes: List<Text> = ["", " 62704", ", 62740", ",62704-1234."]
  var plain = List<Text>(), zipped = List<Text>()
  for picks in drawn {
    row = messy_row([picks[0], picks[1], picks[2], picks[3], picks[4]])
    if row.replace(",", "").is_empty() { continue }
    var cells = row.split(',').map(cell => "{cell}")
    cells[1] = "\"{cells[1]}{zip_codes[picks[5] % zip_codes.size]}\""
    plain.push(row)
    zipped.push(cells.join(","))
  }

  with_tool(() => { expect trace_of(zipped) == trace_of(plain) })
}

test "N. C. R. is NCR and N CR, and Oak Blvd is listed after Oak Bend" with scenarios {
  with_tool(() => {
    rows = """
      A,12 Oak Blvd,Ann,Lee,,40,F,self
      B,12 Oak Bend,Bo,Kim,,25,M,self
      C,12 N. C. R. 5,Cy,Diaz,,70,M,self
      D,12 NCR 5,Di,Fox,,33,F,self
      E,12 N CR #5,Raj,Patel,,50,M,self
      F,12 S CR 5,Eve,Novak,,19,F,self
      """
    expect run_on(rows, arguments: "--show trace") == CommandResult {
      stdout: """
        file,line,return,name,address,person,outcome,reason,matching
        a.csv,4,C,Cy Diaz,12 N. C. R. 5,1,resident,Lives here (rule on line 2),
        a.csv,5,D,Di Fox,12 N. C. R. 5,2,resident,Lives here (rule on line 2),
        a.csv,6,E,Raj Patel,12 N. C. R. 5,3,resident,Lives here (rule on line 2),
        a.csv,3,B,Bo Kim,12 Oak Bend,1,resident,Lives here (rule on line 2),
        a.csv,2,A,Ann Lee,12 Oak Blvd,1,resident,Lives here (rule on line 2),
        a.csv,7,F,Eve Novak,12 S CR 5,1,resident,Lives here (rule on line 2),

        """,
    }
  })
}
