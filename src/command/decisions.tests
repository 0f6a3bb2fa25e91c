// What each of the clerk's decisions does, and when one is refused.
import csv
import server/scenarios { CommandResult, run_command, write_file }
import ../main { printed, refused, run_on, standard_header, with_situation, with_tool }
import ../samples { exclude_visitors }

test "a row that was keyed twice, or names nobody, can be voided" with scenarios {
  with_tool(() => {
    rows = """
      A,1 Oak St,Tom,Lee,,9,M,son
      A,1 Oak St,Tom,Lee,,9,M,son
      A,1 Oak St,Unknown,Lee,,,,
      B,1 Oak St,Tom,Lee,,9,M,brother
      """
    decisions = """
      void: Keyed twice
      - a.csv:2, return A: Tom Lee, 9, M, son
      void: Nobody else lives here
      - a.csv:4, return A: Unknown Lee
      """
    expect run_on(rows, decisions: decisions) == CommandResult {
      stdout: """
        1 Oak St
          Residents: 1
            Person 2: Tom Lee, age 9
              Lives here (rule on line 2)
              - a.csv:3, return A: Tom Lee, 9, M, son
              - a.csv:5, return B: Tom Lee, 9, M, brother
              Merged a.csv:3 and a.csv:5 (same name; same age)
          Excluded: 2
            Person 1: Tom Lee, age 9
              Keyed twice (decision on line 1)
              - a.csv:2, return A: Tom Lee, 9, M, son
            Person 3: Unknown Lee
              Nobody else lives here (decision on line 3)
              - a.csv:4, return A: Unknown Lee

        4 entries at 1 address: 1 resident, 2 excluded, 0 to review

        """,
    }
  })
}

test "twins on separate returns, and namesakes at two addresses, can be called different"
    with scenarios {
  with_tool(() => {
    rows = """
      A,1 Oak St,Jean,Lee,2020-05-05,,F,daughter
      B,1 Oak St,Joan,Lee,2020-05-05,,F,daughter
      C,2 Elm St,Maria,Garcia,1990-01-15,,F,self
      D,3 Ash St,Maria,Garcia,1990-01-15,,F,self
      """
    decisions = """
      different: Twins
      - a.csv:2, return A: Jean Lee, 2020-05-05, F, daughter
      - a.csv:3, return B: Joan Lee, 2020-05-05, F, daughter

      different: Met both
      - a.csv:5, return D: Maria Garcia, 1990-01-15, F, self
      - a.csv:4, return C: Maria Garcia, 1990-01-15, F, self
      """
    expect run_on(rows, decisions: decisions) == CommandResult {
      stdout: """
        1 Oak St
          Residents: 2
            Person 1: Jean Lee, age 9, born 2020-05-05
              Lives here (rule on line 2)
              - a.csv:2, return A: Jean Lee, 2020-05-05, F, daughter
              Not a.csv:3 (Twins; decision on line 1)
            Person 2: Joan Lee, age 9, born 2020-05-05
              Lives here (rule on line 2)
              - a.csv:3, return B: Joan Lee, 2020-05-05, F, daughter
              Not a.csv:2 (Twins; decision on line 1)

        2 Elm St
          Residents: 1
            Person 1: Maria Garcia, age 40, born 1990-01-15
              Lives here (rule on line 2)
              - a.csv:4, return C: Maria Garcia, 1990-01-15, F, self
              Not a.csv:5 (Met both; decision on line 5)

        3 Ash St
          Residents: 1
            Person 1: Maria Garcia, age 40, born 1990-01-15
              Lives here (rule on line 2)
              - a.csv:5, return D: Maria Garcia, 1990-01-15, F, self
              Not a.csv:4 (Met both; decision on line 5)

        4 entries at 3 addresses: 4 residents, 0 excluded, 0 to review

        """,
    }
  })
}

test "a possible duplicate is settled by calling two entries the same" with scenarios {
  with_tool(() => {
    rows = "D,12 Oak St,John,Smith,,,M,self"
    more_rows = """
      {standard_header}
      W,12 Oak St,John,Smith,1968-03-12,,M,self
      W,12 Oak St,John,Smith,1999-11-02,,M,son
      """
    write_file("b.csv", more_rows)
    decisions = """
      # Settled by phone
      same: Phoned the house
            - a.csv:2, return D: John Smith, M, self
            - b.csv:2, return W: John Smith, 1968-03-12, M, self
      """
    expect run_on(rows, decisions: decisions, arguments: "b.csv") == CommandResult {
      stdout: """
        12 Oak St
          Residents: 2
            Person 1: John Smith, age 62, born 1968-03-12
              Lives here (rule on line 2)
              - a.csv:2, return D: John Smith, M, self
              - b.csv:2, return W: John Smith, 1968-03-12, M, self
              Merged a.csv:2 and b.csv:2 (Phoned the house; decision on line 2)
            Person 2: John Smith, age 30, born 1999-11-02
              Lives here (rule on line 2)
              - b.csv:3, return W: John Smith, 1999-11-02, M, son

        3 entries at 1 address: 2 residents, 0 excluded, 0 to review

        """,
    }
  })
}

test "a 'same' joins whole people, whom the rules then decide" with scenarios {
  with_tool(() => {
    rows = """
      A,1 Oak St,Ann,Lee,,40,F,aunt,
      B,1 Oak St,Ann,Lee,,40,F,sister,
      C,1 Oak St,Sunny,Novak,,41,F,aunt,visitor
      """
    decisions = """
      same: She goes by both
      - a.csv:4, return C: Sunny Novak, 41, F, aunt
      - a.csv:3, return B: Ann Lee, 40, F, sister
      """
    expect run_on(rows, with_situation, exclude_visitors, decisions) == CommandResult {
      stdout: """
        1 Oak St
          Residents: 0
          Excluded: 1
            Person 1: Ann Lee, age 40
              Visitor (rule on line 2)
              - a.csv:2, return A: Ann Lee, 40, F, aunt
              - a.csv:3, return B: Ann Lee, 40, F, sister
              - a.csv:4, return C: Sunny Novak, 41, F, aunt
              Merged a.csv:2 and a.csv:3 (same name; same age)
              Merged a.csv:4 and a.csv:3 (She goes by both; decision on line 1)

        3 entries at 1 address: 0 residents, 1 excluded, 0 to review

        """,
    }
  })
}

test "a 'same' that would join two on one return is refused" with scenarios {
  with_tool(() => {
    rows = """
      A,1 Oak St,Tom,Lee,2020-05-05,,M,son
      B,1 Oak St,Tom,Lee,2020-05-05,,M,son
      B,1 Oak St,Eli,Novak,,8,M,stepson
      """
    decisions = """
      same: Sounded alike
      - a.csv:2, return A: Tom Lee, 2020-05-05, M, son
      - a.csv:4, return B: Eli Novak, 8, M, stepson
      """
    expect run_on(rows, decisions: decisions) == refused(
      "decisions.txt: line 1: one person would have a.csv:3 and a.csv:4, which are on one return"
    )
  })
}

test "a 'same' across two addresses is refused" with scenarios {
  with_tool(() => {
    write_file("d", "same: Why\n- b:4, return C: John Lee, 40\n- a:2, return A: John Lee, 40")
    expect run_command("--rules rules --decisions d a b")
      == refused("d: line 1: one person would have entries from two addresses")
  })
}

test "excluding a child at one home frees them at the other" with scenarios {
  with_tool(() => {
    rows = """
      A,1 Oak St,Bob,Lee,2020-05-05,,M,son,
      B,2 Elm St,Robert,Lee,2020-05-05,,M,son,
      C,3 Ash St,Ruth,Baker,,84,F,mother,visitor
      D,3 Ash St,Ruth,Baker,,84,F,mother,usual
      """
    decisions = """
      exclude: Weekends only
      - a.csv:3, return B: Robert Lee, 2020-05-05, M, son
      resident: Moved in last year
      - a.csv:5, return D: Ruth Baker, 84, F, mother
      """
    expect run_on(rows, with_situation, exclude_visitors, decisions) == CommandResult {
      stdout: """
        1 Oak St
          Residents: 1
            Person 1: Bob Lee, age 9, born 2020-05-05
              Lives here (rule on line 3)
              - a.csv:2, return A: Bob Lee, 2020-05-05, M, son

        2 Elm St
          Residents: 0
          Excluded: 1
            Person 1: Robert Lee, age 9, born 2020-05-05
              Weekends only (decision on line 1)
              - a.csv:3, return B: Robert Lee, 2020-05-05, M, son

        3 Ash St
          Residents: 1
            Person 1: Ruth Baker, age 84
              Moved in last year (decision on line 3)
              - a.csv:4, return C: Ruth Baker, 84, F, mother
              - a.csv:5, return D: Ruth Baker, 84, F, mother
              Merged a.csv:4 and a.csv:5 (same name; same age)

        4 entries at 3 addresses: 2 residents, 1 excluded, 0 to review

        """,
    }
  })
}

test "a child who's decided to live at one home is reviewed while the other claims them"
    with scenarios {
  with_tool(() => {
    rows = """
      A,1 Oak St,Bob,Lee,2020-05-05,,M,son
      B,2 Elm St,Bob,Lee,2020-05-05,,M,son
      """
    decisions = """
      # The other home hasn't answered the phone.

      resident: His mother says so
      - a.csv:2, return A: Bob Lee, 2020-05-05, M, son
      """
    expect run_on(rows, decisions: decisions) == CommandResult {
      stdout: """
        1 Oak St
          Residents: 0
          To review: 1
            Person 1: Bob Lee, age 9, born 2020-05-05
              Someone with this name and birth date would also be a resident at 2 Elm St (a.csv:3)
              - a.csv:2, return A: Bob Lee, 2020-05-05, M, son

        2 Elm St
          Residents: 0
          To review: 1
            Person 1: Bob Lee, age 9, born 2020-05-05
              Someone with this name and birth date would also be a resident at 1 Oak St (a.csv:2)
              - a.csv:3, return B: Bob Lee, 2020-05-05, M, son

        2 entries at 2 addresses: 0 residents, 0 excluded, 2 to review

        """,
      stderr: "roster: warning: decisions.txt: line 3: a.csv:2 is still reviewed: Someone with this name and birth date would also be a resident at 2 Elm St (a.csv:3)\n",
    }
  })
}

test "a decision can make someone a resident at a second address, who's reviewed at both"
    with scenarios {
  with_tool(() => {
    header = "return,address,given_name,family_name,birth_date,situation"
    rows = """
      A,1 Oak St,Bob,Lee,2020-05-05,visitor
      B,2 Elm St\u{1b}[31m,Bob,Lee,2020-05-05,
      """
    result = run_on(
      rows,
      header,
      exclude_visitors,
      "resident: Why\n- a.csv:2, return A: Bob Lee, 2020-05-05",
    )
    expect result.stdout.ends_with("0 residents, 0 excluded, 2 to review\n")
    expect result.stderr.starts_with("roster: warning: decisions.txt: line 1: a.csv:2 is still")
    expect not result.stderr.contains("\u{1b}")
  })
}

test "a decision about a row that has moved is refused" with scenarios {
  with_tool(() => {
    rows = """
      W,12 Oak St,John,Smith,1999-11-02,,M,son
      W,12 Oak St,John,Smith,1968-03-12,,M,self
      """
    decisions = """
      # Pasted before the rows were sorted.
      exclude: Moved out in March
      - a.csv:3, return W: John Smith, 1999-11-02, M, son
      """
    expect run_on(rows, decisions: decisions) == refused(
      "decisions.txt: line 2: no entry in this run has the line '- a.csv:3, return W: John Smith, 1999-11-02, M, son'"
    )
  })
}

test "decisions are shown in CSV too" with scenarios {
  with_tool(() => {
    write_file(
      "d",
      """
        same: Phoned
        - b:3, return B: Bo Day
        - a:3, return A: Bo Day, 70
        resident: Moved in
        - b:3, return B: Bo Day
        different: Met both
        - b:4, return C: John Lee, 40
        - b:3, return B: Bo Day
        """,
    )
    notes =
      "Merged b:3 and a:3 (Phoned; decision on line 1). Not b:4 (Met both; decision on line 6)"
    reason = "Moved in (decision on line 4)"
    expect csv.rows(printed("residents", "a b --decisions d"), ',')[2]
      == ["1 Oak Street", "2", "Bo Day", "", "70", reason, "a:3; b:3", notes]
    expect csv.rows(printed("trace", "b a --decisions d"), ',')[4]
      == ["b", "3", "B", "Bo Day", "1 Oak Street", "2", "resident", reason, notes]
    expect csv.rows(printed("reviews", "a b --decisions d"), ',').size == 1
  })
}

test "a 'same' can settle a doubt by joining someone who is called different" with scenarios {
  with_tool(() => {
    rows = """
      A,12 Oak St,Ann,Lee,,40,F,self
      B,12 Oak St,Ann,Lee,,40,F,aunt
      C,12 Oak St,Sunny,Novak,,43,F,aunt
      D,12 Oak St,Ann,Lee,,,F,niece
      """
    decisions = """
      different: Met both
      - a.csv:4, return C: Sunny Novak, 43, F, aunt
      - a.csv:5, return D: Ann Lee, F, niece
      same: She goes by both
      - a.csv:4, return C: Sunny Novak, 43, F, aunt
      - a.csv:2, return A: Ann Lee, 40, F, self
      """
    expect run_on(rows, decisions: decisions) == CommandResult {
      stdout: """
        12 Oak St
          Residents: 2
            Person 1: Ann Lee, age 40
              Lives here (rule on line 2)
              - a.csv:2, return A: Ann Lee, 40, F, self
              - a.csv:3, return B: Ann Lee, 40, F, aunt
              - a.csv:4, return C: Sunny Novak, 43, F, aunt
              Merged a.csv:2 and a.csv:3 (same name; same age)
              Not a.csv:5 (Met both; decision on line 1)
              Merged a.csv:4 and a.csv:2 (She goes by both; decision on line 4)
            Person 2: Ann Lee
              Lives here (rule on line 2)
              - a.csv:5, return D: Ann Lee, F, niece
              Not a.csv:4 (Met both; decision on line 1)

        4 entries at 1 address: 2 residents, 0 excluded, 0 to review

        """,
    }
  })
}
