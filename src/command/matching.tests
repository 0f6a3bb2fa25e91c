// Who is merged or reviewed at one address.
import server/scenarios { CommandResult }
import ../main { run_on, with_tool }

test "a repeated row that gives only an age is reviewed" with scenarios {
  with_tool(() => {
    rows = """
      A,12 Oak St,Tom,Lee,,40,M,self
      A,12 Oak St,Tom,Lee,,9,M,son
      A,12 Oak St,Tom,Lee,,9,M,son
      """
    expect run_on(rows) == CommandResult {
      stdout: """
        12 Oak St
          Residents: 2
            Person 1: Tom Lee, age 40
              Lives here (rule on line 2)
              - a.csv:2, return A: Tom Lee, 40, M, self
            Person 2: Tom Lee, age 9
              Lives here (rule on line 2)
              - a.csv:3, return A: Tom Lee, 9, M, son
              May be person 3 (same name; same age; same return id)
          To review: 1
            Person 3: Tom Lee, age 9
              Possible duplicate, neither merged nor counted
              - a.csv:4, return A: Tom Lee, 9, M, son
              May be person 2 (same name; same age; same return id)

        3 entries at 1 address: 2 residents, 0 excluded, 1 to review

        """,
    }
  })
}

test "a child whose relationship is given backwards is reviewed" with scenarios {
  with_tool(() => {
    rows = """
      A,12 Oak St,Ann,Lee,,40,,self
      A,12 Oak St,Tom,Lee,2020-05-05,,,son
      B,12 Oak St,Ann,Lee,,40,,self
      B,12 Oak St,Tom,Novak,2020-05-05,,,mother
      """
    expect run_on(rows) == CommandResult {
      stdout: """
        12 Oak St
          Residents: 2
            Person 1: Ann Lee, age 40
              Lives here (rule on line 2)
              - a.csv:2, return A: Ann Lee, 40, self
              - a.csv:4, return B: Ann Lee, 40, self
              Merged a.csv:2 and a.csv:4 (same name; same age)
            Person 2: Tom Lee, age 9, born 2020-05-05
              Lives here (rule on line 2)
              - a.csv:3, return A: Tom Lee, 2020-05-05, son
              May be person 3 (part of the name matches; same birth date; different generations of the family; different sexes)
          To review: 1
            Person 3: Tom Novak, age 9, born 2020-05-05
              Possible duplicate, neither merged nor counted
              - a.csv:5, return B: Tom Novak, 2020-05-05, mother
              May be person 2 (part of the name matches; same birth date; different generations of the family; different sexes)

        4 entries at 1 address: 2 residents, 0 excluded, 1 to review

        """,
    }
  })
}

test "a man whose names are in the wrong columns is reviewed" with scenarios {
  with_tool(() => {
    rows = """
      A,12 Oak St,John Paul,Smith,1968-03-12,,M,self
      B,12 Oak St,Smith,John,1968-03-12,,M,self
      C,12 Oak St,Paul,Novak,,30,M,self
      """
    expect run_on(rows) == CommandResult {
      stdout: """
        12 Oak St
          Residents: 2
            Person 1: John Paul Smith, age 62, born 1968-03-12
              Lives here (rule on line 2)
              - a.csv:2, return A: John Paul Smith, 1968-03-12, M, self
              May be person 2 (the names share a word; same birth date)
            Person 3: Paul Novak, age 30
              Lives here (rule on line 2)
              - a.csv:4, return C: Paul Novak, 30, M, self
          To review: 1
            Person 2: Smith John, age 62, born 1968-03-12
              Possible duplicate, neither merged nor counted
              - a.csv:3, return B: Smith John, 1968-03-12, M, self
              May be person 1 (the names share a word; same birth date)

        3 entries at 1 address: 2 residents, 0 excluded, 1 to review

        """,
    }
  })
}

test "NA is no given name, but Na is one, and Null is a family name" with scenarios {
  with_tool(() => {
    rows = """
      A,12 Oak St,Na,Li,,40,F,self
      A,12 Oak St,Chris,Null,,42,M,husband
      A,12 Oak St,NA,Li,,9,M,son
      A,12 Oak St,Name unknown,Day,,70,F,mother
      """
    expect run_on(rows) == CommandResult {
      stdout: """
        12 Oak St
          Residents: 2
            Person 1: Na Li, age 40
              Lives here (rule on line 2)
              - a.csv:2, return A: Na Li, 40, F, self
            Person 2: Chris Null, age 42
              Lives here (rule on line 2)
              - a.csv:3, return A: Chris Null, 42, M, husband
          To review: 2
            Person 3: NA Li, age 9
              The entry needs correcting: there's no given name
              - a.csv:4, return A: NA Li, 9, M, son
            Person 4: Name unknown Day, age 70
              The entry needs correcting: there's no given name
              - a.csv:5, return A: Name unknown Day, 70, F, mother

        4 entries at 1 address: 2 residents, 0 excluded, 2 to review

        """,
    }
  })
}
