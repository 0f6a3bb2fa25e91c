// Someone who would be a resident at two addresses.
import server/scenarios { CommandResult }
import ../main { run_on, with_tool }

test "a child who has a nickname at one home is reviewed at both" with scenarios {
  with_tool(() => {
    rows = """
      A,12 Oak St,Bob,Lee,2020-05-05,,M,son
      B,7 Elm St,Robert,Lee,2020-05-05,,M,son
      B,7 Elm St,Alice,Lee,2020-05-05,,F,daughter
      """
    expect run_on(rows) == CommandResult {
      stdout: """
        12 Oak St
          Residents: 0
          To review: 1
            Person 1: Bob Lee, age 9, born 2020-05-05
              Someone with this name and birth date would also be a resident at 7 Elm St (a.csv:3)
              - a.csv:2, return A: Bob Lee, 2020-05-05, M, son

        7 Elm St
          Residents: 1
            Person 2: Alice Lee, age 9, born 2020-05-05
              Lives here (rule on line 2)
              - a.csv:4, return B: Alice Lee, 2020-05-05, F, daughter
          To review: 1
            Person 1: Robert Lee, age 9, born 2020-05-05
              Someone with this name and birth date would also be a resident at 12 Oak St (a.csv:2)
              - a.csv:3, return B: Robert Lee, 2020-05-05, M, son

        3 entries at 2 addresses: 1 resident, 0 excluded, 2 to review

        """,
    }
  })
}

test "a child whose family name is cut short at one home is reviewed at both" with scenarios {
  with_tool(() => {
    rows = """
      A,12 Oak St,Ana,Garcia Lopez,2020-05-06,,F,daughter
      B,7 Elm St,Ana,Garcia,2020-05-06,,F,daughter
      """
    expect run_on(rows) == CommandResult {
      stdout: """
        12 Oak St
          Residents: 0
          To review: 1
            Person 1: Ana Garcia Lopez, age 9, born 2020-05-06
              Someone with this name and birth date would also be a resident at 7 Elm St (a.csv:3)
              - a.csv:2, return A: Ana Garcia Lopez, 2020-05-06, F, daughter

        7 Elm St
          Residents: 0
          To review: 1
            Person 1: Ana Garcia, age 9, born 2020-05-06
              Someone with this name and birth date would also be a resident at 12 Oak St (a.csv:2)
              - a.csv:3, return B: Ana Garcia, 2020-05-06, F, daughter

        2 entries at 2 addresses: 0 residents, 0 excluded, 2 to review

        """,
    }
  })
}

test "a child is reviewed at two homes despite a typo in the family name, but not another name"
    with scenarios {
  with_tool(() => {
    rows = """
      A,12 Oak St,Bob,Novak,2018-01-09,,M,son
      A,12 Oak St,Ana,Garcia Lopez,2020-05-06,,F,daughter
      B,7 Elm St,Robert,Novack,2018-01-09,,M,son
      B,7 Elm St,Ana,Garcia Ruiz,2020-05-06,,F,daughter
      """
    expect run_on(rows) == CommandResult {
      stdout: """
        12 Oak St
          Residents: 1
            Person 2: Ana Garcia Lopez, age 9, born 2020-05-06
              Lives here (rule on line 2)
              - a.csv:3, return A: Ana Garcia Lopez, 2020-05-06, F, daughter
          To review: 1
            Person 1: Bob Novak, age 12, born 2018-01-09
              Someone with this name and birth date would also be a resident at 7 Elm St (a.csv:4)
              - a.csv:2, return A: Bob Novak, 2018-01-09, M, son

        7 Elm St
          Residents: 1
            Person 2: Ana Garcia Ruiz, age 9, born 2020-05-06
              Lives here (rule on line 2)
              - a.csv:5, return B: Ana Garcia Ruiz, 2020-05-06, F, daughter
          To review: 1
            Person 1: Robert Novack, age 12, born 2018-01-09
              Someone with this name and birth date would also be a resident at 12 Oak St (a.csv:2)
              - a.csv:4, return B: Robert Novack, 2018-01-09, M, son

        4 entries at 2 addresses: 2 residents, 0 excluded, 2 to review

        """,
    }
  })
}

test "of several namesakes, the reason names the one whose name is closest" with scenarios {
  with_tool(() => {
    rows = """
      A,1 Oak St,Tom,Novack,2020-05-06,,M,son
      B,2 Oak St,Thomas,Novak,2020-05-06,,M,son
      C,3 Oak St,Tom,Novak,2020-05-06,,M,son
      D,4 Oak St,Tom,Novak,2020-05-06,,M,son
      """
    expect run_on(rows, arguments: "--show reviews") == CommandResult {
      stdout: """
        address,person,name,birth_date,age,reason,entries,matching
        1 Oak St,1,Tom Novack,2020-05-06,9,Someone with this name and birth date would also be a resident at 2 Oak St (a.csv:3),a.csv:2,
        2 Oak St,1,Thomas Novak,2020-05-06,9,Someone with this name and birth date would also be a resident at 3 Oak St (a.csv:4),a.csv:3,
        3 Oak St,1,Tom Novak,2020-05-06,9,Someone with this name and birth date would also be a resident at 4 Oak St (a.csv:5),a.csv:4,
        4 Oak St,1,Tom Novak,2020-05-06,9,Someone with this name and birth date would also be a resident at 3 Oak St (a.csv:4),a.csv:5,

        """,
    }
  })
}
