// How residence rules are read and applied, and the warnings about their words.
import server/scenarios { CommandResult }
import ../main { refused, run_on, standard_header, with_situation, with_tool }

test "a rule for a sex takes its initial too" with scenarios {
  with_tool(() => {
    rules = """
      resident when sex is female: A woman who lives here
      resident when sex is male: A man who lives here
      """
    rows = """
      A,12 Oak St,Ann,Lee,,40,F,self
      A,12 Oak St,Tom,Lee,,9,M,son
      B,12 Oak St,Ann,Lee,,40,female,self
      """
    expect run_on(rows, rules: rules) == CommandResult {
      stdout: """
        12 Oak St
          Residents: 2
            Person 1: Ann Lee, age 40
              A woman who lives here (rule on line 2)
              - a.csv:2, return A: Ann Lee, 40, F, self
              - a.csv:4, return B: Ann Lee, 40, female, self
              Merged a.csv:2 and a.csv:4 (same name; same age)
            Person 2: Tom Lee, age 9
              A man who lives here (rule on line 3)
              - a.csv:3, return A: Tom Lee, 9, M, son

        3 entries at 1 address: 2 residents, 0 excluded, 0 to review

        """,
    }
  })
}

test "a rule with a comma between its words is refused" with scenarios {
  with_tool(() => {
    rules = """
      exclude when situation is visitor,student: Lives elsewhere
      resident otherwise: Lives here
      """
    rows = """
      A,12 Oak St,Ann,Lee,,40,F,self,
      A,12 Oak St,Ruth,Day,,70,F,mother,visitor
      """
    expect run_on(rows, with_situation, rules)
      == refused("rules.txt: line 2: after 'is', put single words with 'or' between them")
  })
}

test "a misspelled word in a rule gets a warning, and changes nothing else" with scenarios {
  with_tool(() => {
    rules = """
      exclude when situation is vistor: Lives elsewhere
      resident otherwise: Lives here
      """
    rows = """
      A,12 Oak St,Ann,Lee,,40,F,self,
      A,12 Oak St,Ruth,Day,,70,F,mother,visitor
      """
    expect run_on(rows, with_situation, rules) == CommandResult {
      stdout: """
        12 Oak St
          Residents: 2
            Person 1: Ann Lee, age 40
              Lives here (rule on line 3)
              - a.csv:2, return A: Ann Lee, 40, F, self
            Person 2: Ruth Day, age 70
              Lives here (rule on line 3)
              - a.csv:3, return A: Ruth Day, 70, F, mother

        2 entries at 1 address: 2 residents, 0 excluded, 0 to review

        """,
      stderr: "roster: warning: rules.txt: line 2: no entry's situation is 'vistor'\n",
    }
  })
}

// A word in a rule, and the cells from birth_date on of the rows that have it as an answer.
table Sought   | column: Str    | word: Str      | found_in: Str {
  visitor      | "situation"    | "visitor"      | ",,,,visitor|,old,,,VISITOR"
  student      | "situation"    | "student-away" | ",,,,Student away"
  short_stay   | "situation"    | "<6_months"    | ",,,,< 6 months"
  long_stay    | "situation"    | ">6_months"    | ""
  other_column | "situation"    | "female"       | ""
  female       | "sex"          | "female"       | ",,F,,|,,female,,"
  f            | "sex"          | "f"            | ",,F,,|,,female,,"
  implied_sex  | "sex"          | "male"         | ""
  son          | "relationship" | "son"          | ",,,son,"
  age          | "age"          | "17"           | "2012-04-02,18,,,|,17,,,"
  written_age  | "age"          | "18"           | ""
}

type FewWords = List<(Sought, Sought, Bool)> where it.size <= 6
type FewRows = List<u8> where it.size <= 20

test "each word in the rules gets a warning just if it's no entry's answer" (
  drawn: FewWords,
  picks: FewRows,
) with scenarios {
  known = Sought.all
    .flat_map(word => word.found_in.split('|').map(row => "{row}"))
    .filter(row => row != "")
  rows = picks.map(pick => known[pick % known.size])
  var rules = "", expected = ""
  for at, (first, second, is_negated) in drawn {
    verb = if is_negated { "is not" } else { "is" }
    rules.add("review when {first.column} is {first.word} and ")
    rules.add("{second.column} {verb} blank or {second.word}: Why\n")
    for word in Set.of([first, second]) {
      if rows.any(row => word.found_in.split('|').has(row)) { continue }
      expected.add("roster: warning: rules.txt: line {at + 2}: ")
      expected.add("no entry's {word.column} is '{word.word}'\n")
    }
  }

  with_tool(() => {
    result = run_on(
      rows.map(row => "A,1 Oak St,Al,Lee,{row}").join("\n"),
      header: with_situation,
      rules: rules + "resident when situation is blank: Lives here",
    )
    expect result.exit_code == 0
    expect result.stderr == expected
  })
}

test "a bare CR can't hide a rule in a comment" with scenarios {
  with_tool(() => {
    rules = "# Children\rexclude when age < 18: A child\nresident otherwise: Lives here"
    rows = """
      A,12 Oak St,Ann,Lee,,40,F,self
      A,12 Oak St,Tom,Lee,,9,M,son
      """
    expect run_on(rows, rules: rules)
      == refused("rules.txt: line 2: lines have to end in LF or CR LF")
  })
}

test "someone whom no rule settles is reviewed, and the reason says why" with scenarios {
  with_tool(() => {
    rules = """
      resident when nights > 182: Mostly here
      exclude when nights < 182: Mostly away
      """
    rows = """
      A,12 Oak St,Tom,Lee,,9,M,son,183
      A,12 Oak St,Eve,Lee,,7,F,daughter,182
      A,12 Oak St,Raj,Lee,,5,M,son,181
      A,12 Oak St,Ruth,Lee,,3,F,daughter,
      A,12 Oak St,Cy,Lee,,1,M,son,half
      """
    header = "{standard_header},nights"
    expect run_on(rows, header, rules, arguments: "--show trace") == CommandResult {
      stdout: """
        file,line,return,name,address,person,outcome,reason,matching
        a.csv,2,A,Tom Lee,12 Oak St,1,resident,Mostly here (rule on line 2),
        a.csv,3,A,Eve Lee,12 Oak St,2,review,No residence rule applies,
        a.csv,4,A,Raj Lee,12 Oak St,3,excluded,Mostly away (rule on line 3),
        a.csv,5,A,Ruth Lee,12 Oak St,4,review,The rule on line 2 can't be decided: no return gives nights,
        a.csv,6,A,Cy Lee,12 Oak St,5,review,The rule on line 2 can't be decided: nights isn't a whole number (half),

        """,
    }
  })
}
