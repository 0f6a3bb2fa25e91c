// These tests run the real main on a simulated machine. Those here are about the options and the
// files that they name. command/ has a file for each other subject, which uses the helpers here.
import server/scenarios { CommandResult, run_command, start_command, write_file }
import ./samples { count_everyone, exclude_visitors, rules_file }

pub const short_header = "return,address,given_name,family_name,age,situation\n"
pub const standard_header = "return,address,given_name,family_name,birth_date,age,sex,relationship"
pub const with_situation = "{standard_header},situation"

// The machine starts with the files "rules", "a" and "b".
pub fn with_tool(scene: fn()) {
  scenarios.run(main, autostart: false, () => {
    write_file("rules", rules_file(exclude_visitors))
    write_file(
      "a",
      short_header + "A,1 Oak Street,John,Lee,40,\nA,1 Oak Street,Bo,Day,70,visitor\n",
    )
    write_file(
      "b",
      short_header + "B,1 oak st,Jon,Lee,40,\nB,1 oak st,Bo,Day,,\nC,2 Oak St,John,Lee,40,\n",
    )
    scene()
  })
}

// Runs on a.csv, which has these rows. They start on line 2, and so do the rules.
pub fn run_on(
  rows: Str,
  header: Str = standard_header,
  rules: Str = count_everyone,
  decisions: Str? = none,
  arguments: Str = "",
) -> CommandResult {
  write_file("rules.txt", rules_file(rules))
  write_file("a.csv", "{header}\n{rows}\n")
  var options = "--rules rules.txt"
  if decisions is some(text) {
    write_file("decisions.txt", "{text}\n")
    options.add(" --decisions decisions.txt")
  }

  run_command("{options} a.csv {arguments}")
}

pub fn printed(view: Str, files: Str = "a b") -> Text {
  result = run_command("--rules rules --show {view} {files}")
  expect result.exit_code == 0
  result.stdout
}

pub const no_visitors = "roster: warning: rules: line 2: no entry's situation is 'visitor'\n"

pub fn refused(message: Str) -> CommandResult {
  CommandResult { exit_code: 2, stderr: "roster: {message}\n" }
}

test "a second file of decisions or rules is refused" with scenarios {
  with_tool(() => {
    rows = """
      A,12 Oak St,Ann,Lee,,40,F,self
      A,12 Oak St,Tom,Lee,,9,M,son
      """
    write_file("mon.txt", "exclude: Moved\n- a.csv:2, return A: Ann Lee, 40, F, self\n")
    write_file("tue.txt", "exclude: Moved\n- a.csv:3, return A: Tom Lee, 9, M, son\n")
    write_file("more.txt", rules_file("exclude otherwise: Moved"))
    (option, arguments) = each(
      ("--decisions", "--decisions mon.txt --decisions tue.txt"),
      ("--decisions", "--decisions=mon.txt --show trace --show report --decisions=mon.txt"),
      ("--rules", "--rules more.txt"),
      ("--rules", "--rules=rules.txt"),
    )
    result = run_on(rows, arguments: arguments)
    expect result.exit_code == 2 and result.stdout == ""
    expect result.stderr.contains("{option} was given twice")
  })
}

test "of several views, the last is shown" with scenarios {
  with_tool(() => {
    expect printed("reviews", "a b --show trace") == printed("trace")
  })
}

test "an unusable file stops the run before anything is reported" with scenarios {
  with_tool(() => {
    write_file("latin", [u8(0xe9)])
    write_file("short", "return,address,given_name,family_name\n")
    expect run_command("--rules rules a x") == refused("x: no such file or folder")
    expect run_command("--rules rules a a") == refused("a: it's named twice")
    expect run_command("--rules rules a b ./a") == refused("./a: it's named twice")
    expect run_command("--rules rules a rules") == refused("rules: there's no column named return")
    expect run_command("--rules a b")
      == refused("a: line 1: a rule starts with 'resident', 'exclude' or 'review'")
    expect run_command("--rules rules short")
      == refused("rules: line 2: no file has a column named situation")
    expect run_command("--rules rules latin").exit_code == 2
    expect run_command("--rules rules").exit_code == 2
  })
}

test "a header further down isn't counted as a resident" with scenarios {
  with_tool(() => {
    write_file("a", "return,address,given_name,family_name\nA,x,Ann,Lee\n".repeat(2))
    expect run_command("--rules rules a b")
      == refused("a: line 3: there's a second header, so name each file separately")
  })
}

test "a column that nothing uses gets a warning" with scenarios {
  with_tool(() => {
    write_file("a", "dob," + short_header)
    result = run_command("--rules rules a")
    expect result.exit_code == 0
    expect result.stderr
      == "roster: warning: the column dob is ignored, as no rule uses it\n" + no_visitors
  })
}

test "a file with no decisions changes nothing" with scenarios {
  with_tool(() => {
    write_file("decisions", each("", "# Nothing yet\n\n"))
    command = "--rules rules a b --show {each(View.all).name}"
    expect run_command("{command} --decisions decisions") == run_command(command)
  })
}

test "an unusable file of decisions stops the run" with scenarios {
  with_tool(() => {
    command = "--rules rules a b --decisions d --show {each(View.all).name}"
    expect run_command(command) == refused("d: no such file or folder")
    write_file("d", [u8(0xe9)])
    expect run_command(command) == refused("d: it isn't UTF-8 text")
    write_file("d", "\n- a:2, return A: John Lee, 40")
    expect run_command(command) == refused("d: line 2: this line belongs to no decision")
  })
}

test "a file of decisions whose lines end in a bare CR isn't taken for one comment" with scenarios {
  with_tool(() => {
    write_file("d", "# Monday\rexclude: Moved\r- a:2, return A: John Lee, 40\r")
    expect run_command("--rules rules --decisions d a")
      == refused("d: line 1: lines have to end in LF or CR LF")
  })
}

test "rules and decisions may have a byte-order mark, CR LF, blank lines and comments"
    with scenarios {
  with_tool(() => {
    write_file(
      "rules.txt",
      "\u{feff}# District 4\r\ncensus day 2030-04-01\r\n\r\n  # Everyone\r\n{count_everyone}\r\n",
    )
    write_file(
      "a.csv",
      "{standard_header}\nA,12 Oak St,Ann,Lee,,40,F,self\nA,12 Oak St,Tom,Lee,,9,M,son\n",
    )
    write_file(
      "decisions.txt",
      "\u{feff}# Monday\r\n\u{a0}\r\n  EXCLUDE: Phoned at 10:30\r\n\u{a0}# From the report\r\n"
        + "\u{a0} - a.csv:3, return A: Tom Lee, 9, M, son\r\n",
    )
    result = run_command("--rules rules.txt --decisions decisions.txt --show trace a.csv")
    expect result == CommandResult {
      stdout: """
        file,line,return,name,address,person,outcome,reason,matching
        a.csv,2,A,Ann Lee,12 Oak St,1,resident,Lives here (rule on line 5),
        a.csv,3,A,Tom Lee,12 Oak St,2,excluded,Phoned at 10:30 (decision on line 3),

        """,
    }
  })
}

test "a reader that goes away, as head does, ends the run quietly" with scenarios {
  with_tool(() => {
    process = start_command("--rules rules a b")
    process.close_output()
    expect process.wait_for_exit(1m) == 141
  })
}
