// These tests run the real main on a simulated machine.
import server/scenarios { CommandResult, run_command, write_file }

const header = "return,address,given_name,family_name,age,situation\n"

fn with_tool(scene: fn()) {
  scenarios.run(main, autostart: false, () => {
    write_file(
      "rules",
      """
        census day 2030-04-01
        exclude when situation is visitor: Visitor
        resident otherwise: Lives here
        """,
    )
    write_file("a", header + "A,1 Oak Street,John,Lee,40,\nA,1 Oak Street,Bo,Day,70,visitor\n")
    write_file(
      "b",
      header + "B,1 oak st,Jon,Lee,40,\nB,1 oak st,Bo,Day,,\nC,2 Oak St,John,Lee,40,\n",
    )
    scene()
  })
}

fn refused(message: Str) -> CommandResult {
  CommandResult { exit_code: 2, stderr: "roster: {message}\n" }
}

test "the report has a roster for each address, whatever the order of the files" with scenarios {
  with_tool(() => {
    expect run_command(each("--rules rules a b", "b a --rules rules")) == CommandResult {
      stdout: """
        1 Oak Street
          Residents: 1
            Person 1: John Lee, age 40
              Lives here (rule on line 3)
              - a:2, return A: John Lee, 40
              - b:2, return B: Jon Lee, 40
              Merged a:2 and b:2 (name differs by a typo, nickname or order; same age)
          Excluded: 1
            Person 2: Bo Day, age 70
              Visitor (rule on line 2)
              - a:3, return A: Bo Day, 70
              May be person 3 (same name; no birth date or age to compare)
          To review: 1
            Person 3: Bo Day
              Possible duplicate, neither merged nor counted
              - b:3, return B: Bo Day
              May be person 2 (same name; no birth date or age to compare)

        2 Oak St
          Residents: 1
            Person 1: John Lee, age 40
              Lives here (rule on line 3)
              - b:4, return C: John Lee, 40

        5 entries at 2 addresses: 2 residents, 1 excluded, 1 to review

        """,
    }
  })
}

test "a file with no rows has no rosters" with scenarios {
  with_tool(() => {
    write_file("a", header)
    expect run_command("--rules rules a") == CommandResult {
      stdout: "0 entries at 0 addresses: 0 residents, 0 excluded, 0 to review\n",
    }
  })
}

test "an unusable file stops the run before anything is reported" with scenarios {
  with_tool(() => {
    write_file("latin", [u8(0xe9)])
    write_file("short", "return,address,given_name,family_name\n")
    expect run_command("--rules rules a x") == refused("x: no such file or folder")
    expect run_command("--rules rules a a") == refused("a: it's named twice")
    expect run_command("--rules rules a rules") == refused("rules: there's no column named return")
    expect run_command("--rules a b")
      == refused("a: line 1: a rule starts with 'resident', 'exclude' or 'review'")
    expect run_command("--rules rules short")
      == refused("rules: line 2: no file has a column named situation")
    expect run_command("--rules rules latin").exit_code == 2
    expect run_command("--rules rules").exit_code == 2
  })
}

test "a column that nothing uses gets a warning" with scenarios {
  with_tool(() => {
    write_file("a", "dob," + header)
    result = run_command("--rules rules a")
    expect result.exit_code == 0
    expect result.stderr == "roster: warning: the column dob is ignored, as no rule uses it\n"
  })
}

test "an entry with no address is reported, and can't control the terminal" with scenarios {
  with_tool(() => {
    write_file("a", header + "A,,Al\u{1b}[2J,Lee,,\n")
    output = run_command("--rules rules a").stdout
    expect output.starts_with("(no address)\n  Residents: 0\n  To review: 1\n")
    expect not output.contains("\u{1b}")
  })
}
