// These tests run the real main on a simulated machine.
import json
import server/scenarios {
  CommandResult, check_all_or_nothing, check_concurrent, read_file, run_command, write_file,
}
import ./fixtures { headings, rules }

const lessons = "{headings}Ann,1,2026-12-01,,,4,\nAnn,2,2026-12-08,dark;rain,5,,\n"
const command = "rules cards --as-of 2027-01-07"

fn with_tool(scene: fn()) {
  scenarios.run(main, autostart: false, files: [("rules", rules), ("cards", lessons)], scene)
}

fn refused(exit_code: u8, messages: [Text]) -> CommandResult {
  CommandResult { exit_code, stderr: messages.map(line => "learner-progress: {line}\n").join("") }
}

test "a credit is printed with its lessons" with scenarios {
  stdout = """
    Progress on the new syllabus, as of 2027-01-07

    Ann
      Credited
        Night junctions: Practising
          lesson 2 (2026-12-08): junctions marked 5, dark
          lesson 1 (2026-12-01): mirrors marked 4

    """
  with_tool(() => { expect run_command(command) == CommandResult { stdout } })
}

test "every skill without credit is accounted for, new or old" with scenarios {
  stdout = """
    Progress on the new syllabus, as of 2027-01-07

    Ann
      To reassess
        Night junctions
          no one lesson has junctions and dark
          there's no mark for mirrors
      No evidence on the cards
        Sat nav
      Counts toward nothing
        junctions: at best 5, in lesson 1 (2026-12-01)
          only used by what isn't credited: Night junctions
        reversing: at best 2, in lesson 1 (2026-12-01)
          no new skill uses it

    Bo
      No evidence on the cards
        Night junctions
        Sat nav

    """
  with_tool(() => {
    write_file("rules", "{rules}\nnew skill: Sat nav")
    write_file("cards", "{headings}Ann,1,2026-12-01,,5,,2\nBo,1,2026-12-01,dark,,,\n")
    expect run_command(command) == CommandResult { stdout }
  })
}

test "the day of the move is today unless it's given" with scenarios {
  with_tool(() => {
    write_file("cards", headings)
    stdout = "Progress on the new syllabus, as of {time.date(Clock.now())}\n"
    expect run_command("rules cards") == CommandResult { stdout }
  })
}

test "mistakes are reported with their places, and no records are printed" with scenarios {
  with_tool(() => {
    write_file("more", "{headings}Bo,1,2026-12-01,fog,,,\nAnn,2,2026-12-09,,,,\n")
    expect run_command("{command} more") == refused(1, [
      "more, row 2: 'fog' isn't one of the conditions",
      "more, row 3: Ann already has a lesson 2, in row 3 of cards",
    ])

    write_file("rules", "\nskill: Parking")
    expect run_command(command) == refused(1, ["rules, line 2: there's no setting called 'skill'"])
    write_file("rules", "")
    expect run_command(command) == refused(1, ["rules: there's no 'new grades' line"])
  })
}

test "a wrong command line or an unreadable file exits with 2" with scenarios {
  with_tool(() => {
    expect run_command("{command} x") == refused(2, ["\"x\": no such file or folder"])
    expect run_command("rules").exit_code == 2
    expect run_command("rules cards --as-of 2027-02-30").exit_code == 2
  })
}

test "a name can't send commands to the terminal" with scenarios {
  with_tool(() => {
    write_file("cards", "{headings}A\u{1b}[2Jnn,1,2026-12-01,,,,")
    expect run_command(command).stdout.contains("\nA\u{fffd}[2Jnn\n")
  })
}

test "the records can be written as JSON" with scenarios {
  expected = `{"as_of":"2027-01-07","learners":[{"learner":"Ann",`
    + `"credited":[{"skill":"Night junctions","grade":"Learning","evidence":[`
    + `{"lesson":"1","date":"2026-08-01","conditions":["dark"],`
    + `"marks":[{"skill":"junctions","grade":"3"}]},`
    + `{"lesson":"2","date":"2026-12-01","conditions":[],`
    + `"marks":[{"skill":"mirrors","grade":"5"}]}]}],`
    + `"reassess":[{"skill":"Night junctions","reasons":[{"kind":"stale","detail":`
    + `"lesson 1 (2026-08-01), the last with junctions and dark, is over 100 days old"}]}],`
    + `"no_evidence":[],`
    + `"unused":[{"skill":"reversing","grade":"4","lesson":"2","date":"2026-12-01",`
    + `"wanted_by":[]}]}]}`
  with_tool(() => {
    write_file("cards", "{headings}Ann,1,2026-08-01,dark,3,,\nAnn,2,2026-12-01,,,5,4\n")
    stdout = json.pretty(expected) + "\n"
    expect run_command("{command} --format json") == CommandResult { stdout }
  })
}

test "--out saves what would be printed, and a mistake leaves that file alone" with scenarios {
  with_tool(() => {
    printed = run_command(command).stdout
    expect run_command("{command} --out saved") == CommandResult {}
    expect read_file("saved") == printed

    write_file("cards", "{lessons}Ann,3,yesterday,,1,,\n")
    expect run_command("{command} -o saved").exit_code == 1
    expect read_file("saved") == printed
  })
}

test "--out never replaces an input" with scenarios {
  input = each("rules", "cards")
  with_tool(() => {
    expect run_command("{command} --out ./{input}")
      == refused(2, ["--out would replace the input {input}"])
    expect read_file("rules") == rules and read_file("cards") == lessons
  })
}

test "records that can't be saved exit with 3" with scenarios {
  with_tool(() => {
    expect run_command("{command} --out no/saved")
      == refused(3, ["the records weren't written: \"no/saved\": no such file or folder"])
  })
}

test "whatever fails, the saved records are the old ones or the new ones" with scenarios {
  with_tool(() => {
    write_file("saved", "earlier records")
    check_all_or_nothing("{command} --out saved")
  })
}

test "two runs that save to one file don't mix their records" with scenarios {
  with_tool(() => check_concurrent("{command} --out saved", "{command} --out saved --format json"))
}
