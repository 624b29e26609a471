// Checking the cards against a list of learners.
import server/scenarios { CommandResult, read_file, run_command, write_file }
import ../fixtures { headings, several_lines }
import ../main { by_day, command, refused, report_on, sheet_of, with_inputs, with_valid_inputs }

const with_list = "{command} --learners learners"

test "with a list of learners, a misspelled name can't take a setback away" with scenarios {
  sheet = sheet_of(["Jo McDonald,1,2026-12-01,,5,", "Jo Mc Donald,2,2026-12-08,,2,"])
  with_inputs(by_day, sheet, () => {
    write_file("learners", "Jo McDonald\n")
    expect run_command(with_list)
      == refused(1, ["cards, row 3: 'Jo Mc Donald' isn't one of the learners"])
  })
}

// Some of these are only a slip apart. Each is one learner, in both of its spellings.
table Person | plain: Str        | retyped: Str {
  mcdonald   | "Jo McDonald"     | "JO   MCDONALD"
  mc_donald  | "Jo Mc Donald"    | "jo mc\u{a0}donald"
  jo         | "Jo"              | "\u{200e}jo"
  reid_tom   | "Reid, Tom"       | "REID, tom"
  reid       | "Reid"            | " reid "
  o_neil     | "Zo\u{eb} O'Neil" | "Zoe\u{308} O\u{2019}Neil"
  number     | "#17"             | "#17\t"
}

data Listing { is_retyped: Bool, has_gap: Bool }

// `listings` has an item for each person, which is none if they're left off the list.
test "a list refuses just the rows for anyone else, and changes no record" (
  people: [Person; 4],
  listings: [Listing?; 7],
  is_from_windows: Bool,
) with scenarios {
  var list = "", rows = List<Text>(), mistakes = List<Text>()
  for person in Person.all {
    listing = listings[Int(person)] else continue
    if listing.has_gap { list.add(" \n") }
    list.add(if listing.is_retyped { person.retyped } else { person.plain })
    list.add(if is_from_windows { "\r\n" } else { "\n" })
  }

  for at, person in people {
    rows.push("\"{person.plain}\",{at + 1},2026-12-0{at + 1},,{5 - at},")
    if listings[Int(person)] is none {
      mistakes.push("cards, row {at + 2}: '{person.plain}' isn't one of the learners")
    }
  }

  with_inputs(by_day, sheet_of(rows), () => {
    write_file("learners", list)
    without_list = run_command(command)
    expect without_list.exit_code == 0
    expect run_command(with_list)
      == if mistakes.is_empty() { without_list } else { refused(1, mistakes) }
  })
}

test "listed learners are shown as the cards spell them, if they have lessons" with scenarios {
  rows: List<Text> = [
    "Jo McDonald,1,2026-12-01,,5,",
    "jo mcdonald,2,2026-12-08,,2,",
    "\"Reid, Tom\",1,2026-12-01,,4,",
  ]
  learners = """
    Jo McDonald
      Credited
        Junctions: Learning
          lesson 2 (2026-12-08): junctions marked 2
      To reassess
        Junctions
          junctions fell from 5 in lesson 1 (2026-12-01) to 2 in lesson 2 (2026-12-08)

    Reid, Tom
      Credited
        Junctions: Practising
          lesson 1 (2026-12-01): junctions marked 4
    """
  with_inputs(by_day, sheet_of(rows), () => {
    write_file("learners", "Reid, Tom\r\n\r\n  JO   MCDONALD\r\nZoe Hart")
    expect run_command(with_list) == CommandResult { stdout: report_on(learners) }
  })
}

test "unlisted learners are reported with the other mistakes, and nothing is saved" with scenarios {
  with_valid_inputs(() => {
    write_file("learners", "Ann")
    write_file(
      "more",
      "{headings}Bo,1,2026-12-01,,,,\nAnn,3,2026-12-09,fog,,,\nbo,1,2026-12-02,,,,",
    )
    expect run_command("{with_list} more --out saved") == refused(1, [
      "more, row 2: 'Bo' isn't one of the learners",
      "more, row 3: 'fog' isn't one of the conditions",
      "more, row 4: 'bo' isn't one of the learners",
    ])
    expect read_file("saved") is none
  })
}

test "a mistake in the list of learners is reported with its line" with scenarios {
  with_inputs(by_day, sheet_of(["Ann,1,2026-12-01,,5,"]), () => {
    write_file("learners", "Ann\n\nBo\nann\n")
    expect run_command(with_list)
      == refused(1, ["learners, line 4: 'ann' is already listed, on line 1"])
  })
}

test "the list of learners has to be readable, and --out never replaces it" with scenarios {
  with_inputs(by_day, sheet_of(["Ann,1,2026-12-01,,5,"]), () => {
    expect run_command(with_list) == refused(2, ["\"learners\": no such file or folder"])
    write_file("learners", [u8(0xff)])
    expect run_command(with_list).exit_code == 2

    write_file("learners", "Ann\n")
    expect run_command("{with_list} --out ./learners")
      == refused(2, ["--out would replace the input learners"])
    expect read_file("learners") == "Ann\n"
  })
}

test "a line break is a row's one mistake, even with a bad mark and an unlisted learner"
    with scenarios {
  sheet = """
    learner,lesson,date,conditions,junctions,notes
    Ann,1,2026-11-02,,5,
    Ben,1,2026-11-02,,6,Calm\u{2028}
    """
  with_inputs(by_day, sheet, () => {
    write_file("learners", "Ann\n")
    expect run_command(with_list) == refused(1, ["cards, row 3: {several_lines}"])
  })
}
