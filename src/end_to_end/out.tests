// Saving the records with --out.
import server/scenarios {
  CommandResult, check_all_or_nothing, check_concurrent, read_file, run_command, write_file,
}
import ../fixtures { headings, rules }
import ../main {
  by_day, command, lessons, refused, report_on, sheet_of, with_inputs, with_valid_inputs,
}

test "--out saves what would be printed, and a mistake leaves that file alone" with scenarios {
  with_valid_inputs(() => {
    printed = run_command(command).stdout
    expect run_command("{command} --out saved") == CommandResult {}
    expect read_file("saved") == printed

    write_file("cards", "{lessons}Ann,3,yesterday,,1,,\n")
    expect run_command("{command} -o saved").exit_code == 1
    expect read_file("saved") == printed
  })
}

test "records that can't be saved exit with 3" with scenarios {
  with_valid_inputs(() => {
    expect run_command("{command} --out no/saved")
      == refused(3, ["the records weren't written: \"no/saved\": no such file or folder"])
  })
}

test "whatever fails, the saved records are the old ones or the new ones" with scenarios {
  with_valid_inputs(() => {
    write_file("saved", "earlier records")
    check_all_or_nothing("{command} --out saved")
  })
}

test "two runs that save to one file don't mix their records" with scenarios {
  with_valid_inputs(
    () => check_concurrent("{command} --out saved", "{command} --out saved --format json")
  )
}

test "--out never replaces an input" with scenarios {
  input = each("rules", "cards", "more")
  with_valid_inputs(() => {
    write_file("more", headings)
    expect run_command("{command} more --out ./{input}")
      == refused(2, ["--out would replace the input {input}"])
    expect read_file("rules") == rules and read_file("cards") == lessons
    expect read_file("more") == headings
  })
}

test "cards aren't replaced when the output's name is forgotten" with scenarios {
  learners = """
    Ann
      Credited
        Junctions: Learning
          lesson 2 (2026-11-09): junctions marked 2
      To reassess
        Junctions
          junctions fell from 5 in lesson 1 (2026-11-02) to 2 in lesson 2 (2026-11-09)
    """
  with_inputs(by_day, sheet_of([]), () => {
    write_file("a.CSV", "learner,lesson,date,conditions,junctions\nAnn,2,2026-11-09,,2\n")
    write_file("b.csv", "learner,lesson,date,conditions,junctions\nAnn,1,2026-11-02,,5\n")
    expect run_command("rules --out a.CSV b.csv --as-of 2027-01-07")
      == refused(2, ["--out won't write a.CSV, which is named like a file of cards"])
    expect run_command("rules a.CSV b.csv --out a.CSV --as-of 2027-01-07")
      == refused(2, ["--out would replace the input a.CSV"])
    expect run_command("rules a.CSV b.csv --as-of 2027-01-07")
      == CommandResult { stdout: report_on(learners) }
  })
}

table Ending | text: Str  | is_of_cards: Bool {
  csv        | ".csv"     | true
  tsv        | ".tsv"     | true
  last       | ".txt.csv" | true
  earlier    | ".csv.txt" | false
  longer     | ".csvs"    | false
  no_dot     | "csv"      | false
  json       | ".json"    | false
}

test "--out writes any file but one that's named like cards" (
  ending: Ending,
  capitals: [Bool; 8],
  is_there: Bool,
) with scenarios {
  var name = each("", "a", "./Zo\u{eb}")
  for at in 0..ending.text.size {
    letter = ending.text[at..at + 1]
    name.add(if capitals[at] { letter.upper_ascii() } else { letter })
  }

  with_valid_inputs(() => {
    if is_there { write_file(name, headings) }
    before = read_file(name)
    found = run_command("{command} --out {name}")
    if ending.is_of_cards {
      expect found == refused(2, ["--out won't write {name}, which is named like a file of cards"])
      expect read_file(name) == before
    } else {
      expect found == CommandResult {}
      expect read_file(name) == run_command(command).stdout
    }
  })
}
