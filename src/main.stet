// The command, which reads the files that it's given and writes the new progress records.
import cli
import io
import printf
import system
import time { Date }
import zone
import ./cards { Sheet }
import ./equivalences
import ./progress
import ./report
import ./roster { Roster }
import ./warnings

// Carries driving lesson assessments from paper cards onto a new syllabus.
data Options {
  equivalences: cli.File,         // the new skills, and what each needs from the cards
  cards: Files,                   // CSV files with a row for each lesson
  learners: cli.File?,            // refuse any learner who isn't named on a line of this file
  as_of: Date?,                   // the day of the move, as YYYY-MM-DD (default: today)
  format: report.Format = :text,  // a report to read, or records to import
  out: cli.File?,                 // save to this file in place of printing
}

type Files = List<cli.File> where it.size > 0

Options is cli.Cli {
  equivalences as "EQUIVALENCES"
  cards as "CARDS"
  learners as "--learners FILE"
  as_of as "--as-of DATE"
  format as "--format"
  out as "-o --out FILE"
}

// Each holds what to tell the user.
type Failure = mistakes(List<Text>) | cannot_start(Text) | write_failed(Text)

fn read_text(file: cli.File) -> Text {
  io.read_text(file.path()) catch e { fail Failure.cannot_start("{e}") }
}

fn read_roster(file: cli.File) -> Roster {
  roster.parse(read_text(file)) catch roster.Mistake(found) {
    fail Failure.mistakes(["{file.text()}, line {found.line}: {found.message}"])
  }
}

fn local_date() -> Date {
  here = zone.local(system.time_zone()) catch _ {
    fail Failure.cannot_start("the time zone is unknown, so give the date with --as-of")
  }

  here.to_local(Clock.now()).date
}

fn refuse_to_replace_input(out: cli.File, input: cli.File) {
  is_input = io.is_same_file(out.path(), input.path()) catch e { fail Failure.cannot_start("{e}") }
  if is_input {
    fail Failure.cannot_start("--out would replace the input {input.text()}")
  }
}

// If the output's name is forgotten, `--out *.csv` takes that of the first file of cards.
fn refuse_name_of_cards(out: cli.File) {
  name = out.text().lower_ascii()
  if name.ends_with(".csv") or name.ends_with(".tsv") {
    fail Failure.cannot_start("--out won't write {out.text()}, which is named like a file of cards")
  }
}

fn run(options: Options) {
  // Nothing is written unless the equivalences and the cards were both read without a mistake.
  claim before io.save_or_print(_, _) { equivalences.parse returned _ and cards.parse returned _ }
  claim never uses files except [files.read, io.save_or_print]

  // The report is of all the learners who were read, by the syllabus and the day that they were
  // checked against.
  claim before progress.carry_over(carried, rules, day) {
    (last equivalences.parse returned declared and identical(declared, rules))
      and (last cards.parse(_, checked_by, checked_on) returned read_in
        and identical(read_in, carried)
        and identical(checked_by, rules)
        and checked_on == day)
      and day == (options.as_of else day)
  }

  claim before report.write(written, format) {
    format == options.format
      and (last progress.carry_over returned records and identical(records, written))
  }

  claim before cards.parse(given, _, _) { given.size == options.cards.size }

  // If there's a list of learners, the cards are checked against it.
  claim before cards.parse(_, _, _, checked_against) {
    if checked_against is some(listed) {
      last roster.parse returned read_in and identical(read_in, listed)
    } else {
      options.learners is none
    }
  }

  // The warnings are about the learners who were read, and are looked for before anything is
  // written.
  claim before warnings.find(checked) {
    last cards.parse returned read_in and identical(read_in, checked)
  }

  claim before io.save_or_print(_, _) { warnings.find returned _ }

  if options.out is some(out) {
    refuse_to_replace_input(out, options.equivalences)
    for file in options.cards { refuse_to_replace_input(out, file) }
    if options.learners is some(file) { refuse_to_replace_input(out, file) }
    refuse_name_of_cards(out)
  }

  today = options.as_of else local_date()
  syllabus = equivalences.parse(read_text(options.equivalences)) catch equivalences.Mistake(found) {
    place = if found.line is some(line) { ", line {line}" } else { "" }
    fail Failure.mistakes(["{options.equivalences.text()}{place}: {found.message}"])
  }

  listed = options.learners.map(file => read_roster(file))
  sheets = options.cards.map(file => Sheet { name: file.text(), text: read_text(file) })
  learners = cards.parse(sheets, syllabus, today, listed) catch mistakes {
    fail Failure.mistakes(
      mistakes.all.map(found => "{found.place.sheet}, row {found.place.row}: {found.message}")
    )
  }

  // These come first, since a closed pipe ends the command while it prints the records.
  for warning in warnings.find(learners) { tell("warning: {warning.message()}") }

  output = report.write(progress.carry_over(learners, syllabus, today), options.format)
  io.save_or_print(options.out?.path(), add => add(output)) catch e {
    fail Failure.write_failed("{e}")
  }
}

fn tell(message: Str) {
  io.print_error("learner-progress: {printf.replace_control_chars(message)}")
}

fn complain(exit_code: u8, messages: [Text]) -> u8 {
  for message in messages { tell(message) }
  exit_code
}

fn main() -> u8 {
  options = cli.read<Options>("learner-progress") catch e { return cli.report(e) }
  run(options) catch failure {
    return match failure {
      :mistakes(messages) => complain(1, messages)
      :cannot_start(message) => complain(2, [message])
      :write_failed(message) => complain(3, ["the records weren't written: {message}"])
    }
  }

  0
}
