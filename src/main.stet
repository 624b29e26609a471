// The command, which reads the files that it's given and writes the new progress records.
import cli
import io
import printf
import system
import time { Date }
import zone
import ./cards { Sheet }
import ./equivalences
import ./progress
import ./report

// Carries driving lesson assessments from paper cards onto a new syllabus.
data Options {
  equivalences: cli.File,  // the new skills, and what each needs from the cards
  cards: Files,            // CSV files with a row for each lesson
  as_of: Date?,            // the day of the move, as YYYY-MM-DD (default: today)
}

type Files = List<cli.File> where it.size > 0

Options is cli.Cli {
  equivalences as "EQUIVALENCES", cards as "CARDS", as_of as "--as-of DATE"
}

// Each holds what to tell the user.
type Failure = mistakes(List<Text>) | cannot_start(Text) | write_failed(Text)

fn read_text(file: cli.File) -> Text {
  io.read_text(file.path()) catch e { fail Failure.cannot_start("{e}") }
}

fn local_date() -> Date {
  here = zone.local(system.time_zone()) catch _ {
    fail Failure.cannot_start("the time zone is unknown, so give the date with --as-of")
  }

  here.to_local(Clock.now()).date
}

fn run(options: Options) {
  today = options.as_of else local_date()
  syllabus = equivalences.parse(read_text(options.equivalences)) catch equivalences.Mistake(found) {
    place = if found.line is some(line) { ", line {line}" } else { "" }
    fail Failure.mistakes(["{options.equivalences.text()}{place}: {found.message}"])
  }

  sheets = options.cards.map(file => Sheet { name: file.text(), text: read_text(file) })
  learners = cards.parse(sheets, syllabus, today) catch mistakes {
    fail Failure.mistakes(
      mistakes.all.map(found => "{found.place.sheet}, row {found.place.row}: {found.message}")
    )
  }

  output = report.text(progress.carry_over(learners, syllabus, today))
  io.with_stdout(add => add(output)) catch e { fail Failure.write_failed("{e}") }
}

fn complain(exit_code: u8, messages: [Text]) -> u8 {
  for message in messages {
    io.print_error("learner-progress: {printf.replace_control_chars(message)}")
  }

  exit_code
}

fn main() -> u8 {
  options = cli.read<Options>("learner-progress") catch e { return cli.report(e) }
  run(options) catch failure {
    return match failure {
      :mistakes(messages) => complain(1, messages)
      :cannot_start(message) => complain(2, [message])
      :write_failed(message) => complain(3, ["the records weren't written: {message}"])
    }
  }

  0
}
