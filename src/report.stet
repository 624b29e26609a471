// The records as a report for instructors, or as JSON for the lesson app.
import json
import printf
import ./history { cite }
import ./progress { Credited, Evidence, Reassessment, Records }
import ./unused { Achievement }

pub type Format = text | json

pub fn write(records: Records, format: Format) -> Text {
  claim if format is :json { json.means(result, records) }

  match format {
    :text => as_text(records)
    :json => json.pretty(json.encode(records)) + "\n"
  }
}

fn as_text(records: Records) -> Text {
  var lines: List<Text> = ["Progress on the new syllabus, as of {records.as_of}"]
  for progress in records.learners {
    lines.append(["", progress.learner])
    lines.append(section("Credited", progress.credited.flat_map(skill => credited_lines(skill))))
    lines.append(section("To reassess", progress.reassess.flat_map(skill => reassess_lines(skill))))
    lines.append(section("No evidence on the cards", progress.no_evidence))
    lines.append(
      section(
        "Counts toward nothing",
        progress.unused.flat_map(item => unused_lines(item, progress.credited)),
      )
    )
  }

  lines.map(line => "{printf.replace_control_chars(line)}\n").join("")
}

fn section(title: Str, lines: [Text]) -> List<Text> {
  if lines.is_empty() { return [] }
  ["  {title}"] + lines.map(line => "    {line}")
}

fn credited_lines(credited: Credited) -> List<Text> {
  ["{credited.skill}: {credited.grade}"] + credited.evidence.map(item => "  {evidence_line(item)}")
}

fn evidence_line(evidence: Evidence) -> Text {
  shown = evidence.marks.map(mark => "{mark.skill} marked {mark.grade}") + evidence.conditions
  "{cite(evidence.lesson, evidence.date)}: {shown.join(", ")}"
}

fn reassess_lines(reassessment: Reassessment) -> List<Text> {
  [reassessment.skill] + reassessment.reasons.map(reason => "  {reason.detail}")
}

fn unused_lines(unused: Achievement, credited: [Credited]) -> List<Text> {
  met_otherwise = unused.wanted_by.filter(name => credited.any(item => item.skill == name))
  why = if unused.wanted_by.is_empty() {
    "no new skill uses it"
  } else if not met_otherwise.is_empty() {
    "another way was used for: {met_otherwise.join(", ")}"
  } else {
    "only used by what isn't credited: {unused.wanted_by.join(", ")}"
  }

  ["{unused.skill}: at best {unused.grade}, in {cite(unused.lesson, unused.date)}", "  {why}"]
}
