// The records as a report for instructors to read.
import printf
import ./progress { Credited, Evidence, Records }

pub fn text(records: Records) -> Text {
  var lines: List<Text> = ["Progress on the new syllabus, as of {records.as_of}"]
  for progress in records.learners {
    lines.append(["", progress.learner])
    lines.append(section("Credited", progress.credited.flat_map(skill => credited_lines(skill))))
  }

  lines.map(line => "{printf.replace_control_chars(line)}\n").join("")
}

fn section(title: Str, lines: [Text]) -> List<Text> {
  if lines.is_empty() { return [] }
  ["  {title}"] + lines.map(line => "    {line}")
}

fn credited_lines(credited: Credited) -> List<Text> {
  ["{credited.skill}: {credited.grade}"] + credited.evidence.map(item => "  {evidence_line(item)}")
}

fn evidence_line(evidence: Evidence) -> Text {
  shown = evidence.marks.map(mark => "{mark.skill} marked {mark.grade}") + evidence.conditions
  "lesson {evidence.lesson} ({evidence.date}): {shown.join(", ")}"
}
