// The table that's printed at the end.
import unicode
import ./runner { Outcome }

type Status = complete | retried | abandoned

fn status(outcome: Outcome) -> Status {
  claim (result is :abandoned) == (outcome.failure is not none)
  claim if result is not :abandoned { (result is :retried) == (outcome.restarts > 0) }

  if outcome.failure is not none { return :abandoned }
  if outcome.restarts > 0 { :retried } else { :complete }
}

pub fn format(outcomes: [Outcome]) -> Text {
  has_holes = outcomes.any(outcome => outcome.progress.holes.count > 0)
  var header: List<Text> = ["PARTITION", "STATUS", "RESTARTS", "RECORDS"]
  var alignments: List<unicode.Align> = [:left, :left, :right, :right]
  if has_holes {
    header.push("EMPTY")
    alignments.push(:right)
  }

  header.push("REASON")
  var rows: List<List<Text>> = [header]
  for outcome in outcomes {
    progress = outcome.progress
    empty = progress.holes.count
    records = "{progress.next - progress.start - empty}/{progress.end - progress.start + 1 - empty}"
    var row: List<Text> = [outcome.name, status(outcome).name, "{outcome.restarts}", records]
    if has_holes { row.push("{empty}") }
    if outcome.failure is some(failure) { row.push("{failure}") }
    rows.push(row)
  }

  unicode.format_table(rows, alignments)
}
