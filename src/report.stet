// The table that's printed at the end.
import unicode
import ./runner { Outcome }

type Status = complete | retried | abandoned

fn status(outcome: Outcome) -> Status {
  claim (result is :abandoned) == (outcome.failure is not none)
  claim if result is not :abandoned { (result is :retried) == (outcome.restarts > 0) }

  if outcome.failure is not none { return :abandoned }
  if outcome.restarts > 0 { :retried } else { :complete }
}

pub fn format(outcomes: [Outcome]) -> Text {
  var rows: List<List<Text>> = [["PARTITION", "STATUS", "RESTARTS", "RECORDS", "REASON"]]
  for outcome in outcomes {
    progress = outcome.progress
    records = "{progress.next - progress.start}/{progress.end - progress.start + 1}"
    var row: List<Text> = [outcome.name, status(outcome).name, "{outcome.restarts}", records]
    if outcome.failure is some(failure) { row.push("{failure}") }
    rows.push(row)
  }

  unicode.format_table(rows, [:left, :left, :right, :right])
}
