// Starts a partition's replay command.
import exec
import tasks
import ./plan { Partition }
import ./progress { Offset }

pub fn start(partition: Partition, from: Offset) -> exec.StartResult {
  claim exec.start.calls.size == 1

  // The child is told its own partition, and exactly where to begin and end.
  claim before exec.start(_, options) {
    options.env is [name, first, last]
      and name.name == "BACKFILL_PARTITION"
      and name.value == partition.name
      and first.name == "BACKFILL_FROM"
      and first.value == "{from}"
      and last.name == "BACKFILL_END"
      and last.value == "{partition.end}"
  }

  options = exec.Start {
    output: :pipe,
    error: :pipe,
    // A child only counts as ended once all that it started is gone, so none of it runs on beside
    // the child that takes its slot. The runtime mustn't kill any of that by itself, since what the
    // rest then printed would be believed.
    group: :tree(forever),
    env: [
      exec.Variable { name: "BACKFILL_PARTITION", value: partition.name },
      exec.Variable { name: "BACKFILL_FROM", value: "{from}" },
      exec.Variable { name: "BACKFILL_END", value: "{partition.end}" },
    ],
  }

  // A start that a signal cut short would kill the child with no SIGTERM.
  command = exec.any_program("sh", ["-c", partition.command])
  tasks.uncanceled(forever, () => exec.start(command, options))
}
