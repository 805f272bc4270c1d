// Starts a partition's replay command.
import exec
import ./plan { Partition }
import ./progress { Offset }

pub fn start(partition: Partition, from: Offset) -> exec.StartResult {
  options = exec.Start {
    output: :pipe,
    error: :pipe,
    // A child only counts as ended once all that it started is gone, so none of it runs on beside
    // the child that takes its slot.
    group: :tree(0s),
    env: [
      exec.Variable { name: "BACKFILL_PARTITION", value: partition.name },
      exec.Variable { name: "BACKFILL_FROM", value: "{from}" },
      exec.Variable { name: "BACKFILL_END", value: "{partition.end}" },
    ],
  }

  exec.start(exec.any_program("sh", ["-c", partition.command]), options)
}
