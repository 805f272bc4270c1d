// backfill PLAN --out FOLDER
//
// Replays the partitions in PLAN through child processes, and reports how each one ended.
import cli
import exec
import io
import logging
import sockets
import system
import ./lines
import ./open_files
import ./output { Output }
import ./plan { Plan }
import ./progress { Progress }
import ./report
import ./restarts
import ./runner { Outcome }
import ./schedule { Jobs }

// Replays late partitions in parallel, and writes each record once.
data Arguments {
  plan: cli.File,  // the partitions to replay, in JSON
  out: cli.File,  // the folder for records.tsv and checkpoints.json
  jobs: Jobs = 4,  // how many children may run at once
  max_restarts: restarts.Count = 3,  // how many restarts in a row a partition gets without headway
  restart_delay: Delay = 1s,  // how long to wait before a restart
  stall_timeout: Timeout = 1m,  // stop a child that goes this long without a further offset
  max_line_bytes: lines.Limit = 16_777_216,  // stop a child that prints a longer line than this
}

Arguments is cli.Cli {
  plan as "PLAN"
  out as "-o --out FOLDER"
  jobs as "-j --jobs"
}

type Delay = Duration where it >= 0s, "can't be negative"
type Timeout = Duration where it > 0s, "has to be more than 0s"

table Exit      | code: u8 {
  finished      | 0
  abandoned     | 1
  cannot_start  | 2
  output_failed | 3
}

// A failure that ends the run with no report.
data Fatal { exit: Exit, message: Text }

fn read_plan(path: Path) -> Plan {
  source = io.read(path) catch e { fail Fatal { exit: :cannot_start, message: "{e}" } }
  plan.parse(source) catch e {
    fail Fatal { exit: :cannot_start, message: "{path.display()}: {e}" }
  }
}

fn open_output(path: Path, partitions: Plan) -> (output.Folder, Map<Text, Progress>) {
  (folder, saved) = output.Folder.open(path)
  (folder, partitions.resume(saved))
}

// Lowers `--jobs` if there's no room for all the children that the plan could run at once.
fn fit_jobs(asked: Jobs, unfinished: Size, room: Size) -> Jobs {
  claim if succeeds { result <= asked and min(result, unfinished) <= room }
  claim if succeeds {
    result == if min(asked, unfinished) <= room { asked } else { room }
  }

  claim fails == (room == 0 and unfinished > 0)

  if min(asked, unfinished) <= room { return asked }
  used = Jobs.of(room) else fail Fatal {
    exit: :cannot_start,
    message: "the limit on open files has no room for even one child (see ulimit -n)",
  }

  numbers: List<(LogLine, Int)> = [("asked", asked), ("used", used)]
  logging.log(:warn, "running fewer jobs, to fit the limit on open files", numbers: numbers)
  used
}

fn replay(arguments: Arguments) -> List<Outcome> {
  // The run begins from what the folder had saved, along with the plan's new partitions.
  claim before Plan.resume(_, saved) {
    any output.Folder.open(_) returned opened { identical(saved, opened.1) }
  }

  claim before runner.run(_, progress, _) {
    last Plan.resume returned resumed and identical(progress, resumed)
  }

  claim never uses files except [files.read, output.Folder.open, Output, exec.start]
  claim before runner.run(_, _, options) {
    options.jobs <= arguments.jobs
      and options.max_restarts == arguments.max_restarts
      and options.max_line_bytes == arguments.max_line_bytes
  }

  // It has all the jobs that were asked for, unless there's no room for that many children.
  claim before runner.run(listed, progress, options) {
    unfinished = listed.partitions.keys().count(name => not progress[name].is_finished)
    last open_files.room_for_children returned found
      and if found is some(room) and room < min(arguments.jobs, unfinished) {
        options.jobs == room
      } else {
        options.jobs == arguments.jobs
      }
  }

  claim if succeeds { last runner.run returned outcomes and result == outcomes }

  partitions = read_plan(arguments.plan.path())
  out = arguments.out.path()
  (folder, progress) = open_output(out, partitions) catch e {
    fail Fatal { exit: :cannot_start, message: "can't use {out.display()}: {e}" }
  }

  unfinished = partitions.partitions.keys().count(name => not progress[name].is_finished)
  jobs = match open_files.room_for_children() {
    some(room) => fit_jobs(arguments.jobs, unfinished, room)
    none => arguments.jobs
  }

  Arguments { max_restarts, restart_delay, stall_timeout, max_line_bytes, .. } = arguments
  options = runner.Options { jobs, max_restarts, restart_delay, stall_timeout, max_line_bytes }
  with Output = take folder {
    runner.run(partitions, progress, options) catch e {
      fail Fatal { exit: :output_failed, message: "the output is incomplete: {e}" }
    }
  }
}

fn replay_and_report(arguments: Arguments) -> Exit {
  claim if succeeds {
    last replay returned outcomes
      and (result is :finished) == every outcome in outcomes { outcome.failure is none }
  }

  (outcomes, received) =
    sockets.until_signal([:int, :term, :hup, :quit, :xcpu], 30s, () => replay(arguments))
  io.write_stdout(report.format(outcomes)) catch e {
    fail Fatal { exit: :output_failed, message: "the report was lost: {e}" }
  }

  if received is some(signal) { Signals.exit_with_signal(signal) }
  if outcomes.all(outcome => outcome.failure is none) { :finished } else { :abandoned }
}

fn main() -> u8 {
  arguments = cli.read<Arguments>("backfill") catch e { return cli.report(e) }
  min_level = logging.level_setting("LOG_LEVEL") else :info
  {
    with Log = logging.JsonLogger.new(min_level) { replay_and_report(arguments).code }
  } catch Fatal(e) {
    io.report(e.exit.code, "backfill: {system.unquoted_line(e.message)}")
  }
}
