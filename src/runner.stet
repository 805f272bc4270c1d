// The event loop. Each round starts what it can, waits for the children, and handles what they did.
// src/runner/children.stet has the steps in a child's life, and src/runner/terms.stet has the terms
// that the claims use.
part runner/children, runner/terms

import exec
import sockets
import tasks
import ./attempt { Attempt, Failure }
import ./batch { Batch }
import ./child { Child }
import ./launch
import ./ledger { Entry, accounts_for, appended, has_no_failed_append, lines_of }
import ./lines { Limit, Splitter }
import ./log
import ./output { Output }
import ./plan { Partition, Plan }
import ./pool { Pool }
import ./process_tree { ProcessTree }
import ./progress { Progress }
import ./restarts { Restarts }
import ./schedule { Jobs, Schedule }
import ./stall { StallWatch }

pub data Options {
  jobs: Jobs,
  max_restarts: restarts.Count,
  restart_delay: Duration,
  stall_timeout: Duration,
  max_line_bytes: Limit,
}

// How a partition's replay ended. It's finished if there's no failure.
pub data Outcome { name: Text, progress: Progress, restarts: Int, failure: Failure? }

// Recording checkpoints waits for the disk, so it's done for many at once.
const checkpoint_interval = 1s

// A wait that runs out has to try every child, so they mustn't come too often.
const shortest_wait = 50ms

type Runner {
  plan: Plan,
  options: Options,
  stalls: StallWatch,
  schedule: Schedule,
  progress: Map<Text, Progress>,
  processes: Pool = Pool.new(),
  children: Map<Text, Child> = Map(),
  restarts: Map<Text, Restarts> = Map(),  // for each partition that has had a child
  failures: Map<Text, Failure> = Map(),
  checkpoints_due: MonotonicTime? = none,

  // For proofs: the progress that the run began with, and the records vouched for since then.
  initial: ProofOnly<Map<Text, Progress>>,
  vouched: ProofOnly<List<Entry>> = proof_only([]),
}
  // The progress has gained just the records that were vouched for.
  claim accounts_for(@vouched, @initial, @progress)
  claim has_ranges_of(@plan, @progress)
  // Each child has a slot, carries on from its partition's progress, and has its restarts counted.
  claim every name: Text { @children.has(name) == @schedule.running.has(name) }
  claim @children.size == @schedule.running.size and @schedule.jobs == @options.jobs
  claim every name, child in @children {
    @progress.has(name) and child.attempt.is_in_step(@progress[name])
  }
  claim every _, child in @children { child.lines.limit == @options.max_line_bytes }
  claim every name, _ in @children { @restarts.has(name) }
  claim every name, own in @restarts {
    own.limit == @options.max_restarts and @progress.has(name) and own.is_in_step(@progress[name])
  }
  // A partition that's waiting has a restart left, and its next child will begin where that says.
  claim every name, own in @restarts {
    if not @children.has(name) and not @schedule.retired.has(name) {
      own.has_any_left() and own.from == @progress[name].checkpoint
    }
  }
  // A partition is given up only when it's finished, or has failed with no restart left.
  claim every name: Text {
    if @schedule.names.has(name) {
      @plan.partitions.has(name)
        and @progress.has(name)
        and @schedule.retired.has(name) == (@progress[name].is_finished or @failures.has(name))
    }
  }
  claim every name, _ in @failures { @restarts_in_a_row(name) == @options.max_restarts }
  // Only a child's lines or its exit add a record.
  claim every method except [run_round, handle_events, read_output, end_child, read_exit] {
    @vouched == old @vouched
  }
  // Only a child's exit finishes a partition.
  claim every method except [run_round, handle_events, end_child, finish_partition] {
    every name, progress in @progress { progress.is_finished == (old @progress)[name].is_finished }
  }
  // Only a child's start or its failure changes a count of restarts, or what counts as headway.
  claim every method except [
    run_round,
    start_next_child,
    handle_events,
    end_child,
    retry_or_abandon,
  ] { identical(@restarts, old @restarts) }
  claim every method {
    identical(@plan, old @plan)
      and identical(@initial, old @initial)
      and @options == old @options
      and @schedule.names == old @schedule.names
  }
  // A partition that isn't in this run is left as it was.
  claim every method {
    every name: Text {
      @schedule.names.has(name) or @progress.get(name) == (old @progress).get(name)
    }
  }

// Replays what isn't finished yet, unless the task is canceled first. `progress` has every
// partition of the plan, and the result has an outcome for each, in the plan's order.
pub fn run(plan: Plan, take progress: Map<Text, Progress>, options: Options) -> List<Outcome> {
  proved require has_ranges_of(plan, progress)
  claim if succeeds {
    result.map(outcome => outcome.name) == plan.partitions.keys()
  }

  // A partition is abandoned only when it has had all its restarts since its latest headway, or the
  // run is interrupted.
  claim if succeeds {
    last Runner.save(runner) returned _ and every outcome in result {
      in_a_row = runner.restarts_in_a_row(outcome.name)
      in_a_row <= options.max_restarts
        and (outcome.failure is none
          or in_a_row == options.max_restarts
          or is_interrupted returned true)
    }
  }

  // The restarts that are reported are those that were made.
  claim if succeeds {
    every outcome in result {
      every name, partition in plan.partitions {
        name != outcome.name or outcome.restarts == max(launch.start(partition).calls.size - 1, 0)
      }
    }
  }

  // Whatever its children print, no partition is restarted forever.
  claim before launch.start(partition, _) {
    launch.start(partition).calls.size <= most_restarts(options, partition)
  }

  // Whenever checkpoints are saved or a child is started, the output has taken each vouched record
  // and nothing else. By Runner's claim, those are just the offsets that the progress counts.
  claim before Runner.save(runner) {
    runner.has_appended([]) and identical(runner.initial, old progress)
  }

  claim before Runner.start_next_child(runner) { runner.has_appended([]) }
  claim never uses Output.record_checkpoints except [Runner.save]
  claim never uses Output.append except [Batch.write]
  claim never uses Batch.write except [Runner.read_output, Runner.read_exit]

  // The same is so of the progress that's reported, which has been saved.
  claim if succeeds {
    last Runner.save(runner) returned _
      and runner.has_appended([])
      and every outcome in result { outcome.progress == runner.progress[outcome.name] }
  }

  // What's saved or reported as finished was finished by `end_child`, or by an earlier run.
  claim before Runner.save(runner) { finished_only_by_exit(old progress, runner.progress) }
  claim if succeeds {
    every outcome in result { (outcome.failure is none) == outcome.progress.is_finished }
  }

  // However the run ends, its children are stopped. No signal gets around the claims on killing
  // them.
  claim Pool.stop_all.calls.size == 1
  claim never uses exec.Exec.signal except [ProcessTree.stop, ProcessTree.advance]

  // Each child's lines have the limit that was asked for.
  claim before Splitter.new(limit) { limit == options.max_line_bytes }

  // Nothing gets around the claims on reading a child's lines and its exit.
  claim never uses Progress.add_checkpoint except [Attempt.read_line]
  claim never uses Progress.add_empty except [Attempt.read_line, Attempt.read_exit]
  claim never uses Attempt.read_line except [Child.read_lines]
  claim never uses Child.read_lines except [Runner.read_output]
  claim never uses Runner.read_output except [Runner.handle_events]
  claim never uses Runner.end_child except [Runner.handle_events]
  claim never uses Runner.read_exit except [Runner.end_child]
  claim never uses Attempt.new except [Runner.start_next_child]
  claim never uses Restarts.note_failure except [Runner.end_child]
  claim never uses exec.start except [Runner.start_next_child]

  unfinished = plan.partitions.keys().filter(name => not progress[name].is_finished)
  var runner = Runner {
    plan,
    options,
    stalls: StallWatch.new(options.stall_timeout, Clock.monotonic()),
    schedule: Schedule.new(unfinished, options.jobs, options.restart_delay),
    initial: proof_only(progress),
    progress,
  }

  while not runner.schedule.is_done() and not is_interrupted() {
    invariant identical(runner.plan, plan) and runner.options == options
    invariant runner.schedule.names == unfinished and runner.has_counted_starts(Map())
    invariant finished_only_by_exit(old progress, runner.progress)
    invariant runner.has_appended([]) and identical(runner.initial, old progress)
    invariant every name: Text {
      unfinished.has(name) or runner.progress.get(name) == (old progress).get(name)
    }

    runner.run_round() catch e {
      runner.stop_children()
      fail e
    }
  }

  runner.stop_children()
  runner.save()
  prove every name, _ in plan.partitions {
    unfinished.has(name) or runner.progress[name].is_finished
  }

  runner.outcomes()
}

fn Runner.run_round(edit self) {
  // These carry the claims on `run` through one round.
  claim @has_counted_starts(old @restarts)
  claim if succeeds { @has_appended(old @vouched) }
  claim before Runner.save(runner) {
    runner.has_appended(old @vouched) and identical(runner.initial, old @initial)
  }

  claim before Runner.start_next_child(runner) { runner.has_appended(old @vouched) }
  claim if succeeds { finished_only_by_exit(old @progress, @progress) }
  claim before Runner.save(runner) { finished_only_by_exit(old @progress, runner.progress) }

  while not is_interrupted() and @start_next_child() {
    invariant identical(@plan, old @plan) and @options == old @options
    invariant @has_counted_starts(old @restarts) and @vouched == old @vouched
  }

  @stalls.begin_round(Clock.monotonic())
  @stalls.note_idle(@processes.wait(@time_to_wait()))
  @handle_events()
  @stop_stalled()
  if @checkpoints_due is some(due) and due <= Clock.monotonic() {
    @save()
    @checkpoints_due = none
  }
}

fn Runner.handle_events(edit self) {
  claim every name: Text { starts_of(@restarts, name) == starts_of(old @restarts, name) }
  claim if succeeds { @has_appended(old @vouched) }
  claim if succeeds { finished_only_by_exit(old @progress, @progress) }

  // Each child's output and exit go to its own partition.
  claim before Runner.read_output(_, name, bytes) {
    last Pool.next returned some(:output(sender, sent)) and sender == name and sent == bytes
  }

  claim before Runner.end_child(_, name, status) {
    last Pool.next returned some(:exited(sender, ended)) and sender == name and ended == status
  }

  while @processes.next() is some(event) {
    invariant @has_appended(old @vouched) and finished_only_by_exit(old @progress, @progress)

    match take event {
      :output(name, bytes) => {
        @read_output(name, bytes)
        @stalls.note_output(name, bytes, @children[name].attempt.emitted_up_to, Clock.monotonic())
      }
      :errors(name, bytes) => log.child_stderr(name, bytes)
      :exited(name, status) => @end_child(name, status)
    }
  }
}

fn Runner.time_to_wait(self) -> Duration {
  now = Clock.monotonic()
  var waits = [@schedule.next_due(), @checkpoints_due].filter_map(due => (try due) - now)
  if @stalls.time_to_wait(now) is some(wait) { waits.push(wait) }
  max(waits.min() else forever, shortest_wait)
}

// Has the checkpoints saved soon.
fn Runner.note_progress(edit self) {
  if @checkpoints_due is none { @checkpoints_due = Clock.monotonic() + checkpoint_interval }
}

// A signal cancels the task. Claims can name this function, but not the one that it calls.
fn is_interrupted() -> Bool { tasks.is_canceled() }

fn Runner.save(self) {
  claim before Output.record_checkpoints(partitions) { identical(partitions, @progress) }
  claim if succeeds { Output.record_checkpoints returned :done }

  output.record_checkpoints(@progress)
}

// The run is ending, so the children that are left won't be heard from again.
fn Runner.stop_children(edit self) {
  // A second Ctrl-C would cut their grace period short.
  sockets.ignore_signals([:int], () => @processes.stop_all())
  for name, child in @children { log.unvouched(name, child.attempt) }
}

fn Runner.outcomes(self) -> List<Outcome> {
  claim result.map(outcome => outcome.name) == @plan.partitions.keys()
  claim every outcome in result {
    @plan.partitions.has(outcome.name)
      and @progress.get(outcome.name) == outcome.progress
      and (outcome.failure is none) == outcome.progress.is_finished
      and outcome.restarts == max(starts_of(@restarts, outcome.name) - 1, 0)
  }

  @plan.partitions.keys().map(name => @outcome(name))
}

fn Runner.outcome(self, name: Str) -> Outcome {
  claim (result.failure is none) == @progress[name].is_finished
  claim result.name == name and result.progress == @progress[name]
  claim result.restarts == max(starts_of(@restarts, name) - 1, 0)

  progress = @progress[name]
  failure: Failure? = if progress.is_finished {
    none
  } else {
    @failures.get(name) else :interrupted
  }

  Outcome { name, progress, restarts: @restarts.get(name)?.total else 0, failure }
}
