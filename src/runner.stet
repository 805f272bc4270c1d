// The event loop, which starts children, reads them and restarts them.
import exec
import sockets
import tasks
import ./attempt { Attempt, Failure }
import ./batch { Batch }
import ./child { Child }
import ./headway
import ./launch
import ./ledger { Entry, accounts_for, appended, has_no_failed_append, lines_of }
import ./lines { Limit, Splitter }
import ./log
import ./output { Output }
import ./plan { Partition, Plan }
import ./pool { Pool }
import ./progress { Offset, Progress }
import ./schedule { Policy, Schedule }
import ./stall { StallWatch }

pub data Options { policy: Policy, stall_timeout: Duration, max_line_bytes: Limit }

// How a partition's replay ended. It's finished if there's no failure.
pub data Outcome { name: Text, progress: Progress, restarts: Int, failure: Failure? }

// Recording checkpoints waits for the disk, so it's done for many at once.
const checkpoint_interval = 1s

// A wait that runs out has to try every child, so they mustn't come too often.
const shortest_wait = 50ms

type Runner {
  plan: Plan,
  max_line_bytes: Limit,
  stalls: StallWatch,
  schedule: Schedule,
  progress: Map<Text, Progress>,
  processes: Pool = Pool.new(),
  children: Map<Text, Child> = Map(),
  restarts: Map<Text, Int> = Map(),
  reached: Map<Text, Int> = Map(),  // the furthest reach of each partition's failed children
  failures: Map<Text, Failure> = Map(),
  checkpoints_due: MonotonicTime? = none,

  // For proofs: the progress that the run began with, and the records vouched for since then.
  initial: ProofOnly<Map<Text, Progress>>,
  vouched: ProofOnly<List<Entry>> = proof_only([]),
}
  claim accounts_for(@vouched, @initial, @progress)
  claim has_ranges_of(@plan, @progress)
  claim every method except [run_round, handle_events, read_output, end_child] {
    @vouched == old @vouched
  }
  // Only a child's exit finishes a partition.
  claim every method except [run_round, handle_events, end_child] {
    every name, progress in @progress { progress.is_finished == (old @progress)[name].is_finished }
  }
  claim every name, child in @children {
    @progress.has(name) and child.attempt.is_in_step(@progress[name])
  }
  claim every _, child in @children { child.lines.limit == @max_line_bytes }
  // The partitions that have a child are those that have a slot.
  claim every name: Text { @children.has(name) == @schedule.running.has(name) }
  claim @children.size == @schedule.running.size
  // A partition is given up only when it's finished, or has failed with no restart left.
  claim every name: Text {
    if @schedule.names.has(name) {
      @plan.partitions.has(name)
        and @progress.has(name)
        and @schedule.retired.has(name) == (@progress[name].is_finished or @failures.has(name))
    }
  }
  claim every name, _ in @failures {
    @schedule.starts.count_of(name) == 1 + @schedule.allowed_restarts(name)
  }
  claim every method except [run_round, handle_events, end_child] {
    every name, child in old @children { @children.get(name)?.from == child.from }
  }
  // Only a child's failure starts a count again, or changes what later children have to beat.
  claim every method except [run_round, handle_events, end_child, judge_headway] {
    identical(@reached, old @reached) and identical(@schedule.forgiven, old @schedule.forgiven)
  }
  // A count only starts again for ground that's gained, and there's only so much of that.
  claim every name, progress in @progress {
    @reach_of(name) <= progress.next and @has_earned_resets(name, progress.checkpoint)
  }
  claim every name, child in @children {
    @progress[name].start <= child.from <= @progress[name].checkpoint
      and (@schedule.forgiven_restarts(name) == @schedule.running[name]
        or @has_earned_resets(name, child.from))
  }
  claim every name: Text {
    (@restarts.get(name) else 0) == max(@schedule.starts.count_of(name) - 1, 0)
  }
  claim every method {
    identical(@plan, old @plan)
      and identical(@initial, old @initial)
      and @max_line_bytes == old @max_line_bytes
      and @schedule.policy == old @schedule.policy
      and @schedule.names == old @schedule.names
  }
  // A partition that isn't in this run is left as it was.
  claim every method {
    every name: Text {
      @schedule.names.has(name) or @progress.get(name) == (old @progress).get(name)
    }
  }

spec fn has_ranges_of(plan: Plan, progress: Map<Text, Progress>) -> Bool {
  every name, partition in plan.partitions {
    progress.get(name) is some(own) and own.start == partition.start and own.end == partition.end
  }
}

spec fn Runner.reach_of(self, name: Str) -> Int { @reached.get(name) else 0 }

spec fn Runner.has_earned_resets(self, name: Str, from: Offset) -> Bool {
  @progress.get(name) is some(progress)
    and @schedule.resets.count_of(name) <= headway.distance(progress.start, from, @reach_of(name))
}

// Whether the partition's running child would have made headway if it failed now: it has moved the
// checkpoint, or printed a record past its start and past every record of the earlier children.
spec fn Runner.has_made_headway(self, name: Str) -> Bool {
  @children.get(name) is some(child)
    and @progress.get(name) is some(progress)
    and (progress.checkpoint != child.from
      or (child.attempt.furthest_record > child.from
        and child.attempt.furthest_record > @reach_of(name)))
}

// The checkpoint and the records can each gain ground just once for each offset of the range.
spec fn most_restarts(policy: Policy, partition: Partition) -> Int {
  policy.max_restarts * (2 * (partition.end - partition.start + 1))
}

// The schedule has counted just the children that were started since its starts were `earlier`.
spec fn Runner.has_counted_starts(self, earlier: [Text]) -> Bool {
  every name, partition in @plan.partitions {
    @schedule.starts.count_of(name) == earlier.count_of(name) + launch.start(partition).calls.size
  }
}

// The output has taken just the records that were vouched for since those in `earlier`.
spec fn Runner.has_appended(self, earlier: [Entry]) -> Bool {
  has_no_failed_append() and lines_of(earlier) + appended() == lines_of(@vouched)
}

// A partition that has finished since `earlier` had a child that exited with 0.
spec fn finished_only_by_exit(earlier: Map<Text, Progress>, now: Map<Text, Progress>) -> Bool {
  every name, progress in now {
    not progress.is_finished
      or earlier.get(name)?.is_finished == true
      or any Runner.end_child(_, ended, status) returned _ {
        ended == name and status is :exited(0)
      }
  }
}

spec fn Runner.has_left_alone(self, name: Str, earlier: Runner) -> Bool {
  @progress.get(name) == earlier.progress.get(name)
    and @children.get(name)?.attempt == earlier.children.get(name)?.attempt
    and @reach_of(name) == earlier.reach_of(name)
    and @schedule.forgiven_restarts(name) == earlier.schedule.forgiven_restarts(name)
}

// Replays what isn't finished yet, unless the task is canceled first. `progress` has every
// partition of the plan, and the result has an outcome for each, in the plan's order.
pub fn run(plan: Plan, take progress: Map<Text, Progress>, options: Options) -> List<Outcome> {
  proved require has_ranges_of(plan, progress)
  claim if succeeds {
    result.map(outcome => outcome.name) == plan.partitions.keys()
  }

  // A partition is abandoned only when it has had all its restarts since its latest headway, or the
  // run is interrupted.
  claim if succeeds {
    last Runner.save(runner) returned _ and every outcome in result {
      in_a_row = outcome.restarts - runner.schedule.forgiven_restarts(outcome.name)
      in_a_row <= options.policy.max_restarts
        and (outcome.failure is none
          or in_a_row == options.policy.max_restarts
          or is_interrupted returned true)
    }
  }

  // The restarts that are reported are those that were made.
  claim if succeeds {
    every outcome in result {
      every name, partition in plan.partitions {
        name != outcome.name or outcome.restarts == max(launch.start(partition).calls.size - 1, 0)
      }
    }
  }

  // Whatever its children print, no partition is restarted forever.
  claim before launch.start(partition, _) {
    launch.start(partition).calls.size <= most_restarts(options.policy, partition)
  }

  // Whenever checkpoints are saved or a child is started, the output has taken each vouched record
  // and nothing else. By Runner's claim, those are just the offsets that the progress counts.
  claim before Runner.save(runner) {
    runner.has_appended([]) and identical(runner.initial, old progress)
  }

  claim before Runner.start_next_child(runner) { runner.has_appended([]) }
  claim never uses Output.record_checkpoints except [Runner.save]
  claim never uses Output.append except [Batch.write]
  claim never uses Batch.write except [Runner.read_output, Runner.end_child]

  // The same is so of the progress that's reported, which has been saved.
  claim if succeeds {
    last Runner.save(runner) returned _
      and runner.has_appended([])
      and every outcome in result { outcome.progress == runner.progress[outcome.name] }
  }

  // What's saved or reported as finished was finished by `end_child`, or by an earlier run.
  claim before Runner.save(runner) { finished_only_by_exit(old progress, runner.progress) }
  claim if succeeds {
    every outcome in result { (outcome.failure is none) == outcome.progress.is_finished }
  }

  // However the run ends, its children are stopped.
  claim Pool.stop_all.calls.size == 1

  // Each child's lines have the limit that was asked for.
  claim before Splitter.new(limit) { limit == options.max_line_bytes }

  // Nothing gets around the claims on reading a child's lines and its exit.
  claim never uses Progress.add_checkpoint except [Attempt.read_line]
  claim never uses Progress.add_empty except [Attempt.read_line, Attempt.read_exit]
  claim never uses Attempt.read_line except [Child.read_lines]
  claim never uses Child.read_lines except [Runner.read_output]
  claim never uses Runner.read_output except [Runner.handle_events]
  claim never uses Runner.end_child except [Runner.handle_events]
  claim never uses Attempt.new except [Runner.start_next_child]
  claim never uses Schedule.note_headway except [Runner.end_child]
  claim never uses exec.start except [Runner.start_next_child]

  unfinished = plan.partitions.keys().filter(name => not progress[name].is_finished)
  var runner = Runner {
    plan,
    max_line_bytes: options.max_line_bytes,
    stalls: StallWatch.new(options.stall_timeout, Clock.monotonic()),
    schedule: Schedule.new(unfinished, options.policy),
    initial: proof_only(progress),
    progress,
  }

  while not runner.schedule.is_done() and not is_interrupted() {
    invariant identical(runner.plan, plan) and runner.schedule.policy == options.policy
    invariant runner.schedule.names == unfinished and runner.has_counted_starts([])
    invariant finished_only_by_exit(old progress, runner.progress)
    invariant runner.has_appended([]) and identical(runner.initial, old progress)
    invariant every name: Text {
      unfinished.has(name) or runner.progress.get(name) == (old progress).get(name)
    }

    runner.run_round() catch e {
      runner.stop_children()
      fail e
    }
  }

  prove runner.has_appended([])
  runner.stop_children()
  prove runner.has_appended([])
  runner.save()
  prove runner.has_appended([])
  prove every name, _ in plan.partitions {
    unfinished.has(name) or runner.progress[name].is_finished
  }

  runner.outcomes()
}

// A signal cancels the task. Claims can name this function, but not the one that it calls.
fn is_interrupted() -> Bool { tasks.is_canceled() }

fn Runner.save(self) {
  claim before Output.record_checkpoints(partitions) { identical(partitions, @progress) }
  claim if succeeds { Output.record_checkpoints returned :done }

  output.record_checkpoints(@progress)
}

// The run is ending, so the children that are left won't be heard from again.
fn Runner.stop_children(edit self) {
  // A second Ctrl-C would cut their grace period short.
  sockets.ignore_signals([:int], () => @processes.stop_all())
  for name, child in @children { log.unvouched(name, child.attempt) }
}

fn Runner.outcomes(self) -> List<Outcome> {
  claim result.map(outcome => outcome.name) == @plan.partitions.keys()
  claim every outcome in result {
    @plan.partitions.has(outcome.name)
      and @progress.get(outcome.name) == outcome.progress
      and (outcome.failure is none) == outcome.progress.is_finished
      and outcome.restarts == max(@schedule.starts.count_of(outcome.name) - 1, 0)
  }

  @plan.partitions.keys().map(name => @outcome(name))
}

fn Runner.outcome(self, name: Str) -> Outcome {
  claim (result.failure is none) == @progress[name].is_finished
  claim result.name == name and result.progress == @progress[name]
  claim result.restarts == max(@schedule.starts.count_of(name) - 1, 0)

  progress = @progress[name]
  failure: Failure? = if progress.is_finished {
    none
  } else {
    @failures.get(name) else :interrupted
  }

  Outcome { name, progress, restarts: @restarts.get(name) else 0, failure }
}

fn Runner.run_round(edit self) {
  // These carry the claims on `run` through one round.
  claim @has_counted_starts(old @schedule.starts)
  claim if succeeds { @has_appended(old @vouched) }
  claim before Runner.save(runner) {
    runner.has_appended(old @vouched) and identical(runner.initial, old @initial)
  }

  claim before Runner.start_next_child(runner) { runner.has_appended(old @vouched) }
  claim if succeeds { finished_only_by_exit(old @progress, @progress) }
  claim before Runner.save(runner) { finished_only_by_exit(old @progress, runner.progress) }

  while not is_interrupted() and @start_next_child() {
    invariant identical(@plan, old @plan) and @schedule.policy == old @schedule.policy
    invariant @has_counted_starts(old @schedule.starts) and @vouched == old @vouched
  }

  @stalls.begin_round(Clock.monotonic())
  @stalls.note_idle(@processes.wait(@time_to_wait()))
  @handle_events()
  @stop_stalled()
  if @checkpoints_due is some(due) and due <= Clock.monotonic() {
    @save()
    @checkpoints_due = none
  }
}

fn Runner.handle_events(edit self) {
  claim @schedule.starts == old @schedule.starts
  claim if succeeds { @has_appended(old @vouched) }
  claim if succeeds { finished_only_by_exit(old @progress, @progress) }

  // Each child's output and exit go to its own partition.
  claim before Runner.read_output(_, name, bytes) {
    last Pool.next returned some(:output(sender, sent)) and sender == name and sent == bytes
  }

  claim before Runner.end_child(_, name, status) {
    last Pool.next returned some(:exited(sender, ended)) and sender == name and ended == status
  }

  while @processes.next() is some(event) {
    invariant @has_appended(old @vouched) and finished_only_by_exit(old @progress, @progress)

    match take event {
      :output(name, bytes) => {
        @read_output(name, bytes)
        @stalls.note_output(name, bytes, @children[name].attempt.emitted_up_to, Clock.monotonic())
      }
      :errors(name, bytes) => log.child_stderr(name, bytes)
      :exited(name, status) => @end_child(name, status)
    }
  }
}

fn Runner.time_to_wait(self) -> Duration {
  now = Clock.monotonic()
  var waits = [@schedule.next_due(), @checkpoints_due].filter_map(due => (try due) - now)
  if @stalls.time_to_wait(now) is some(wait) { waits.push(wait) }
  max(waits.min() else forever, shortest_wait)
}

fn Runner.stop_stalled(edit self) {
  for name in @stalls.stalled() {
    @children[name].mark_stalled()
    @stop_child(name)
  }
}

// Begins to stop a child that has a fault. Its exit comes later, as an event.
fn Runner.stop_child(edit self, name: Str) {
  @stalls.forget(name)
  @processes.stop(name)
}

// Returns false if no partition can start now.
fn Runner.start_next_child(edit self) -> Bool {
  // A child is never told to begin past an offset that's neither written nor counted as empty.
  claim before launch.start(partition, resume_at) {
    resume_at == (old @progress)[partition.name].checkpoint
      and resume_at <= (old @progress)[partition.name].next
  }

  // It's started only within the limits, and for an unfinished partition that has no child.
  claim before launch.start(partition, _) {
    old @children.size < old @schedule.policy.jobs
      and (old @plan).partitions.get(partition.name) == partition
      and not (old @children).has(partition.name)
      and not (old @progress)[partition.name].is_finished
      and (old @schedule.starts).count_of(partition.name)
        <= (old @schedule).allowed_restarts(partition.name)
  }

  claim before launch.start(partition, _) {
    (old @schedule.starts).count_of(partition.name)
      <= most_restarts(old @schedule.policy, partition)
  }

  // Only offsets that are written or counted as empty can earn restarts. So whatever its children
  // print, a partition with none of those gets just the usual number.
  claim before launch.start(partition, _) {
    progress = (old @progress)[partition.name]
    (old @schedule.starts).count_of(partition.name)
      <= old @schedule.policy.max_restarts * (1 + 2 * (progress.next - progress.start))
  }

  // Its headway is measured from where it was told to begin.
  claim every launch.start(partition, resume_at) returned _ {
    @children.get(partition.name)?.from == resume_at
  }

  claim @has_counted_starts(old @schedule.starts)
  claim launch.start.calls.size == Int(result)

  // A new child inherits nothing from the last one.
  claim identical(@progress, old @progress)
  claim every name, child in @children {
    child.attempt
      == if (old @children).get(name) is some(earlier) { earlier.attempt } else { Attempt.new() }
  }

  turn = @schedule.start_next(Clock.monotonic()) else return false
  name = turn.name
  from = @progress[name].checkpoint
  if turn.restarts > 0 {
    @restarts[name] = turn.restarts
    log.restarting(name, from, turn.restarts)
  }

  @processes.add(name, launch.start(@plan.partitions[name], from))
  @children[name] = Child.new(from, @max_line_bytes)
  @stalls.start_timer(name, emitted_up_to: none, now: Clock.monotonic())
  true
}

// Vouched records are appended before this returns, so neither a restart nor the recorded
// checkpoints can get ahead of them.
fn Runner.read_output(edit self, name: Str, bytes: [u8]) {
  claim before Child.read_lines(_, partition, _, passed) { partition == name and passed == bytes }
  claim Child.read_lines.calls.size == 1
  claim every Child.read_lines(_, _, _, _) returned batch {
    @vouched == old @vouched + batch.entries
  }

  claim every other: Text { other == name or @has_left_alone(other, old self) }
  claim if succeeds { @has_appended(old @vouched) }

  batch = @children[name].read_lines(name, edit @progress[name], bytes)
  batch.write(edit @vouched)
  @note_progress()
  if @children[name].attempt.fault is not none { @stop_child(name) }
}

fn Runner.note_progress(edit self) {
  if @checkpoints_due is none { @checkpoints_due = Clock.monotonic() + checkpoint_interval }
}

fn Runner.end_child(edit self, name: Str, status: exec.ExitStatus) {
  // The partition is finished just if this child emitted its end offset, and exited with 0 in good
  // standing.
  claim if succeeds {
    attempt = (old @children)[name].attempt
    @progress[name].is_finished
      == (status is :exited(0)
        and attempt.fault is none
        and attempt.emitted_up_to == @progress[name].end)
  }

  claim every other: Text { other == name or @has_left_alone(other, old self) }
  claim if succeeds { not @children.has(name) }

  // Headway starts the count again, however the child failed. The partition is then abandoned just
  // if the count is at the limit.
  claim if succeeds and not @progress[name].is_finished {
    restarts = (old @schedule).running[name]
    @schedule.forgiven_restarts(name)
        == (if (old self).has_made_headway(name) {
          restarts
        } else {
          (old @schedule).forgiven_restarts(name)
        })
      and @failures.has(name) == (restarts >= @schedule.allowed_restarts(name))
      and @reach_of(name)
        == max((old self).reach_of(name), (old @children)[name].attempt.furthest_record)
  }

  // A child that made headway is never the last, unless there are no restarts at all.
  claim if succeeds and not @progress[name].is_finished and @schedule.policy.max_restarts > 0 {
    if (old self).has_made_headway(name) { not @schedule.retired.has(name) }
  }

  // All that's appended is the record that this child's exit vouches for.
  claim before Child.read_exit(child, partition, _, judged) {
    child.attempt == (old @children)[name].attempt and partition == name and judged == status
  }

  claim Child.read_exit.calls.size == 1
  claim every Child.read_exit(_, _, _, _) returned batch {
    @vouched == old @vouched + batch.entries
  }

  claim if succeeds { @has_appended(old @vouched) }

  edit child = @children.get(name) else panic("only a running child can end")
  edit progress = @progress[name]
  child.read_exit(name, edit progress, status).write(edit @vouched)
  log.unvouched(name, child.attempt)
  failure = child.attempt.failure(progress, status)
  if failure is none { progress.finish() } else { @judge_headway(name) }
  _ = @children.swap_remove(name)
  @stalls.forget(name)
  will_restart = @schedule.end(name, failure is not none, Clock.monotonic())
  reason = failure else {
    @note_progress()
    return log.finished(name)
  }

  if will_restart { return log.child_failed(name, reason) }

  log.abandoned(name, reason)
  @failures[name] = reason
}

// Call this for a child that has failed, before it gives up its slot.
fn Runner.judge_headway(edit self, name: Str) {
  proved require @children.has(name)

  child = @children[name]
  earlier = @reached.get(name) else 0
  if headway.is_headway(
    child.attempt.furthest_record,
    earlier,
    child.from,
    @progress[name].checkpoint,
  ) {
    @schedule.note_headway(name)
  }

  @reached[name] = max(earlier, child.attempt.furthest_record)
}
