// The steps in a child's life, in order: it's started, read, perhaps stopped, and ended.
part of runner

// Returns false if no partition can start now.
fn Runner.start_next_child(edit self) -> Bool {
  // A child is never told to begin past an offset that's neither written nor counted as empty.
  claim before launch.start(partition, resume_at) {
    resume_at == (old @progress)[partition.name].checkpoint
      and resume_at <= (old @progress)[partition.name].next
  }

  // It's started only within the limit on jobs, and for an unfinished partition that has no child.
  claim before launch.start(partition, _) {
    old @children.size < old @options.jobs
      and (old @plan).partitions.get(partition.name) == partition
      and not (old @children).has(partition.name)
      and not (old @progress)[partition.name].is_finished
  }

  // There are three bounds on restarts. The first is the rule itself, and only limits those since
  // the latest headway.
  claim before launch.start(partition, _) {
    if (old @restarts).get(partition.name) is some(own) { own.in_a_row < old @options.max_restarts }
  }

  // The second limits all of them by the offsets that are written or counted as empty so far. So
  // whatever its children print, a partition that has none of those gets just the usual number.
  claim before launch.start(partition, _) {
    progress = (old @progress)[partition.name]
    starts_of(old @restarts, partition.name)
      <= old @options.max_restarts * (1 + 2 * (progress.next - progress.start))
  }

  // The third limits all of them by the plan alone, which is how `run` shows that restarts end.
  claim before launch.start(partition, _) {
    starts_of(old @restarts, partition.name) <= most_restarts(old @options, partition)
  }

  // A restart adds to the count in a row, and its headway is measured from where it's told to
  // begin.
  claim every launch.start(partition, resume_at) returned _ {
    name = partition.name
    @restarts.get(name)?.from == resume_at
      and @furthest_record(name) == (old self).furthest_record(name)
      and @restarts_in_a_row(name)
        == (old self).restarts_in_a_row(name) + Int((old @restarts).has(name))
  }

  claim every other: Text {
    @children.has(other) != (old @children).has(other) or @has_left_alone(other, old self)
  }

  claim @has_counted_starts(old @restarts)
  claim launch.start.calls.size == Int(result)

  // A new child inherits nothing from the last one.
  claim identical(@progress, old @progress)
  claim every name, child in @children {
    child.attempt
      == if (old @children).get(name) is some(earlier) { earlier.attempt } else { Attempt.new() }
  }

  name = @schedule.start_next(Clock.monotonic()) else return false
  from = @progress[name].checkpoint
  if edit @restarts.get(name) is some(own) {
    proof restarts.are_bounded(own, @progress[name])
    own.note_restart()
    log.restarting(name, from, own.total)
  } else {
    @restarts[name] = Restarts.new(@options.max_restarts, from)
  }

  @processes.add(name, launch.start(@plan.partitions[name], from))
  @children[name] = Child.new(@options.max_line_bytes)
  @stalls.start_timer(name, emitted_up_to: none, now: Clock.monotonic())
  true
}

// Vouched records are appended before this returns, so neither a restart nor the recorded
// checkpoints can get ahead of them.
fn Runner.read_output(edit self, name: Str, bytes: [u8]) {
  claim before Child.read_lines(_, partition, _, passed) { partition == name and passed == bytes }
  claim Child.read_lines.calls.size == 1
  claim every Child.read_lines(_, _, _, _) returned batch {
    @vouched == old @vouched + batch.entries
  }

  claim every other: Text { other == name or @has_left_alone(other, old self) }
  claim if succeeds { @has_appended(old @vouched) }

  batch = @children[name].read_lines(name, edit @progress[name], bytes)
  batch.write(edit @vouched)
  @note_progress()
  if @children[name].attempt.fault is not none { @stop_child(name) }
}

fn Runner.stop_stalled(edit self) {
  for name in @stalls.stalled() {
    @children[name].mark_stalled()
    @stop_child(name)
  }
}

// Begins to stop a child that has a fault. Its exit comes later, as an event.
fn Runner.stop_child(edit self, name: Str) {
  @stalls.forget(name)
  @processes.stop(name)
}

fn Runner.end_child(edit self, name: Str, status: exec.ExitStatus) {
  // The partition is finished just if this child emitted its end offset, and exited with 0 in good
  // standing.
  claim if succeeds {
    attempt = (old @children)[name].attempt
    @progress[name].is_finished
      == (status is :exited(0)
        and attempt.fault is none
        and attempt.emitted_up_to == @progress[name].end)
  }

  claim every other: Text { other == name or @has_left_alone(other, old self) }
  claim starts_of(@restarts, name) == starts_of(old @restarts, name)
  claim if succeeds { not @children.has(name) }

  // Any other child has failed, and the rule for restarts decides what becomes of its partition.
  claim if succeeds and not @progress[name].is_finished { @has_judged_failure(name, old self) }

  // A child that made headway is never the last, unless there are no restarts at all.
  claim if succeeds and not @progress[name].is_finished and @options.max_restarts > 0 {
    if (old self).has_made_headway(name) { not @schedule.retired.has(name) }
  }

  // All that's appended is the record that this child's exit vouches for.
  claim before Runner.read_exit(runner, partition, judged) {
    identical(runner, old self) and partition == name and judged == status
  }

  claim Runner.read_exit.calls.size == 1
  claim if succeeds { @has_appended(old @vouched) }

  @read_exit(name, status)
  @stalls.forget(name)
  log.unvouched(name, @children[name].attempt)
  match @children[name].attempt.failure(@progress[name], status) {
    none => @finish_partition(name)
    some(reason) => @retry_or_abandon(name, reason)
  }
}

// Appends the record that the exit vouches for, if there is one.
fn Runner.read_exit(edit self, name: Str, status: exec.ExitStatus) {
  claim before Child.read_exit(child, partition, _, judged) {
    child.attempt == (old @children)[name].attempt and partition == name and judged == status
  }

  claim Child.read_exit.calls.size == 1
  claim every Child.read_exit(_, _, _, _) returned batch {
    @vouched == old @vouched + batch.entries
  }

  claim every other: Text { other == name or @has_left_alone(other, old self) }
  claim if succeeds { @has_appended(old @vouched) }

  // An exit changes nothing that the child is judged by.
  claim @children.has(name) and @progress[name].checkpoint == (old @progress)[name].checkpoint
  claim @children[name].attempt.furthest_record == (old @children)[name].attempt.furthest_record
  claim (@children[name].attempt.failure(@progress[name], status) is none)
    == (status is :exited(0)
      and (old @children)[name].attempt.fault is none
      and (old @children)[name].attempt.emitted_up_to == @progress[name].end)

  batch = @children[name].read_exit(name, edit @progress[name], status)
  batch.write(edit @vouched)
}

fn Runner.finish_partition(edit self, name: Str) {
  proved require @children.has(name) and @progress[name].next > @progress[name].end
  claim every other: Text { other == name or @has_left_alone(other, old self) }
  claim @progress[name].is_finished and not @children.has(name)
  claim @progress[name].end == (old @progress)[name].end

  @progress[name].finish()
  _ = @children.swap_remove(name)
  @schedule.retire(name)
  @note_progress()
  log.finished(name)
}

fn Runner.retry_or_abandon(edit self, name: Str, reason: Failure) {
  proved require @children.has(name)
  claim @has_judged_failure(name, old self) and not @progress[name].is_finished
  claim every other: Text { other == name or @has_left_alone(other, old self) }
  claim starts_of(@restarts, name) == starts_of(old @restarts, name)
  claim identical(@progress, old @progress) and not @children.has(name)

  failed = @children.swap_remove(name) else panic("it has a child")
  edit own = @restarts[name]
  own.note_failure(@progress[name].checkpoint, failed.attempt.furthest_record)
  if own.has_any_left() {
    @schedule.retry_later(name, Clock.monotonic())
    log.child_failed(name, reason)
  } else {
    @schedule.retire(name)
    @failures[name] = reason
    log.abandoned(name, reason)
  }
}
