// Terms for the runner's claims. None of this is built.
part of runner

spec fn has_ranges_of(plan: Plan, progress: Map<Text, Progress>) -> Bool {
  every name, partition in plan.partitions {
    progress.get(name) is some(own) and own.start == partition.start and own.end == partition.end
  }
}

// How many children the partition has had.
spec fn starts_of(counts: Map<Text, Restarts>, name: Str) -> Int {
  if counts.get(name) is some(own) { own.total + 1 } else { 0 }
}

spec fn Runner.restarts_in_a_row(self, name: Str) -> Int { @restarts.get(name)?.in_a_row else 0 }

spec fn Runner.furthest_record(self, name: Str) -> Int {
  @restarts.get(name)?.furthest_record else 0
}

// Whether the partition's running child would have made headway if it failed now: it has moved the
// checkpoint, or printed a record past its start and past every record of the earlier children.
spec fn Runner.has_made_headway(self, name: Str) -> Bool {
  @children.get(name) is some(running)
    and @progress.get(name) is some(progress)
    and @restarts.get(name) is some(own)
    and (progress.checkpoint != own.from
      or (running.attempt.furthest_record > own.from
        and running.attempt.furthest_record > own.furthest_record))
}

// The child that was running in `earlier` has failed. Headway starts the count again, however it
// failed, and the partition is then abandoned just if the count is at the limit.
spec fn Runner.has_judged_failure(self, name: Str, earlier: Runner) -> Bool {
  in_a_row = if earlier.has_made_headway(name) { 0 } else { earlier.restarts_in_a_row(name) }
  earlier.children.get(name) is some(failed)
    and @restarts_in_a_row(name) == in_a_row
    and @failures.has(name) == (in_a_row >= @options.max_restarts)
    and @furthest_record(name) == max(earlier.furthest_record(name), failed.attempt.furthest_record)
}

// The checkpoint and the records can each make headway just once for each offset of the range.
spec fn most_restarts(options: Options, partition: Partition) -> Int {
  options.max_restarts * (2 * (partition.end - partition.start + 1))
}

// Just the children that were started since the counts were `earlier` have been added to them.
spec fn Runner.has_counted_starts(self, earlier: Map<Text, Restarts>) -> Bool {
  every name, partition in @plan.partitions {
    starts_of(@restarts, name) == starts_of(earlier, name) + launch.start(partition).calls.size
  }
}

// The output has taken just the records that were vouched for since those in `earlier`.
spec fn Runner.has_appended(self, earlier: [Entry]) -> Bool {
  has_no_failed_append() and lines_of(earlier) + appended() == lines_of(@vouched)
}

// A partition that has finished since `earlier` had a child that exited with 0.
spec fn finished_only_by_exit(earlier: Map<Text, Progress>, now: Map<Text, Progress>) -> Bool {
  every name, progress in now {
    not progress.is_finished
      or earlier.get(name)?.is_finished == true
      or any Runner.end_child(_, ended, status) returned _ {
        ended == name and status is :exited(0)
      }
  }
}

spec fn Runner.has_left_alone(self, name: Str, earlier: Runner) -> Bool {
  @progress.get(name) == earlier.progress.get(name)
    and @children.get(name)?.attempt == earlier.children.get(name)?.attempt
    and identical(@restarts.get(name), earlier.restarts.get(name))
}
