// Which partition gets a child next. Partitions are known by their names.

pub type Jobs = Int where it >= 1

data Retry { name: Text, due: MonotonicTime }

pub type Schedule {
  pub readonly jobs: Jobs,
  restart_delay: Duration,
  pub readonly running: Set<Text>,
  unstarted: Deque<Text>,
  retries: Deque<Retry>,  // All wait equally long, so the first is due first.

  // For proofs: the partitions that it was given, and those that will get no further child.
  pub readonly names: ProofOnly<List<Text>>,
  pub readonly retired: ProofOnly<List<Text>> = proof_only([]),
}
  claim @running.size <= @jobs
  // Each partition is in exactly one place, so none is lost or doubled.
  claim every name: Text {
    @unstarted.items().count_of(name)
        + @retries.items().count(retry => retry.name == name)
        + Int(@running.has(name))
        + @retired.count_of(name)
      == Int(@names.has(name))
  }
  claim every method { @jobs == old @jobs and @names == old @names }

pub fn Schedule.new(names: [Text], jobs: Jobs, restart_delay: Duration) -> Schedule {
  proved require every name in names { names.count_of(name) == 1 }
  claim result.jobs == jobs and result.running.is_empty()
  claim result.names == names and result.retired.is_empty()

  var unstarted = Deque<Text>()
  for name in names { unstarted.push_back(name) }
  Schedule {
    jobs,
    restart_delay,
    running: Set(),
    unstarted,
    retries: Deque(),
    names: proof_only(names),
  }
}

pub fn Schedule.is_done(self) -> Bool {
  claim result == every name: Text { @names.has(name) == @retired.has(name) }

  // A partition that's running or waiting isn't retired.
  prove every name in @running { @names.has(name) and not @retired.has(name) }
  prove every retry in @retries.items() { @names.has(retry.name) and not @retired.has(retry.name) }

  @running.is_empty() and @unstarted.is_empty() and @retries.is_empty()
}

fn Schedule.has_room(self) -> Bool { @running.size < @jobs }

// Gives a slot to a restart that's due, or else to the next partition of the plan.
pub fn Schedule.start_next(edit self, now: MonotonicTime) -> Text? {
  claim if result is some(name) {
    old @running.size < @jobs and @running.has(name)
  } else {
    identical(self, old self)
  }

  // No partition runs twice at once, or again once it's retired.
  claim if result is some(name) {
    @names.has(name) and not (old @running).has(name) and not @retired.has(name)
  }

  claim if result is some(name) {
    @running.size == old @running.size + 1 and every other: Text {
      other == name or @running.has(other) == (old @running).has(other)
    }
  }

  claim @retired == old @retired

  // No slot is left idle while a partition has yet to start.
  claim if result is none { @running.size == @jobs or @unstarted.is_empty() }

  if not @has_room() { return none }
  name = if @retries.first() is some(first) and first.due <= now {
    (try @retries.pop_front()).name
  } else {
    try @unstarted.pop_front()
  }

  _ = @running.add(name)
  name
}

// When to call `start_next` again if no child ends meanwhile.
pub fn Schedule.next_due(self) -> MonotonicTime? {
  if @has_room() { @retries.first()?.due } else { none }
}

spec fn Schedule.has_freed_slot(self, name: Str, earlier: Set<Text>) -> Bool {
  @running.size == earlier.size - 1 and every other: Text {
    @running.has(other) == (earlier.has(other) and other != name)
  }
}

// Frees the slot of a partition that's to get another child after the delay.
pub fn Schedule.retry_later(edit self, name: Str, now: MonotonicTime) {
  require @running.has(name)
  claim @has_freed_slot(name, old @running) and @retired == old @retired

  _ = @running.swap_remove(name)
  @retries.push_back(Retry { name, due: now + @restart_delay })
}

// Frees the slot of a partition that's finished or abandoned.
pub fn Schedule.retire(edit self, name: Str) {
  require @running.has(name)
  claim @has_freed_slot(name, old @running) and @retired == old @retired + [name]

  _ = @running.swap_remove(name)
  @retired = proof_only(@retired + [name])
}
