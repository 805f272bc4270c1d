// Which partition gets a child next. Partitions are known by their names.

pub type Jobs = Int where it >= 1
pub type Restarts = Int where it >= 0
pub data Policy { jobs: Jobs, max_restarts: Restarts, restart_delay: Duration }

// One start of a child. `restarts` is 0 for a partition's first.
pub data Turn { name: Text, restarts: Restarts }

data Retry { turn: Turn, due: MonotonicTime }

pub type Schedule {
  pub readonly policy: Policy,
  pub readonly running: Map<Text, Restarts>,
  unstarted: Deque<Text>,
  retries: Deque<Retry>,  // All wait equally long, so the first is due first.
}
  claim @running.size <= @policy.jobs

// The names have to differ.
pub fn Schedule.new(names: [Text], policy: Policy) -> Schedule {
  claim result.policy == policy and result.running.is_empty()

  var unstarted = Deque<Text>()
  for name in names { unstarted.push_back(name) }
  Schedule { policy, running: Map(), unstarted, retries: Deque() }
}

pub fn Schedule.is_done(self) -> Bool {
  @running.is_empty() and @unstarted.is_empty() and @retries.is_empty()
}

fn Schedule.has_room(self) -> Bool { @running.size < @policy.jobs }

// Gives a slot to a restart that's due, or else to the next partition of the plan.
pub fn Schedule.start_next(edit self, now: MonotonicTime) -> Turn? {
  claim @policy == old @policy
  claim if result is some(turn) {
    old @running.size < @policy.jobs and @running.has(turn.name)
  } else {
    identical(self, old self)
  }

  // No slot is left idle while a partition has yet to start.
  claim if result is none { @running.size == @policy.jobs or @unstarted.is_empty() }

  if not @has_room() { return none }
  turn = if @retries.first() is some(first) and first.due <= now {
    (try @retries.pop_front()).turn
  } else {
    Turn { name: try @unstarted.pop_front(), restarts: 0 }
  }

  @running[turn.name] = turn.restarts
  turn
}

// When to call `start_next` again if no child ends meanwhile.
pub fn Schedule.next_due(self) -> MonotonicTime? {
  if @has_room() { @retries.first()?.due } else { none }
}

// Frees the slot of a child that has ended. Returns true if its partition will get another.
pub fn Schedule.end(edit self, name: Str, has_failed: Bool, now: MonotonicTime) -> Bool {
  require @running.has(name)
  claim result == (has_failed and (old @running)[name] < @policy.max_restarts)
  claim @policy == old @policy and @running.size == old @running.size - 1

  restarts = @running.swap_remove(name) else panic("it's running")
  if not has_failed or restarts >= @policy.max_restarts { return false }
  turn = Turn { name, restarts: restarts + 1 }
  @retries.push_back(Retry { turn, due: now + @policy.restart_delay })
  true
}
