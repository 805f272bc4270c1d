// Which partition gets a child next. Partitions are known by their names.

pub type Jobs = Int where it >= 1
pub type Restarts = Int where it >= 0
pub data Policy { jobs: Jobs, max_restarts: Restarts, restart_delay: Duration }

// One start of a child. `restarts` is 0 for a partition's first.
pub data Turn { name: Text, restarts: Restarts }

data Retry { turn: Turn, due: MonotonicTime }

pub type Schedule {
  pub readonly policy: Policy,
  pub readonly running: Map<Text, Restarts>,
  // The restarts that came before each partition's latest headway, and so no longer count.
  pub readonly forgiven: Map<Text, Restarts> = Map(),
  unstarted: Deque<Text>,
  retries: Deque<Retry>,  // All wait equally long, so the first is due first.

  // For proofs: the partitions that it was given, a name for each start of a child and for each
  // time that a count fell back to 0, and the partitions that will get no further child.
  pub readonly names: ProofOnly<List<Text>>,
  pub readonly starts: ProofOnly<List<Text>> = proof_only([]),
  pub readonly resets: ProofOnly<List<Text>> = proof_only([]),
  pub readonly retired: ProofOnly<List<Text>> = proof_only([]),
}
  claim @running.size <= @policy.jobs
  // Each partition is in exactly one place, so none is lost or doubled.
  claim every name: Text {
    @unstarted.items().count_of(name)
        + @retries.items().count(retry => retry.turn.name == name)
        + Int(@running.has(name))
        + @retired.count_of(name)
      == Int(@names.has(name))
  }
  // Since its latest headway, no partition is restarted more often than the policy allows.
  claim every name: Text { @starts.count_of(name) <= 1 + @allowed_restarts(name) }
  claim every name: Text {
    @forgiven_restarts(name) <= max(@starts.count_of(name) - 1, 0)
  }
  claim every name: Text {
    @forgiven_restarts(name) <= @policy.max_restarts * @resets.count_of(name)
  }
  // Wherever a partition is, its count of restarts is true.
  claim every name in @unstarted.items() { @starts.count_of(name) == 0 }
  claim every name, restarts in @running { @starts.count_of(name) == restarts + 1 }
  claim every retry in @retries.items() {
    @starts.count_of(retry.turn.name) == retry.turn.restarts
      and retry.turn.restarts <= @allowed_restarts(retry.turn.name)
  }
  claim every method { @policy == old @policy and @names == old @names }
  claim every method except [note_headway] {
    identical(@forgiven, old @forgiven) and @resets == old @resets
  }

pub spec fn Schedule.forgiven_restarts(self, name: Str) -> Int { @forgiven.get(name) else 0 }

// How many restarts the partition may have had in all, unless it makes more headway.
pub spec fn Schedule.allowed_restarts(self, name: Str) -> Int {
  @forgiven_restarts(name) + @policy.max_restarts
}

pub fn Schedule.new(names: [Text], policy: Policy) -> Schedule {
  proved require every name in names { names.count_of(name) == 1 }
  claim result.policy == policy and result.running.is_empty()
  claim result.names == names and result.starts.is_empty() and result.retired.is_empty()
  claim result.forgiven.is_empty() and result.resets.is_empty()

  var unstarted = Deque<Text>()
  for name in names { unstarted.push_back(name) }
  Schedule { policy, running: Map(), unstarted, retries: Deque(), names: proof_only(names) }
}

pub fn Schedule.is_done(self) -> Bool {
  claim result == every name: Text { @names.has(name) == @retired.has(name) }

  // A partition that's running or waiting isn't retired.
  prove every name, _ in @running { @names.has(name) and not @retired.has(name) }
  prove every retry in @retries.items() {
    @names.has(retry.turn.name) and not @retired.has(retry.turn.name)
  }

  @running.is_empty() and @unstarted.is_empty() and @retries.is_empty()
}

fn Schedule.has_room(self) -> Bool { @running.size < @policy.jobs }

// Gives a slot to a restart that's due, or else to the next partition of the plan.
pub fn Schedule.start_next(edit self, now: MonotonicTime) -> Turn? {
  claim if result is some(turn) {
    old @running.size < @policy.jobs and @running.has(turn.name)
  } else {
    identical(self, old self)
  }

  // No partition runs twice at once, or again once it's retired.
  claim if result is some(turn) {
    @names.has(turn.name) and not (old @running).has(turn.name) and not @retired.has(turn.name)
  }

  claim if result is some(turn) {
    @starts == old @starts + [turn.name] and turn.restarts == (old @starts).count_of(turn.name)
  }

  claim if result is some(turn) {
    @running.size == old @running.size + 1 and every other: Text {
      other == turn.name or @running.get(other) == (old @running).get(other)
    }
  }

  claim @retired == old @retired

  // No slot is left idle while a partition has yet to start.
  claim if result is none { @running.size == @policy.jobs or @unstarted.is_empty() }

  if not @has_room() { return none }
  turn = if @retries.first() is some(first) and first.due <= now {
    (try @retries.pop_front()).turn
  } else {
    Turn { name: try @unstarted.pop_front(), restarts: 0 }
  }

  @running[turn.name] = turn.restarts
  @starts = proof_only(@starts + [turn.name])
  turn
}

// The restarts that count toward the limit, for a partition whose child is running.
fn Schedule.restarts_in_a_row(self, name: Str) -> Int {
  @running[name] - (@forgiven.get(name) else 0)
}

// Starts a partition's count again, because its running child has made headway.
pub fn Schedule.note_headway(edit self, name: Str) {
  require @running.has(name)
  claim identical(self, Schedule { ..old self, forgiven: @forgiven, resets: @resets })
  claim every other: Text {
    @forgiven_restarts(other)
      == if other == name { @running[name] } else { (old self).forgiven_restarts(other) }
  }

  claim @resets
    == if @running[name] > (old self).forgiven_restarts(name) {
      old @resets + [name]
    } else {
      old @resets
    }

  if @restarts_in_a_row(name) == 0 { return }
  @resets = proof_only(@resets + [name])
  @forgiven[name] = @running[name]
}

// When to call `start_next` again if no child ends meanwhile.
pub fn Schedule.next_due(self) -> MonotonicTime? {
  if @has_room() { @retries.first()?.due } else { none }
}

// Frees the slot of a child that has ended. Returns true if its partition will get another.
pub fn Schedule.end(edit self, name: Str, has_failed: Bool, now: MonotonicTime) -> Bool {
  require @running.has(name)
  claim result == (has_failed and (old @running)[name] < @allowed_restarts(name))
  claim @running.size == old @running.size - 1 and not @running.has(name)
  claim every other: Text {
    other == name or @running.get(other) == (old @running).get(other)
  }

  claim @starts == old @starts
  claim @retired == if result { old @retired } else { old @retired + [name] }

  in_a_row = @restarts_in_a_row(name)
  restarts = @running.swap_remove(name) else panic("it's running")
  if not has_failed or in_a_row >= @policy.max_restarts {
    @retired = proof_only(@retired + [name])
    return false
  }

  turn = Turn { name, restarts: restarts + 1 }
  @retries.push_back(Retry { turn, due: now + @policy.restart_delay })
  true
}
