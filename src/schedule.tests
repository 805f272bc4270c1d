import sim

test "a restart waits out its delay without a slot, and then goes first" {
  now = Clock.monotonic()
  var schedule =
    Schedule.new(["a", "b", "c"], Policy { jobs: 1, max_restarts: 1, restart_delay: 5s })
  expect schedule.start_next(now) == Turn { name: "a", restarts: 0 }
  expect schedule.start_next(now) is none
  expect schedule.end("a", has_failed: true, now: now)
  expect schedule.next_due() == now + 5s

  expect schedule.start_next(now + 4s) == Turn { name: "b", restarts: 0 }
  expect schedule.next_due() is none
  expect not schedule.end("b", has_failed: false, now: now + 5s)
  expect schedule.start_next(now + 5s) == Turn { name: "a", restarts: 1 }
  expect not schedule.end("a", has_failed: true, now: now + 5s)
  expect not schedule.is_done()
}

type Few = Int where 0 <= it <= 3

// For each of a partition's children that fails, whether it makes headway.
type Failures = List<Bool> where it.size <= 12

fn children_needed(failures: [Bool], max_restarts: Int) -> Int {
  var count = 0
  for child, has_made_headway in failures {
    if has_made_headway { count = 0 }
    if count >= max_restarts { return child + 1 }
    count += 1
  }

  failures.size + 1
}

test "each partition runs until it succeeds or has used its restarts, in any order of exits" (
  failures: List<Failures>,
  extra_jobs: Few,
  max_restarts: Few,
) {
  names = List.filled_by(failures.size, index => "{index}")
  var schedule =
    Schedule.new(names, Policy { jobs: 1 + extra_jobs, max_restarts, restart_delay: 2s })
  var now = Clock.monotonic(), running = List<Int>(), starts = List.filled(failures.size, 0)
  while not schedule.is_done() {
    while schedule.start_next(now) is some(turn) {
      index = turn.name.to_int() else panic("the names are numbers")
      expect not running.has(index) and turn.restarts == starts[index]
      running.push(index)
      starts[index] += 1
    }

    expect running.size <= 1 + extra_jobs
    now += 1s
    if running.is_empty() { continue }
    ended = running.remove(Sim.below(running.size))
    failure = failures[ended].get(starts[ended] - 1)
    if failure == true { schedule.note_headway(names[ended]) }
    _ = schedule.end(names[ended], failure is not none, now)
  }

  expect starts == failures.map(own => children_needed(own, max_restarts))
}
