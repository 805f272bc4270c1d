import sim
import ./restarts { Restarts }

test "a restart waits out its delay without a slot, and then goes first" {
  now = Clock.monotonic()
  var schedule = Schedule.new(["a", "b", "c"], jobs: 1, restart_delay: 5s)
  expect schedule.start_next(now) == "a"
  expect schedule.start_next(now) is none
  schedule.retry_later("a", now)
  expect schedule.next_due() == now + 5s

  expect schedule.start_next(now + 4s) == "b"
  expect schedule.next_due() is none
  schedule.retire("b")
  expect schedule.start_next(now + 5s) == "a"
  schedule.retire("a")
  expect not schedule.is_done()
}

type Few = Int where 0 <= it <= 3

// For each of a partition's children that fails, whether it makes headway.
type Failures = List<Bool> where it.size <= 12

fn children_needed(failures: [Bool], max_restarts: Int) -> Int {
  var count = 0
  for child, has_made_headway in failures {
    if has_made_headway { count = 0 }
    if count >= max_restarts { return child + 1 }
    count += 1
  }

  failures.size + 1
}

test "each partition runs until it succeeds or has used its restarts, in any order of exits" (
  failures: List<Failures>,
  extra_jobs: Few,
  max_restarts: Few,
) {
  names = List.filled_by(failures.size, index => "{index}")
  var schedule = Schedule.new(names, jobs: 1 + extra_jobs, restart_delay: 2s)
  var restarts = List.filled(failures.size, Restarts.new(max_restarts, from: 0))
  var now = Clock.monotonic(), running = List<Int>(), starts = List.filled(failures.size, 0)
  while not schedule.is_done() {
    while schedule.start_next(now) is some(name) {
      index = name.to_int() else panic("the names are numbers")
      if starts[index] > 0 { restarts[index].note_restart() }
      expect not running.has(index) and restarts[index].total == starts[index]
      running.push(index)
      starts[index] += 1
    }

    expect running.size <= 1 + extra_jobs
    now += 1s
    if running.is_empty() { continue }
    ended = running.remove(Sim.below(running.size))
    failure = failures[ended].get(starts[ended] - 1)
    edit own = restarts[ended]
    if failure is some(has_made_headway) {
      own.note_failure(checkpoint: own.from + Int(has_made_headway), furthest_record: 0)
    }

    if failure is not none and own.has_any_left() {
      schedule.retry_later(names[ended], now)
    } else {
      schedule.retire(names[ended])
    }
  }

  expect starts == failures.map(own => children_needed(own, max_restarts))
}
