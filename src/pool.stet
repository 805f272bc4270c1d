// The running children, which are read together. std/children would do most of this, but it doesn't
// say when a child's output closes, or when it begins to stop a child that has used the terminal.
import exec { Awaited, Exec }
import tasks
import ./process_tree { Event, ProcessTree, Source }

pub type Pool { trees: List<ProcessTree> = [], events: Deque<Event> = Deque() }

pub fn Pool.new() -> Pool { Pool {} }

// A child that couldn't be started gets an `exited` event, like any other.
pub fn Pool.add(edit self, name: Str, take started: exec.StartResult) {
  match take started {
    :started(child) => @trees.push(ProcessTree.new(name, child))
    :not_runnable => @events.push_back(:exited(name, :not_runnable))
    :failed(cause) => @events.push_back(:exited(name, :failed(cause)))
  }
}

pub fn Pool.next(edit self) -> Event? { @events.pop_front() }

// Waits until there's an event, for at most `limit`, or until the task is canceled. However it
// ends, each child that had printed something by the time of the call has been read. Returns how
// long it was idle.
pub fn Pool.wait(edit self, limit: Duration) -> Duration {
  var idle = 0s
  tasks.limit_waits(if @events.is_empty() { limit } else { 0s }, () => {
    loop {
      idle += @poll()
      if tasks.is_canceled() or not @events.is_empty() { break }
    }
  })

  idle
}

// Waits once, reads what's ready and does what's due. Returns how long it waited.
fn Pool.poll(edit self) -> Duration {
  var targets = List<Awaited>(), sources = List<(Size, Source)>()
  for at, tree in @trees {
    for source in Source.all {
      targets.push(tree.awaited(source) else continue)
      sources.push((at, source))
    }
  }

  began = Clock.monotonic()
  limit = @trees.filter_map(tree => (try tree.due(began)) - began).min() else forever
  answer = tasks.limit_waits(limit, () => Exec.wait_for_any(targets))

  // The runtime answers `unknown` at once if it can't tell what's ready. Every child is then tried,
  // and without a sleep the loop would spin.
  if answer is :unknown { _ = tasks.sleep(1ms) }
  idle = Clock.monotonic() - began
  if answer is :ready(indexes) {
    for index in indexes {
      (at, source) = sources[index]
      @trees[at].read(source, edit @events)
    }
  } else {
    // A wait with little time can end before it has seen what's ready, which would look like a
    // stall.
    for edit tree in @trees { tree.read_any(edit @events) }
  }

  now = Clock.monotonic()
  for at in reverse 0..@trees.size {
    if not @trees[at].advance(now, edit @events) { _ = @trees.remove(at) }
  }

  idle
}

// Begins to stop a child, unless it has had its last event.
pub fn Pool.stop(edit self, name: Str) {
  for edit tree in @trees {
    if tree.name == name { tree.stop() }
  }
}

// Stops every child, with their grace periods overlapping, and waits until they're gone, even in a
// canceled task. Their events are dropped.
pub fn Pool.stop_all(edit self) {
  for edit tree in @trees { tree.stop() }
  tasks.uncanceled(forever, () => {
    while not @trees.is_empty() {
      _ = @poll()
      @events.clear()
    }
  })
}
