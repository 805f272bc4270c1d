// How many children the limit on open files has room for.
import runtime

// A child has two pipes, and the runtime takes three descriptors to watch it and its tree.
// test/limit_open_files_each.sh fails if this is too low.
const per_child = 5

// Saving checkpoints takes three, and starting a child takes two more than it keeps, but those
// never overlap. The other two are for a thread of the runtime that may be late to open its own.
const spare = 5

// Counts the files that are open now, including any that the tool inherited. Returns none if the
// runtime can't tell, as in a simulation.
pub fn room_for_children() -> Size? {
  free = (try runtime.read(:handles)) - (try runtime.read(:handles_open))
  max(free - spare, 0) / per_child
}
