// Terms for claims about what a run has added to its output. None of this is built.
import ./attempt { Record }
import ./output { Output }
import ./progress { Progress }
import ./protocol

pub spec data Entry { name: Text, record: Record }

pub spec fn entries_of(name: Str, vouched: Record?) -> [Entry] {
  if vouched is some(record) { [Entry { name, record }] } else { [] }
}

// All that has been passed to the output, in order.
pub spec fn appended() -> [u8] { Output.append.calls.flat_map(call => call.args.lines) }

pub spec fn has_no_failed_append() -> Bool {
  every Output.append(_) returned answer { answer is :done }
}

pub spec fn lines_of(entries: [Entry]) -> [u8] {
  opaque

  claim if entries.is_empty() { result.is_empty() }

  entries.flat_map(
    entry => protocol.output_line(entry.name, entry.record.offset, entry.record.payload)
  )
}

pub spec fn offsets_of(entries: [Entry], name: Str) -> [Int] {
  entries.filter(entry => entry.name == name).map(entry => Int(entry.record.offset))
}

// The entries are the offsets that each partition has gained and doesn't count as empty, each once
// and in order.
pub spec fn accounts_for(
  entries: [Entry],
  initial: Map<Text, Progress>,
  now: Map<Text, Progress>,
) -> Bool {
  opaque
  every name: Text {
    if initial.get(name) is some(earlier) {
      now.get(name) is some(later)
        and later.start == earlier.start
        and later.end == earlier.end
        and earlier.next <= later.next
        and earlier.written() + offsets_of(entries, name) == later.written()
    } else {
      not now.has(name) and offsets_of(entries, name).is_empty()
    }
  }
}
