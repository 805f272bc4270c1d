// Turns one child's output and exit into the records that it vouches for. Those count as written in
// the partition's progress at once, so the caller has to write each batch that it gets.
import exec { ExitStatus }
import ./attempt { Attempt }
import ./batch { Batch }
import ./ledger { Entry, entries_of, offsets_of }
import ./lines { Limit, Splitter }
import ./log
import ./progress { Progress }

pub type Child { pub readonly attempt: Attempt, pub readonly lines: Splitter }
  claim every method { @lines.limit == old @lines.limit }

pub fn Child.new(max_line_bytes: Limit) -> Child {
  claim result.attempt == Attempt.new() and result.lines.limit == max_line_bytes

  Child { attempt: Attempt.new(), lines: Splitter.new(max_line_bytes) }
}

spec fn vouched_by_lines(name: Str) -> [Entry] {
  Attempt.read_line.calls.flat_map(call => entries_of(name, (call.result else (none, :nothing)).0))
}

// The partition's progress has gained just the batch's records, and its range and status are the
// same.
pub spec fn has_gained(name: Str, earlier: Progress, later: Progress, batch: Batch) -> Bool {
  later.written() == earlier.written() + offsets_of(batch.entries, name)
    and (every other: Text { other == name or offsets_of(batch.entries, other).is_empty() })
    and earlier.next <= later.next
    and earlier.checkpoint <= later.checkpoint
    and later.start == earlier.start
    and later.end == earlier.end
    and later.is_finished == earlier.is_finished
}

// `bytes` are the next of the child's standard output, and may begin or end within a line.
pub fn Child.read_lines(edit self, name: Str, edit progress: Progress, bytes: [u8]) -> Batch {
  proved require @attempt.is_in_step(progress)
  claim @attempt.is_in_step(progress) and has_gained(name, old progress, progress, result)

  // The batch has just what this partition's lines vouch for.
  claim before Attempt.read_line(_, partition, _, _) { partition == name }
  claim result.entries == vouched_by_lines(name)

  // A line that's past the limit is never read, so it can't be written or vouch for anything.
  claim before Attempt.read_line(_, _, _, line) { line.size - 1 <= old @lines.limit }

  var batch = Batch.new(), at: Size = 0

  // What a child prints while it's being stopped is thrown away.
  while @attempt.fault is none {
    // The progress and the batch gain each record together.
    invariant @attempt.is_in_step(progress) and has_gained(name, old progress, progress, batch)
    invariant batch.entries == vouched_by_lines(name)

    found = @lines.read(bytes, edit at)
    if found is :too_long {
      @attempt.mark_line_too_long(@lines.limit)
      log.long_line(name, @lines.limit)
    }

    line = found.line() else break
    (vouched, action) = @attempt.read_line(name, edit progress, line)
    batch.add(name, vouched)
    log.action(name, action, line)
  }

  batch
}

pub fn Child.read_exit(edit self, name: Str, edit progress: Progress, status: ExitStatus) -> Batch {
  proved require @attempt.is_in_step(progress)
  claim @attempt.is_in_step(progress) and has_gained(name, old progress, progress, result)

  // The batch has just the record that this exit vouches for.
  claim before Attempt.read_exit(attempt, _, judged) {
    attempt == old @attempt and judged == status
  }

  claim Attempt.read_exit.calls.size == 1
  claim every Attempt.read_exit(_, _, _) returned record {
    result.entries == entries_of(name, record)
  }

  var batch = Batch.new()
  batch.add(name, @attempt.read_exit(edit progress, status))
  batch
}

pub fn Child.mark_stalled(edit self) { @attempt.mark_stalled() }
