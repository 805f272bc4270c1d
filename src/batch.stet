// Records that a child has vouched for, on their way to the output in one write.
import ./attempt { Record }
import ./ledger { Entry, appended, entries_of, has_no_failed_append, lines_of }
import ./output
import ./protocol

pub type Batch {
  lines: List<u8> = [],
  pub readonly entries: ProofOnly<List<Entry>> = proof_only([]),
}
  claim @lines == lines_of(@entries)

pub fn Batch.new() -> Batch {
  claim result.entries.is_empty()

  Batch {}
}

// `vouched` is what a child's line or exit has vouched for, if anything.
pub fn Batch.add(edit self, name: Str, vouched: Record?) {
  claim @entries == old @entries + entries_of(name, vouched)

  record = vouched else return
  protocol.add_output_line(edit @lines, name, record.offset, record.payload)
  @entries = proof_only(@entries + [Entry { name, record }])
}

// Appends the records to the output. `vouched` is the run's list of all such records, for proofs.
pub fn Batch.write(self, edit vouched: ProofOnly<List<Entry>>) {
  claim vouched == old vouched + @entries
  claim if succeeds {
    has_no_failed_append() and lines_of(old vouched) + appended() == lines_of(vouched)
  }

  vouched = proof_only(vouched + @entries)
  if not @lines.is_empty() { output.append(@lines) }
}
