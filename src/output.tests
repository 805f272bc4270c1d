import system { FakeDisk, FakeLog }

with Fs, Disk, FileInfo, FileControl = FakeDisk.new(), Log = FakeLog.new()

fn open_folder() -> Folder { Folder.open("out").0 }

// Writes offset 0 of the partition a, and records a checkpoint after it.
fn write_one_record() {
  var progress = Progress.new(0, 9)
  _ = progress.add_record(0)
  _ = progress.add_checkpoint(1)
  append("a\t0\tx\n")
  record_checkpoints(Map.of_pairs([("a", progress)]))
}

test "recorded checkpoints and their records outlast a power cut" {
  with Output = open_folder() { write_one_record() }
  Disk.restart(each(0..10))
  expect io.read_text("out/records.tsv") == "a\t0\tx\n"
  saved = json.decode<Checkpoints>(io.read("out/checkpoints.json"))
  expect saved.records_size == 6 and saved.partitions["a"].checkpoint == 1
}

test "records and checkpoints are still written once the run is interrupted" {
  with Output = open_folder() { tasks.limit_waits(0s, () => write_one_record()) }
  (_, saved) = Folder.open("out")
  expect saved["a"].next == 1 and io.read_text("out/records.tsv") == "a\t0\tx\n"
}

test "a full disk is reported" {
  with Output = open_folder() {
    Fs.free_bytes = 0
    expect append("a\t0\tx\n") fails io.Error { reason: :full, .. }
    expect record_checkpoints(Map()) fails io.Error { reason: :full, .. }
  }
}

test "only one run has the folder at a time" {
  _first = Folder.open("out")
  expect Folder.open("out") fails Refusal.in_use
}

test "records of unknown origin are left alone" {
  Fs.files["out/records.tsv"] = copy "a\t0\tx\n".bytes
  expect Folder.open("out") fails Refusal.no_checkpoints
  expect io.read_text("out/records.tsv") == "a\t0\tx\n"
}

test "what was appended after the last checkpoints is removed" {
  with Output = open_folder() {
    write_one_record()
    append("a\t1\ty\na\t2")
  }

  (_, saved) = Folder.open("out")
  expect saved["a"].next == 1 and io.read_text("out/records.tsv") == "a\t0\tx\n"
}

test "a folder whose files disagree is refused" {
  with Output = open_folder() { write_one_record() }
  io.save("out/records.tsv", "")
  expect Folder.open("out") fails Refusal.records_missing

  saved = io.read_text("out/checkpoints.json")
  io.save("out/checkpoints.json", each("", saved.replace(`"checkpoint":1`, `"checkpoint":2`)))
  expect Folder.open("out") fails Refusal.damaged_checkpoints
}
