import system { FakeDisk }

with Fs, Disk, FileInfo, FileControl = FakeDisk.new()

// Writes offset 0 of the partition a, and records a checkpoint after it.
fn write_one_record() {
  var progress = Progress.new(0, 9)
  _ = progress.add_record(0)
  _ = progress.add_checkpoint(1)
  append("a\t0\tx\n")
  record_checkpoints(Map.of_pairs([("a", progress)]))
}

test "recorded checkpoints and their records outlast a power cut" {
  with Output = Folder.open("out") { write_one_record() }
  Disk.restart(each(0..10))
  expect io.read_text("out/records.tsv") == "a\t0\tx\n"
  saved = json.decode<Checkpoints>(io.read("out/checkpoints.json"))
  expect saved.records_size == 6 and saved.partitions["a"].checkpoint == 1
}

test "a full disk is reported" {
  with Output = Folder.open("out") {
    Fs.free_bytes = 0
    expect append("a\t0\tx\n") fails io.Error { reason: :full, .. }
    expect record_checkpoints(Map()) fails io.Error { reason: :full, .. }
  }
}

test "only one run has the folder at a time" {
  _first = Folder.open("out")
  expect Folder.open("out") fails Refusal.in_use
}

test "records of unknown origin are left alone" {
  Fs.files["out/records.tsv"] = copy "a\t0\tx\n".bytes
  expect Folder.open("out") fails Refusal.no_checkpoints
  expect io.read_text("out/records.tsv") == "a\t0\tx\n"
}
