import system { FakeDisk, FakeLog }

with Fs, Disk, FileInfo, FileControl = FakeDisk.new(), Log = FakeLog.new()

fn open_folder() -> Folder { Folder.open("out").0 }

// Writes offset 0 of the partition a, and records a checkpoint after it.
fn write_one_record() {
  var progress = Progress.new(0, 9)
  _ = progress.add_record(0)
  _ = progress.add_checkpoint(1)
  append("a\t0\tx\n")
  record_checkpoints(Map.of_pairs([("a", progress)]))
}

test "recorded checkpoints and their records outlast a power cut" {
  with Output = open_folder() { write_one_record() }
  Disk.restart(each(0..10))
  expect io.read_text("out/records.tsv") == "a\t0\tx\n"
  saved = json.decode<Checkpoints>(io.read("out/checkpoints.json"))
  expect saved.records_size == 6 and saved.partitions["a"].checkpoint == 1
}

test "records and checkpoints are still written once the run is interrupted" {
  with Output = open_folder() { tasks.limit_waits(0s, () => write_one_record()) }
  (_, saved) = Folder.open("out")
  expect saved["a"].next == 1 and io.read_text("out/records.tsv") == "a\t0\tx\n"
}

test "a full disk is reported" {
  with Output = open_folder() {
    Fs.free_bytes = 0
    expect append("a\t0\tx\n") fails io.Error { reason: :full, .. }
    expect record_checkpoints(Map()) fails io.Error { reason: :full, .. }
  }
}

test "only one run has the folder at a time" {
  _first = Folder.open("out")
  expect Folder.open("out") fails Refusal.in_use
}

test "records of unknown origin are left alone" {
  Fs.files["out/records.tsv"] = copy "a\t0\tx\n".bytes
  expect Folder.open("out") fails Refusal.no_checkpoints
  expect io.read_text("out/records.tsv") == "a\t0\tx\n"
}

test "what was appended after the last checkpoints is removed" {
  with Output = open_folder() {
    write_one_record()
    append("a\t1\ty\na\t2")
  }

  (_, saved) = Folder.open("out")
  expect saved["a"].next == 1 and io.read_text("out/records.tsv") == "a\t0\tx\n"
}

test "a folder whose files disagree is refused" {
  with Output = open_folder() { write_one_record() }
  io.save("out/records.tsv", "")
  expect Folder.open("out") fails Refusal.records_missing

  saved = io.read_text("out/checkpoints.json")
  io.save("out/checkpoints.json", each("", saved.replace(`"checkpoint":1`, `"checkpoint":2`)))
  expect Folder.open("out") fails Refusal.damaged_checkpoints
}

type Name = a | b
type HoleSize = Int where 0 <= it <= 2
data Row { name: Name, empty_before: HoleSize, payload: List<u8>? }

// Appends a record for each row that has a payload, and counts it and the holes in `partitions`.
fn append_rows(edit partitions: Map<Text, Progress>, rows: [Row]) {
  for row in rows {
    edit progress = partitions.get_or_insert(row.name.name, Progress.new(9, 1_000_000))
    offset = progress.next + row.empty_before
    progress.add_empty(until: offset)
    payload = row.payload else continue
    progress.add_record(offset)
    append(concat(["{row.name}\t{offset}\t", payload.filter(byte => byte != '\n'), "\n"]))
  }
}

// Leaves the folder as a killed run would, and returns the records and progress that it had saved.
fn run_until_killed(saved: [Row], unsaved: [Row]) -> (List<u8>, Map<Text, Progress>) {
  var partitions = Map<Text, Progress>()
  with Output = open_folder() {
    append_rows(edit partitions, saved)
    record_checkpoints(partitions)
    confirmed = (io.read("out/records.tsv"), copy partitions)
    append_rows(edit partitions, unsaved)
    confirmed
  }
}

test "whatever a killed run wrote, the next keeps just what it had saved" (
  saved: List<Row>,
  unsaved: List<Row>,
  torn_end: List<u8>,
) {
  (confirmed, partitions) = run_until_killed(saved, unsaved)
  io.save("out/records.tsv", io.read("out/records.tsv") + torn_end)
  expect Folder.open("out").1 == partitions
  expect io.read("out/records.tsv") == confirmed
}

type Edit =
  | splice(at: u8, removed: u8, added: List<u8>)
  | repeat_line(at: u8)
  | drop_line(at: u8)
  | swap_lines(first: u8, second: u8)
  | overwrite_line(at: u8, from: u8)

fn Edit.apply(self, text: [u8]) -> List<u8> {
  var lines = text.split('\n').map(line => copy line)
  count = lines.size
  match self {
    :splice(at, removed, added) => {
      from = Int(at) % (text.size + 1)
      return concat([text[..from], added, text[min(from + removed, text.size)..]])
    }
    :repeat_line(at) => lines.insert(Int(at) % count, copy lines[Int(at) % count])
    :drop_line(at) => _ = lines.remove(Int(at) % count)
    :swap_lines(first, second) => lines.swap(Int(first) % count, Int(second) % count)
    :overwrite_line(at, from) => lines[Int(at) % count] = copy lines[Int(from) % count]
  }

  lines.join("\n")
}

test "however the records are edited, they're left alone or have each counted offset once" (
  saved: List<Row>,
  unsaved: List<Row>,
  edits: List<Edit>,
) {
  (_, confirmed) = run_until_killed(saved, unsaved)
  var edited = io.read("out/records.tsv")
  for change in edits { edited = change.apply(edited) }
  io.save("out/records.tsv", edited)

  (_, partitions) = Folder.open("out") catch Refusal(_) {
    expect io.read("out/records.tsv") == edited
    return
  }

  kept = io.read("out/records.tsv")
  expect kept.is_empty() or kept.last() == '\n'
  expect kept.count(byte => byte == '\n') == saved.count(row => row.payload is not none)
  expect partitions == confirmed
  for name, progress in partitions {
    for offset in progress.start..progress.next {
      expect kept.split('\n').list().count(line => line.starts_with("{name}\t{offset}\t"))
        == if progress.holes.contains(offset) { 0 } else { 1 }
    }
  }
}

// Saves the offsets 0 to 5 of the partition a, of which 1 and 4 have records.
fn write_records_among_holes() {
  var progress = Progress.new(0, 9)
  for offset in [1, 4] {
    progress.add_empty(until: offset)
    progress.add_record(offset)
    append("a\t{offset}\tlong\n")
  }

  progress.add_empty(until: 6)
  record_checkpoints(Map.of_pairs([("a", progress)]))
}

test "a line at an empty offset is refused, even in place of a record's" {
  with Output = open_folder() { write_records_among_holes() }
  Disk.restart(0)
  (first, second) = (each(0..=9), each(0..=9))
  io.save("out/records.tsv", "a\t{first}\tlong\na\t{second}\tlong\n")
  if (first, second) == (1, 4) {
    expect Folder.open("out").1["a"].holes.count == 4
  } else {
    expect Folder.open("out") fails Refusal.records_changed
  }
}

test "a line that's removed or added is refused, even if the size is the same" {
  with Output = open_folder() { write_records_among_holes() }
  edited = each("a\t1\tlong and wide\n", "a\t1\t\na\t2\t\na\t4\tfit\n")
  expect edited.size == io.read("out/records.tsv").size
  io.save("out/records.tsv", edited)
  expect Folder.open("out") fails Refusal.records_changed
}

test "a folder from before there were holes resumes, and mustn't have any" {
  io.make_folders("out")
  io.save(
    "out/checkpoints.json",
    `{"records_size":12,"partitions":{"a":{"start":0,"end":9,"next":2,"checkpoint":1,`
      + `"is_finished":false}}}`,
  )
  io.save("out/records.tsv", "a\t0\tx\na\t1\ty\n")
  (_, saved) = Folder.open("out")
  progress = saved["a"]
  expect (progress.next, progress.checkpoint, progress.holes.count) == (2, 1, 0)

  io.save("out/records.tsv", "a\t1\tlong yy\n")
  expect Folder.open("out") fails Refusal.records_changed
}
