// The output folder. records.tsv has the records, and checkpoints.json has a summary of each
// partition's progress, along with the size that records.tsv had at that point.
import io
import json { Json }
import logging
import streams { LineReader }
import system
import tasks
import ./progress { Progress, Summary }
import ./protocol

pub port Output {
  append(lines: [u8]) keeps within forever -> done | failed(io.Error)

  // `partitions` has to account for exactly the lines that have been appended.
  record_checkpoints(partitions: Map<Text, Progress>) keeps within forever
    -> done | failed(io.Error)
}

// Neither of these heeds a cancel, since a signal would then leave records that count as written
// out of the output.
pub fn append(lines: [u8]) {
  claim Output.append.calls.size == 1 and Output.append.calls[0].args.lines == lines
  claim if succeeds {
    every Output.append(_) returned answer { answer is :done }
  }

  match tasks.uncanceled(forever, () => Output.append(lines)) {
    :done => {}
    :failed(e) => fail e
    :timed_out | :canceled | :malformed => panic("the call is local, and nothing interrupts it")
  }
}

pub fn record_checkpoints(partitions: Map<Text, Progress>) {
  claim before Output.record_checkpoints(passed) { identical(passed, partitions) }
  claim if succeeds { Output.record_checkpoints returned :done }

  match tasks.uncanceled(forever, () => Output.record_checkpoints(partitions)) {
    :done => {}
    :failed(e) => fail e
    :timed_out | :canceled | :malformed => panic("the call is local, and nothing interrupts it")
  }
}

data Checkpoints { records_size: Size, partitions: Map<Text, Summary> }

Checkpoints is Json { is_saved = true }

pub table Refusal     | message: LogLine {
  in_use              | "another run is using it"
  no_checkpoints      | "it has records, but no checkpoints.json to say which"
  damaged_checkpoints | "its checkpoints.json is damaged"
  records_missing     | "its records.tsv is shorter than checkpoints.json says"
  records_changed     | "its records.tsv has changed since checkpoints.json was saved"
}

pub Refusal is Shown {
  fn text(self) -> LogLine { @message }
}

// Holding `records` open keeps other runs out of the folder.
pub type Folder { records: io.Appender, checkpoints_path: Path }

// Also returns what earlier runs saved, and brings the records back into step with that.
pub fn Folder.open(path: Path) -> (Folder, Map<Text, Progress>) {
  // The records are cut back to just those that the saved progress accounts for.
  claim if succeeds {
    last read_checkpoints returned saved
      and summarizes(saved.partitions, result.1)
      and result.0.records.size == saved.records_size
  }

  // Nothing is cut, and no run begins, unless the records that are kept have been checked.
  claim before io.Appender.cut_to(_, _) { read_progress returned some(_) }
  claim if succeeds {
    last read_progress returned some(found) and identical(result.1, found)
  }

  claim io.Appender.add never called
  claim before Folder.save(folder, partitions) {
    last read_checkpoints returned saved
      and identical(partitions, saved.partitions)
      and folder.records.size == saved.records_size
  }

  claim if succeeds { Folder.save returned _ }

  io.make_folders(path)
  var records = io.open_appender(
    "{path}/records.tsv",
    wait: 0s,
  ) catch io.Error { reason: :busy, .. } {
    fail Refusal.in_use
  }

  checkpoints_path: Path = "{path}/checkpoints.json"
  saved = read_checkpoints(checkpoints_path, has_records: records.size > 0)
  if records.size < saved.records_size { fail Refusal.records_missing }
  partitions = read_progress(records.file, saved) else fail Refusal.records_changed

  // What a killed run appended after its last checkpoints may be torn, and will be replayed.
  if records.size > saved.records_size {
    extra_bytes = records.size - saved.records_size
    logging.log(:warn, "removing unconfirmed records", numbers: [("bytes", extra_bytes)])
    records.cut_to(saved.records_size)
  }

  // There have to be checkpoints on the disk before there are records.
  var folder = Folder { records, checkpoints_path }
  folder.save(saved.partitions)
  (folder, partitions)
}

fn read_checkpoints(path: Path, has_records: Bool) -> Checkpoints {
  source = io.read(path) catch io.Error { reason: :missing, .. } {
    if has_records { fail Refusal.no_checkpoints }
    return Checkpoints { records_size: 0, partitions: Map() }
  }

  json.decode<Checkpoints>(source) catch _ { fail Refusal.damaged_checkpoints }
}

// Returns none unless the file, up to the saved size, has a line for each offset that's counted as
// written, in order, and no other. The size alone can't tell a killed run's leftovers from an edit
// that has pushed finished records past it.
fn read_progress(file: io.File, saved: Checkpoints) -> Map<Text, Progress>? {
  claim if succeeds and result is some(partitions) { summarizes(saved.partitions, partitions) }

  var found = Map<List<u8>, Progress>()
  for name, summary in saved.partitions {
    found[name.bytes] = Progress.new(summary.start, summary.end)
  }

  var lines = LineReader.new(system.no_limit)
  while lines.at < saved.records_size and file.next_line(edit lines) {
    (name, offset) = try protocol.parse_output_line(lines.line_with_ending())
    edit progress = try found.get(name)
    if offset < progress.next or offset > progress.end { return none }
    progress.add_empty(until: offset)
    progress.add_record(offset)
  }

  if lines.at != saved.records_size { return none }

  var partitions = Map<Text, Progress>()
  for name, summary in saved.partitions {
    progress = found.swap_remove(name.bytes) else panic("each saved partition was added")
    partitions[name] = try summary.restore(progress)
  }

  partitions
}

spec fn summarizes(summaries: Map<Text, Summary>, partitions: Map<Text, Progress>) -> Bool {
  every name: Text {
    if partitions.get(name) is some(progress) {
      summaries.get(name) == progress.summary()
    } else {
      not summaries.has(name)
    }
  }
}

fn summarize(partitions: Map<Text, Progress>) -> Map<Text, Summary> {
  claim summarizes(result, partitions)

  var summaries = Map<Text, Summary>()
  for name, progress in partitions { summaries[name] = progress.summary() }
  summaries
}

fn Folder.save(edit self, partitions: Map<Text, Summary>) {
  // Checkpoints are saved only once all that was appended is safely on the disk.
  claim before io.save(_, _) { io.Appender.sync returned _ }
  claim io.Appender.add never called

  // They have the progress that was given, and the size of the records at that point.
  claim before io.save(path, contents) {
    path == old @checkpoints_path
      and json.spells(contents, Checkpoints { records_size: old @records.size, partitions })
  }

  claim if succeeds { io.save returned _ }
  claim @records.size == old @records.size and @records.added == old @records.added

  @records.sync()
  io.save(@checkpoints_path, json.encode(Checkpoints { records_size: @records.size, partitions }))
}

pub Folder is Output {
  fn append(edit self, lines: [u8]) -> Output.append {
    claim @records.added
      == if result is :done { old @records.added + lines } else { old @records.added }

    @records.add(lines) catch e { return :failed(e) }
    :done
  }

  fn record_checkpoints(edit self, partitions: Map<Text, Progress>) -> Output.record_checkpoints {
    claim before Folder.save(_, saved) { summarizes(saved, partitions) }
    claim if result is :done { Folder.save returned _ }
    claim @records.added == old @records.added

    @save(summarize(partitions)) catch e { return :failed(e) }
    :done
  }
}
