// These run the loop with scripted children and an output in memory. A partition's command is its
// name.
import exec { FakeExec, FakeStreams, Script, ScriptStep, Scripts }
import net
import sim
import sockets { FakeSignals }
import system { FakeDisk, FakeLog }
import ./helpers { next_child, plan_json, records, resumed_from, same_range, written }
import ./model { Ending, Life }
import ./output { Output }

shared type FakeOutput { text: Text = "", delay_ms: Int = 0, append_ms: Int = 0 }

FakeOutput is Output {
  fn append(edit self, lines: [u8]) -> Output.append {
    if @append_ms > 0 { Sim.delay(@append_ms) }
    @text.add(lines.utf8_lossy())
    :done
  }

  fn record_checkpoints(edit self, _partitions: Map<Text, Progress>) -> Output.record_checkpoints {
    Sim.delay(@delay_ms)
    :done
  }
}

with Exec, Scripts = FakeExec.new(),
  Net = FakeStreams.new(),
  Fs, Disk, FileInfo, FileControl = FakeDisk.new(),
  Signals = FakeSignals.new(),
  Log = FakeLog.new(),
  Output = FakeOutput {}

// ---- Helpers that run the loop ----

fn run_plan(partitions: [(Str, Int, Int)], options: Options) -> List<Outcome> {
  listed = plan.parse(plan_json(partitions))
  run(listed, listed.resume(Map()), options)
}

// Replays offsets 0 to 3 of each partition.
fn replay(names: [Str], jobs: Jobs = 2, max_line_bytes: Limit = 250_000) -> List<Outcome> {
  run_plan(same_range(names, 0, 3), Options {
    jobs,
    max_restarts: 2,
    restart_delay: 5s,
    stall_timeout: 30s,
    max_line_bytes,
  })
}

// Fails if the replay takes more than a few megabytes.
fn replay_in_little_memory(names: [Str]) -> List<Outcome> {
  tasks.isolated(limits: tasks.Limits { memory: 4 << 20 }, () => replay(names))
}

// Other children that each print a record ten times a second, and how long each append takes.
data Load { others: Few, append_ms: u8 }
type Few = Int where 0 <= it <= 4

// Replays offsets 0 and 1 of `a`, with a stall timeout of 2 s, and returns how that failed.
fn replay_under(load: Load, steps: List<ScriptStep>) -> Failure? {
  Output.append_ms = load.append_ms
  next_child("a", steps)
  others = List.filled_by(load.others, other => "b{other}")
  var partitions: List<(Str, Int, Int)> = [("a", 0, 1)]
  for name in others {
    partitions.push((name, 0, 199))
    var busy = List<ScriptStep>()
    for offset in 0..200 { busy.extend([records(name, offset, offset), :sleep(100ms)]) }
    next_child(name, busy)
  }

  outcomes = run_plan(partitions, Options {
    jobs: 5,
    max_restarts: 0,
    restart_delay: 0s,
    stall_timeout: 2s,
    max_line_bytes: 16 << 20,
  })

  expect outcomes[1..].all(outcome => outcome.failure is none)
  outcomes[0].failure
}

// ---- Helpers that script children ----

type PieceSize = Int where 1 <= it <= 40

// Prints in pieces that take no account of where lines end.
fn in_pieces(printed: Str, piece_size: Int) -> List<ScriptStep> {
  var steps = List<ScriptStep>()
  for piece in printed.char_list().chunks(piece_size) {
    steps.extend([:stdout(piece.map(char => "{char}").join("")), :sleep(1ms)])
  }

  steps
}

fn next_child_in_pieces(name: Str, payloads: [Text], piece_size: Int) {
  printed = List.filled_by(4, at => "record {name} {at} {payloads[at]}\n").join("")
  next_child(name, in_pieces(printed, piece_size))
}

// For payloads whose bytes and characters differ in number, and for limits near their size.
type Glyph = letter | accent | carriage_return
type ShortPayload = List<Glyph> where it.size <= 6
type SmallLimit = Int where 11 <= it <= 20

fn spell(glyphs: [Glyph]) -> Text {
  glyphs
    .map(glyph => match glyph {
      :letter => "x"
      :accent => "é"
      :carriage_return => "\r"
    })
    .join("")
}

// What a healthy child does for one record. It pauses for less than the stall timeout.
data Stride { pause: Pause, errors: Bulk, payload: Bulk }
type Pause = Int where 0 <= it <= 28  // in seconds
type Bulk = Int where 0 <= it <= 4    // in halves of a pipe

fn bulk(size: Bulk) -> Text { "x".repeat(size * 32_768) }

type Pipefuls = Int where 0 <= it <= 20

fn pipefuls(count: Pipefuls) -> Text { "x".repeat(count * 65_536) }

// The ways for a child to keep printing and get no further.
type Dawdle = trickles(piece: u8) | repeats(Pipefuls) | floods_checkpoints

// ---- Helpers that check a run ----

fn expect_payloads(name: Str, payloads: [Text]) {
  expect Output.text.split('\n').filter(line => line.starts_with(name)).join("\n")
    == List.filled_by(4, at => "{name}\t{at}\t{payloads[at]}").join("\n")
}

fn logged_offsets(message: Str, name: Str) -> List<Int> {
  prefix = "{message} partition=\"{name}\" offset="
  Log.lines.filter_map(line => (try line.strip_prefix(prefix)).to_int())
}

fn logged_empty_offsets(name: Str) -> List<Int> {
  prefix = "warn: dropped empty offsets that weren't vouched for partition=\"{name}\" first="
  var offsets = List<Int>()
  for line in Log.lines {
    (first, last) = (line.strip_prefix(prefix) else continue).cut_text(" last=")
    (some(from), some(to)) = (first.to_int(), last?.to_int()) else panic("it logs two numbers")
    for offset in from..=to { offsets.push(offset) }
  }

  offsets
}

// ---- Whole runs match the model ----

test "two partitions side by side match a model, however their children behave" (
  first: [Life; 5],
  second: [Life; 5],
) {
  for child, life in first { life.register("a", child) }
  for child, life in second { life.register("b", child) }
  outcomes = replay(["a", "b"], max_line_bytes: model.line_limit)
  for index, expected in [model.predict(first), model.predict(second)] {
    Outcome { name, progress, restarts, failure } = outcomes[index]
    expect (failure is none) == expected.is_finished and restarts + 1 == expected.resumed_from.size
    expect resumed_from(name) == expected.resumed_from
    var lines = List<Text>()
    for offset, slot in expected.settled {
      if slot is :written(payload) { lines.push("{name}\t{offset}\t{payload}") }
      expect progress.holes.contains(offset) == (slot is :hole)
    }

    expect Output.text.lines().filter(line => line.starts_with(name)).join("\n") == lines.join("\n")
    expect progress.next == expected.settled.size
    expect progress.holes.count == expected.settled.size - lines.size
    expect logged_empty_offsets(name) == expected.unvouched_empty
    expect logged_offsets("warn: dropped a record that wasn't vouched for", name)
      == expected.unvouched
    expect logged_offsets("info: dropped a duplicate", name) == expected.duplicates
  }

  expect before Output.record_checkpoints(partitions) {
    every name, progress in partitions {
      every offset in 0..progress.next {
        progress.holes.contains(offset)
          != any Output.append(lines) returned :done { lines.contains("{name}\t{offset}\t") }
      }
    }
  }
}

// ---- Each record is written once and whole, before its checkpoint is saved ----

test "a crashed child is restarted from its checkpoint, and its repeats are dropped and logged" {
  next_child("a", [records("a", 0, 0), :stdout("checkpoint a 1\n"), records("a", 1, 2)], code: 7)
  next_child("a", [records("a", 1, 3)])
  expect replay(["a"]) is [Outcome { restarts: 1, failure: none, .. }]
  expect Output.text == written("a", 0, 3) and resumed_from("a") == ["0", "1"]
  expect Log.lines == [
    `warn: dropped a record that wasn't vouched for partition="a" offset=2`,
    `warn: the child failed partition="a" reason="exited with code 7"`,
    `warn: restarting partition="a" from=1 restarts=1`,
    `info: dropped a duplicate partition="a" offset=1`,
    `info: finished partition="a"`,
  ]
}

test "a checkpoint is recorded only after its records reach the output" {
  next_child(
    "a",
    [
      :stdout("checkpoint a 3\n"),
      :sleep(2s),
      :stdout("record a 0 v0\ncheckpoint a 1\n"),
      :sleep(2s),
    ],
    code: 1,
  )
  next_child("a", [records("a", 1, 2), :stdout("checkpoint a 3\n"), :sleep(2s), records("a", 3, 3)])
  _ = replay(["a"])
  expect Output.record_checkpoints.calls.map(call => call.args.partitions["a"].checkpoint)
    == [0, 1, 3, 3]
  expect before Output.record_checkpoints(partitions) {
    every offset in 0..partitions["a"].checkpoint {
      any Output.append(lines) returned :done { lines.contains("a\t{offset}\t") }
    }
  }
}

test "a partition that finishes is saved without waiting for the others" {
  next_child("a", [records("a", 0, 3), :sleep(5s)])
  next_child("b", [:sleep(20s), records("b", 0, 3)])
  _ = replay(["a", "b"])
  expect any Output.record_checkpoints(partitions) returned :done {
    partitions["a"].is_finished and partitions["b"].next == 0
  }
}

test "a record outside the range and an early checkpoint are logged, and do no harm" {
  next_child("a", [:stdout("checkpoint a 2\n"), records("a", 0, 4)])
  expect replay(["a"]) is [Outcome { restarts: 0, failure: none, .. }]
  expect Output.text == written("a", 0, 3)
  expect Log.lines == [
    `warn: ignored a checkpoint that's ahead of its records partition="a" offset=2`,
    `debug: dropped a record outside the range partition="a" offset=4`,
    `info: finished partition="a"`,
  ]
}

test "a crash after the end offset takes a restart that emits it again" {
  next_child("a", [records("a", 0, 3), :stdout("checkpoint a 3\ncheckpoint a 4\n")], code: 1)
  next_child("a", [])
  next_child("a", [records("a", 3, 3)])
  expect replay(["a"]) is [Outcome { restarts: 2, failure: none, .. }]
  expect Output.text == written("a", 0, 3) and resumed_from("a") == ["0", "3", "3"]
}

// A pipeline's exporter dies after any of its bytes, and its filter tags and ends each line that it
// was given. The only death left out is the one that README.md gives as the limit.
test "wherever a pipeline's exporter dies, the output has each record once and whole" {
  exported = "0 v0\n1 v1\n2 v2\n3 v3\n"
  size = each(0..=exported.size)
  is_within_end_record = exported.size - "3 v3\n".size < size < exported.size - 1
  ending = each(Ending.clean, Ending.crash, Ending.hang)
  if is_within_end_record and ending is :clean { return }

  has_checkpoints = each(false, true)
  var steps = List<ScriptStep>()
  for offset, line in exported.first_bytes(size).lines() {
    if has_checkpoints { steps.push(:stdout("checkpoint a {offset}\n")) }
    steps.push(:stdout("record a {line}\n"))
  }

  if ending is :hang { steps.push(:sleep(1h)) }
  next_child("a", steps, code: if ending is :clean { 0 } else { 1 })
  next_child("a", [records("a", 0, 3)])
  expect replay(["a"]) is [Outcome { failure: none, .. }]
  expect Output.text == written("a", 0, 3)
}

// ---- A line is read whole, unless it's past the limit ----

test "a line may come in pieces, but one that's never ended isn't written" {
  next_child(
    "a",
    [:stdout("record a 0 "), :sleep(1s), :stdout("v0\nrecord a 1 v")],
    code: each(0, 1),
  )
  next_child("a", [records("a", 0, 3)])
  expect replay(["a"]) is [Outcome { restarts: 1, failure: none, .. }]
  expect Output.text == written("a", 0, 3)
}

test "two children's payloads arrive unchanged, however their lines are split" (
  texts: [Text; 8],
  sizes: [PieceSize; 2],
) {
  payloads = texts.map(text => text.replace("\n", "\r"))
  next_child_in_pieces("a", payloads[..4], sizes[0])
  next_child_in_pieces("b", payloads[4..], sizes[1])
  expect replay(["a", "b"]).all(outcome => outcome.failure is none)
  expect_payloads("a", payloads[..4])
  expect_payloads("b", payloads[4..])
}

test "a payload may end in a carriage return, look like a line or be longer than a read" {
  payloads: List<Text> = ["x\r", " \t ", "\rrecord a 3 x", "y".repeat(200_000)]
  next_child_in_pieces("a", payloads, 50_000)
  expect replay(["a"]) is [Outcome { restarts: 0, failure: none, .. }]
  expect_payloads("a", payloads)
}

test "a line is used just if its bytes are within the limit, however they arrive" (
  glyphs: [ShortPayload; 4],
  limit: SmallLimit,
  piece_size: PieceSize,
  is_last_line_ended: Bool,
) {
  payloads = glyphs.map(payload => spell(payload))
  lines = List.filled_by(4, at => "record a {at} {payloads[at]}")
  printed = lines.join("\n") + if is_last_line_ended { "\n" } else { "" }
  Exec.register("sh", Script { steps: in_pieces(printed, piece_size) })
  failure = replay(["a"], max_line_bytes: limit)[0].failure.map(failure => "{failure}")

  // The record before a line that isn't read has nothing to vouch for it.
  (count, reason): (Int, Text?) = if lines.find_where(line => line.size > limit) is some(at) {
    (max(at - 1, 0), "printed a line longer than {limit} bytes")
  } else if is_last_line_ended {
    (4, none)
  } else {
    (2, "exited without emitting its end offset")
  }

  expect failure == reason
  expect Output.text == List.filled_by(count, at => "a\t{at}\t{payloads[at]}\n").join("")
}

test "what a child prints while it's being stopped isn't kept" {
  steps: List<ScriptStep> = [:stdout("junk\n"), :stdout("x".repeat(16 << 20))]
  Exec.register("sh", Script { steps, ignores_signals: true })
  expect replay_in_little_memory(["a"]) is [Outcome { failure: some(:unreadable_line), .. }]
}

test "whatever a child prints, it takes little memory, and another partition still finishes" {
  before = each(
    ScriptStep.sleep(0s),
    ScriptStep.sleep(30_500ms),  // It's being stopped as stalled.
    records("a", 0, 1),
    records("a", 2, 2),
    ScriptStep.stdout("x".repeat(250_001)),
  )
  long = "x".repeat(249_000)
  repeated = each(copy long, "{long}{long}\n", "record a 0 {long}\n", "record a 9 {long}\n")
  flood = repeated.repeat(32)
  steps = [before, each(ScriptStep.stdout(flood), ScriptStep.stderr(flood))]
  Exec.register("sh", Script { steps, ignores_signals: true }, ["a"])
  next_child("b", [:sleep(1s), records("b", 0, 3)])
  expect replay_in_little_memory(["a", "b"])
    is [Outcome { failure: some(_), .. }, Outcome { restarts: 0, failure: none, .. }]
}

// ---- Children are started and restarted within the limits ----

test "as many children run at once as the limit allows" {
  names = ["a", "b", "c", "d", "e"]
  for name in names { next_child(name, [:sleep(10s), records(name, 0, 3)]) }
  (jobs, rounds) = each((1, 5), (2, 3), (4, 2), (9, 1))
  began = Clock.monotonic()
  expect replay(names, jobs).all(outcome => outcome.failure is none)
  expect (Clock.monotonic() - began).seconds() == 10 * rounds
}

test "a shell that can't start counts as a failed child" {
  expect replay(["a"]) is [Outcome { restarts: 2, failure: some(:crashed(:failed(:missing))), .. }]
}

test "a partition that keeps failing is abandoned, and the others go on" {
  Exec.register("sh", Script { steps: [records("a", 0, 0), records("a", 2, 3), :sleep(1h)] }, ["a"])
  next_child("b", [:stderr("warming up\n"), records("b", 0, 3)])
  expect replay(["a", "b"], jobs: 1) is [
    Outcome { restarts: 2, failure: some(:gap(1, 2)), .. },
    Outcome { restarts: 0, failure: none, .. },
  ]
  expect Output.text == "a\t0\tv0\n" + written("b", 0, 3)
  expect Log.lines.has(`error: abandoned partition="a" reason="emitted offset 2 before 1"`)
  expect Log.lines.has(`info: the child's stderr partition="b" text="warming up"`)
}

// ---- Headway starts the count of restarts again ----

test "a partition is abandoned only when the children after its last headway all make none" {
  next_child("a", [], code: 1)
  next_child("a", [], code: 2)
  next_child("a", [records("a", 0, 1)], code: 3)
  next_child("a", [], code: 4)
  next_child("a", [], code: 5)
  expect replay(["a"]) is [Outcome { restarts: 4, failure: some(:crashed(:exited(5))), .. }]
  expect Log.lines.filter_map(line => line.strip_prefix(`warn: restarting partition="a" from=0 `))
    == ["restarts=1", "restarts=2", "restarts=3", "restarts=4"]
}

test "a command that always dies at the same place is abandoned, though it gets past its start" {
  printed = each(
    "record a 0\nrecord a 1\n",
    "record a 0\ncheckpoint a 1\nrecord a 1\nrecord a 2\n",
    "record a 0\nrecord a 1\nempty a 2 3\n",
    "checkpoint a 2\n",
    "empty a 0 2\ncheckpoint a 3\nrecord a 3\ncheckpoint a 4\n",
  )
  Exec.register("sh", Script { steps: [:stdout(printed)], code: 1 })
  expect replay(["a"]) is [Outcome { restarts: 2, failure: some(_), .. }]
}

test "getting further than the last child isn't headway if an earlier one got as far" {
  for _ in 0..10 {
    for last in [1, 2] { next_child("a", [records("a", 0, last)], code: 1) }
  }

  expect replay(["a"]) is [Outcome { restarts: 3, failure: some(_), .. }]
}

test "running ever further past the end isn't headway" {
  keyword = each("record a", "checkpoint a", "empty a 4")
  for last in 4..20 {
    next_child("a", [records("a", 0, 3), :stdout("{keyword} {last}\n")], code: 1)
  }

  expect replay(["a"]) is [Outcome { restarts: 2, failure: some(_), .. }]
}

test "a stray checkpoint, or the rest declared empty, doesn't hide the headway of records" {
  stray = each("checkpoint a 99\n", "empty a 0 3\n")
  for last in 0..=3 {
    next_child("a", [records("a", 0, last), :stdout(stray)], code: 1)
  }

  next_child("a", [records("a", 0, 3)])
  expect replay(["a"]) is [Outcome { restarts: 4, failure: none, .. }]
}

test "moving the checkpoint is headway, however far an earlier child got" {
  next_child("a", [records("a", 0, 3), :stdout("checkpoint a 4\n")], code: 1)
  for to in 1..=3 { next_child("a", [:stdout("checkpoint a {to}\n")], code: 1) }
  next_child("a", [records("a", 3, 3)])
  expect replay(["a"]) is [Outcome { restarts: 4, failure: none, .. }]
  expect Output.text == written("a", 0, 3) and resumed_from("a") == ["0", "0", "1", "2", "3"]
}

// ---- A child that gets no further has stalled ----

test "a child that never prints anything has stalled" {
  Exec.register("sh", Script { steps: [:sleep(1h)] })
  began = Clock.monotonic()
  expect replay(["a"]) is [Outcome { restarts: 2, failure: some(:stalled), .. }]
  expect (Clock.monotonic() - began).seconds() == 3 * 30 + 2 * 5
}

test "a child that keeps printing no further offset has stalled, even after its end offset" {
  var steps = List.filled(1, records("a", 0, 3))
  noise = each(records("a", 3, 3), records("a", 4, 4), ScriptStep.stdout("checkpoint a 3\n"))
  for _ in 0..10 { steps.extend([:sleep(10s), noise]) }
  Exec.register("sh", Script { steps })
  expect replay(["a"]) is [Outcome { restarts: 2, failure: some(:stalled), .. }]
}

test "an empty line that gets no further within the range doesn't put off a stall" {
  var steps = List<ScriptStep>()
  for last in 3..13 { steps.extend([:stdout("empty a 0 {last}\n"), :sleep(10s)]) }
  Exec.register("sh", Script { steps })
  expect replay(["a"]) is [Outcome { restarts: 2, failure: some(:stalled), .. }]
}

test "however long the loop is held up, a child that gets no further is stopped" (
  held_up_seconds: u8,
) {
  Output.delay_ms = Int(held_up_seconds) * 1000
  noise = each(ScriptStep.sleep(0s), ScriptStep.stderr("waiting\n"), records("a", 0, 0))
  var steps = List.filled(1, records("a", 0, 0))
  for _ in 0..1000 { steps.extend([:sleep(10s), noise]) }
  next_child("a", steps)
  next_child("a", [records("a", 0, 3)])
  expect replay(["a"]) is [Outcome { restarts: 1, failure: none, .. }]
  expect Log.lines.has(`warn: the child failed partition="a" reason="stalled"`)
}

// Each child would finish if it were left to dawdle for long enough.
test "however busy the others are, a child that trickles or gets no further has stalled" (
  load: Load,
  dawdle: Dawdle,
) {
  (piece, count) = match dawdle {
    :trickles(size) => ("x".repeat(size), 100)
    :repeats(size) => ("\nrecord a 0 {pipefuls(size)}", 100 / (size + 1) + 5)
    :floods_checkpoints => ("\ncheckpoint a 0".repeat(500), 100)
  }

  var steps = List.filled(1, ScriptStep.stdout("record a 0 "))
  for _ in 0..count { steps.extend([:stdout(piece), :sleep(20s / count)]) }
  steps.push(:stdout("\nrecord a 1\n"))
  expect replay_under(load, steps) == :stalled
}

test "a line that comes in large pieces has stalled if it's the tool that waits for them" {
  var steps = List.filled(1, ScriptStep.stdout("record a 0 "))
  (piece, pause) = (pipefuls(each(1, 2)), each(50ms, 300ms))
  for _ in 0..100 { steps.extend([:stdout(piece), :sleep(pause)]) }
  steps.push(:stdout("\nrecord a 1\n"))
  expect replay_under(Load { others: each(0, 1), append_ms: 0 }, steps) == :stalled
}

// ---- A child that keeps going hasn't stalled ----

test "a slow child hasn't stalled, even while it repeats what's written" {
  next_child("a", [records("a", 0, 2)], code: 1)
  next_child(
    "a",
    [0, 1, 2, 3].flat_map(offset => copy [ScriptStep.sleep(29s), records("a", offset, offset)][..]),
  )
  expect replay(["a"]) is [Outcome { restarts: 1, failure: none, .. }]
}

test "a record puts off a stall as it arrives, before it's vouched for" {
  next_child("a", [:sleep(29s), records("a", 0, 0), :sleep(29s), records("a", 1, 3), :sleep(29s)])
  expect replay(["a"]) is [Outcome { restarts: 0, failure: none, .. }]
  expect Output.text == written("a", 0, 3)
}

test "an empty line puts off a stall if it gets further, even over what's counted already" {
  next_child("a", [:stdout("empty a 0 2\ncheckpoint a 3\n")], code: 1)
  var steps = List<ScriptStep>()
  for offset in 0..=3 { steps.extend([:sleep(29s), :stdout("empty a 0 {offset}\n")]) }
  next_child("a", steps)
  expect replay(["a"]) is [Outcome { restarts: 1, failure: none, .. }]
}

test "a slow disk doesn't make a healthy child look stalled" {
  Output.delay_ms = 60_000
  next_child("a", [records("a", 0, 1), :sleep(10s), records("a", 2, 3)])
  expect replay(["a"]) is [Outcome { restarts: 0, failure: none, .. }]
}

test "a slow disk doesn't make a child look stalled that has more to print than its pipe holds" {
  Output.delay_ms = 60_000
  long = "x".repeat(200_000)
  steps: List<ScriptStep> =
    each([:stdout("record a 1 {long}\n")], [:stderr("{long}\n"), :sleep(1ms), records("a", 1, 1)])
  next_child("a", [records("a", 0, 0), :sleep(10s)] + steps + [records("a", 2, 3)])
  expect replay(["a"]) is [Outcome { restarts: 0, failure: none, .. }]
}

test "however long the loop is held up, a child that keeps going is never stopped" (
  held_up_seconds: u8,
  strides: [Stride; 4],
) {
  Output.delay_ms = Int(held_up_seconds) * 1000
  var steps = List<ScriptStep>()
  for offset, stride in strides {
    steps.extend([
      :sleep(1s * stride.pause),
      :stderr(bulk(stride.errors)),
      :stdout("record a {offset} {bulk(stride.payload)}\n"),
    ])
  }

  next_child("a", steps)
  expect replay(["a"]) is [Outcome { restarts: 0, failure: none, .. }]
}

// The last record is past the end, and so gets no further.
test "however busy the others are, a child that prints as fast as it's read hasn't stalled" (
  load: Load,
  sizes: [Pipefuls; 3],
) {
  var steps = List<ScriptStep>()
  for offset, size in sizes {
    steps.push(:stdout("checkpoint a {offset}\nrecord a {offset} {pipefuls(size)}\n"))
  }

  expect replay_under(load, steps) is none
}

// ---- A child is stopped at a stall, a bad line or an interruption ----

test "a stalled child is stopped and restarted, and killed if it won't stop" {
  (ignores_signals, seconds) = each((false, 35), (true, 37))
  steps: List<ScriptStep> = [
    records("a", 0, 1),
    :stdout("checkpoint a 2\n"),
    :sleep(31s),
    :stdout("record a 2 cut\n"),
    :sleep(1h),
  ]
  Exec.register_once("sh", Script { steps, ignores_signals }, ["a"])
  next_child("a", [records("a", 2, 3)])
  began = Clock.monotonic()
  expect replay(["a"]) is [Outcome { restarts: 1, failure: none, .. }]
  expect (Clock.monotonic() - began).seconds() == seconds
  expect Output.text == written("a", 0, 3) and resumed_from("a") == ["0", "2"]
  expect Log.lines.has(`warn: the child failed partition="a" reason="stalled"`)
}

// No stall timeout runs for such a child, so nothing else would end it.
test "a child that misbehaves is stopped at once, and killed if it won't stop" {
  line = each("export failed\n", "record b 0 v0\n", "record a 1 v1\n", "x".repeat(250_001))
  (ignores_signals, seconds) = each((false, 5), (true, 7))
  Exec.register_once("sh", Script { steps: [:stdout(line), :sleep(1h)], ignores_signals }, ["a"])
  next_child("a", [records("a", 0, 3)])
  began = Clock.monotonic()
  expect replay(["a"]) is [Outcome { restarts: 1, failure: none, .. }]
  expect (Clock.monotonic() - began).seconds() == seconds
}

test "a child that has stalled keeps that reason if it then prints a long line" {
  steps: List<ScriptStep> = [:sleep(31s), :stdout("x".repeat(21))]
  Exec.register("sh", Script { steps, ignores_signals: true })
  expect replay(["a"], max_line_bytes: 20) is [Outcome { failure: some(:stalled), .. }]
}

test "an interrupted run gives its children one grace period between them" {
  Exec.register("sh", Script { steps: [:sleep(1h)], ignores_signals: true })
  began = Clock.monotonic()
  outcomes = tasks.limit_waits(10s, () => replay(["a", "b", "c"], jobs: 3))
  expect outcomes.all(outcome => outcome.failure == :interrupted)
  expect (Clock.monotonic() - began).seconds() == 12
}

test "all that's held is dropped and logged when a run is interrupted" {
  next_child("a", [records("a", 0, 0), :stdout("empty a 1 3\n"), :sleep(1h)])
  expect tasks.limit_waits(10s, () => replay(["a"]))[0].progress.next == 0
  expect Log.lines == [
    `warn: dropped a record that wasn't vouched for partition="a" offset=0`,
    `warn: dropped empty offsets that weren't vouched for partition="a" first=1 last=3`,
  ]
}
