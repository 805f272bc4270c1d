// A slow model of one partition's replay, which src/runner.tests compares whole runs with. It's
// written from the spec, and mustn't share any code with the program.
import exec { ScriptStep }
import ./helpers { next_child }

// A generated child prints runs of records and holes, which may repeat, skip or pass the end.
pub type Near = Int where 0 <= it <= 4

pub type Printed =
  | records_from(Near)
  | holes_among_records(from: Near, is_empty: [Bool; 4])
  | line(Line)

pub type Line = record(Near) | checkpoint(Near) | empty(first: Near, last: Near) | bad(BadLine)
pub type BadLine = unreadable | other_partition | too_long
pub type Ending = clean | crash | torn_line | hang
pub data Life { printed: List<Printed>, ending: Ending }

pub const line_limit = 30

fn Life.lines(self) -> List<Line> {
  var lines = List<Line>()
  for item in @printed {
    match item {
      :records_from(first) => for offset in first..=3 { lines.push(:record(offset)) }
      :holes_among_records(first, is_empty) => for offset in first..=3 {
        lines.push(if is_empty[offset] { :empty(offset, offset) } else { :record(offset) })
      }
      :line(line) => lines.push(line)
    }
  }

  lines
}

// A payload says which child sent it, and on which line.
pub fn Life.register(self, name: Str, child: Int) {
  var steps = List<ScriptStep>()
  for at, line in @lines() {
    steps.push(match line {
      :record(offset) => :stdout("record {name} {offset} {child}.{at}\n")
      :checkpoint(offset) => :stdout("checkpoint {name} {offset}\n")
      :empty(first, last) => :stdout("empty {name} {first} {last}\n")
      :bad(:unreadable) => :stdout("export failed\n")
      :bad(:other_partition) => :stdout("record other 0 v\n")
      :bad(:too_long) => :stdout("record {name} 0 ".pad_end(line_limit + 1) + "\n")
    })

    steps.push(:sleep(10ms))
  }

  if @ending is :torn_line { steps.push(:stdout("record {name} 3 v")) }
  if @ending is :hang { steps.push(:sleep(1h)) }
  next_child(name, steps, code: if @ending is :clean { 0 } else { 1 })
}

pub type Slot = written(payload: Text) | hole

// What the spec asks for, given the children that a partition would get. It keeps every offset.
pub data Model {
  settled: List<Slot> = [],  // by offset
  held: List<Slot> = [],     // for the offsets that come next
  checkpoint: Int = 0,
  has_emitted_end: Bool = false,
  printed: List<Int> = [],  // the offsets of the good record lines of all the children so far
  unvouched: List<Int> = [],
  unvouched_empty: List<Int> = [],
  duplicates: List<Int> = [],
  resumed_from: List<Text> = [],
  is_finished: Bool = false,
}

fn Model.vouch_below(edit self, offset: Int) {
  while not @held.is_empty() and @settled.size < offset { @settled.push(@held.remove(0)) }
}

// Returns false if it's a bad line.
fn Model.read(edit self, line: Line, payload: Str) -> Bool {
  known = @settled + @held
  match line {
    :record(offset) => {
      if known.get(offset) == :hole { return false }
      @vouch_below(known.size)
      if offset > known.size { return false }
      if offset < known.size { @duplicates.push(offset) }
      if offset == known.size and offset <= 3 { @held.push(:written(payload)) }
      if offset == 3 { @has_emitted_end = true }
    }
    :checkpoint(named) => {
      if named <= known.size { @vouch_below(named) }
      if named <= min(@settled.size, 3) { @checkpoint = max(@checkpoint, named) }
    }
    :empty(first, last) => {
      if first > last or first > known.size { return false }
      for offset in first..=last {
        if known.size <= offset <= 3 { @held.push(:hole) }
        if offset == 3 { @has_emitted_end = true }
      }
    }
    :bad(_) => return false
  }

  true
}

fn Model.drop_held(edit self) {
  for at, slot in replace(edit @held, []) {
    match slot {
      :written(_) => @unvouched.push(@settled.size + at)
      :hole => @unvouched_empty.push(@settled.size + at)
    }
  }
}

// Any children after those in `lives` can't start.
pub fn predict(lives: [Life]) -> Model {
  var expected = Model {}, restarts_in_a_row = 0
  loop {
    child = expected.resumed_from.size
    life = lives.get(child) else Life { printed: [], ending: :crash }
    from = expected.checkpoint
    earlier = copy expected.printed
    expected.resumed_from.push("{from}")
    expected.has_emitted_end = false
    var has_behaved = true, has_new_record = false
    for at, line in life.lines() {
      has_behaved = expected.read(line, "{child}.{at}")
      if not has_behaved { break }
      :record(offset) = line else continue
      if offset > from and earlier.all(other => offset > other) { has_new_record = true }
      expected.printed.push(offset)
    }

    expected.is_finished = expected.has_emitted_end and has_behaved and life.ending is :clean
    if expected.is_finished {
      expected.vouch_below(4)
      break
    }

    expected.drop_held()
    if expected.checkpoint != from or has_new_record { restarts_in_a_row = 0 }
    if restarts_in_a_row == 2 { break }
    restarts_in_a_row += 1
  }

  expected
}
