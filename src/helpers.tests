// Plans and scripted children, for the tests of whole runs. A partition's command is its name.
import exec { FakeExec, Script, ScriptStep, Scripts }

with Exec, Scripts = FakeExec.new()

// Each partition is given as its name, its start and its end.
pub fn plan_json(partitions: [(Str, Int, Int)]) -> Text {
  var entries = List<Text>()
  for (name, start, end) in partitions {
    entries.push("\{\"name\":\"{name}\",\"start\":{start},\"end\":{end},\"command\":\"{name}\"}")
  }

  "\{\"partitions\":[{entries.join(",")}]}"
}

pub fn same_range(names: [Str], start: Int, end: Int) -> List<(Str, Int, Int)> {
  names.map(name => (name, start, end))
}

// Prints the records from `first` to `last`, inclusive. The payload of offset 7 is `v7`.
pub fn records(name: Str, first: Int, last: Int) -> ScriptStep {
  var lines = ""
  for offset in first..=last { lines.add("record {name} {offset} v{offset}\n") }
  :stdout(lines)
}

// What the output has once those records are written.
pub fn written(name: Str, first: Int, last: Int) -> Text {
  var lines = ""
  for offset in first..=last { lines.add("{name}\t{offset}\tv{offset}\n") }
  lines
}

// Scripts the partition's next child that has no script yet.
pub fn next_child(name: Str, steps: List<ScriptStep>, code: Int = 0) {
  Exec.register_once("sh", Script { steps, code }, [name])
}

// The BACKFILL_FROM of each child that the partition has had.
pub fn resumed_from(name: Str) -> List<Text> {
  starts = Exec.start_settings.filter(start => variable(start, "BACKFILL_PARTITION") == name)
  starts.map(start => variable(start, "BACKFILL_FROM"))
}

fn variable(start: exec.Start, name: Str) -> Text {
  (start.env.first_where(it => it.name == name) else panic("the child has no {name}")).value
}
