// The engineer's list of partitions to replay.
import json { Json }
import ./progress { Offset, Progress }

// Spaces and tabs separate the fields of a line, so a name can't have them.
pub type Name = Text
  where not it.is_empty() and it.bytes.all(byte => byte > ' ' and byte != 0x7f),
    "can't be empty, or have a space or a control character"

pub type ShellLine = Text where not it.is_blank() and not it.has(0), "can't be blank, or have a NUL"

pub data Partition { name: Name, start: Offset, end: Offset, command: ShellLine }
  where start <= end, "its start is after its end"

pub type Plan { pub readonly partitions: Map<Text, Partition> }
  claim every name, partition in @partitions { partition.name == name }

data PlanFile { partitions: List<Partition> }

PlanFile is Json

pub data RepeatedName { name: Text }

pub RepeatedName is Shown {
  fn text(self) -> LogLine { "the partition {@name} is listed twice" }
}

pub fn parse(source: [u8]) -> Plan {
  var partitions = Map<Text, Partition>()
  for partition in json.decode_strict<PlanFile>(source).partitions {
    if partitions.has(partition.name) { fail RepeatedName { name: partition.name } }
    partitions[partition.name] = partition
  }

  Plan { partitions }
}

pub data RangeChanged { name: Text, start: Offset, end: Offset }

pub RangeChanged is Shown {
  fn text(self) -> LogLine {
    "an earlier run replayed {@name} there as offsets {@start} to {@end}"
  }
}

// Adds the plan's new partitions to those that earlier runs saved. One that has left the plan is
// kept, since its records are still in the output.
pub fn Plan.resume(self, saved: Map<Text, Progress>) -> Map<Text, Progress> {
  // It's refused if the range of one of the plan's partitions has changed, and for nothing else.
  claim fails == any name, partition in @partitions {
    saved.get(name) is some(earlier)
      and (earlier.start != partition.start or earlier.end != partition.end)
  }

  claim if succeeds {
    every name, progress in saved { result.get(name) == progress }
  }

  // Each of the plan's partitions has the plan's range, and a new one begins at its start.
  claim if succeeds {
    every name, partition in @partitions {
      result.get(name) is some(progress)
        and progress.start == partition.start
        and progress.end == partition.end
        and (saved.has(name)
          or (progress.next == partition.start
            and progress.checkpoint == partition.start
            and not progress.is_finished))
    }
  }

  claim if succeeds {
    every name, _ in result { saved.has(name) or @partitions.has(name) }
  }

  var all = copy saved
  for name, partition in @partitions {
    if saved.get(name) is some(earlier) {
      if (earlier.start, earlier.end) != (partition.start, partition.end) {
        fail RangeChanged { name, start: earlier.start, end: earlier.end }
      }
    } else {
      all[name] = Progress.new(partition.start, partition.end)
    }
  }

  all
}
