// The engineer's list of partitions to replay.
import json { Json }
import ./progress { Offset }

// Spaces and tabs separate the fields of a line, so a name can't have them.
pub type Name = Text
  where not it.is_empty() and it.bytes.all(byte => byte > ' ' and byte != 0x7f),
    "can't be empty, or have a space or a control character"

pub type ShellLine = Text where not it.is_blank() and not it.has(0), "can't be blank, or have a NUL"

pub data Partition { name: Name, start: Offset, end: Offset, command: ShellLine }
  where start <= end, "its start is after its end"

pub type Plan { pub readonly partitions: Map<Text, Partition> }

data PlanFile { partitions: List<Partition> }

PlanFile is Json

pub data RepeatedName { name: Text }

pub RepeatedName is Shown {
  fn text(self) -> LogLine { "the partition {@name} is listed twice" }
}

pub fn parse(source: [u8]) -> Plan {
  var partitions = Map<Text, Partition>()
  for partition in json.decode_strict<PlanFile>(source).partitions {
    if partitions.has(partition.name) { fail RepeatedName { name: partition.name } }
    partitions[partition.name] = partition
  }

  Plan { partitions }
}
