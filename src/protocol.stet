// The lines that a child prints, and the lines of the output.
//
//     record PARTITION OFFSET PAYLOAD
//     checkpoint PARTITION OFFSET
import ./progress { Offset }

pub data Message { partition: [u8], offset: Offset, kind: Kind }
pub type Kind = record(payload: [u8]) | checkpoint

// `line` includes its line feed, without which the child didn't live to finish it.
pub fn parse(line: [u8]) -> Message? {
  claim if result is not none { line.last() == '\n' }

  (keyword, after_keyword) = (try line.strip_suffix("\n")).cut(' ')
  (partition, after_partition) = (try after_keyword).cut(' ')
  (digits, payload) = (try after_partition).cut(' ')
  offset = try Offset.of(try digits.parse_digits(10))
  if keyword == "record" {
    return Message { partition, offset, kind: :record(payload else []) }
  }

  if keyword != "checkpoint" or payload is not none { return none }
  Message { partition, offset, kind: :checkpoint }
}

pub fn add_output_line(edit lines: List<u8>, partition: Str, offset: Offset, payload: [u8]) {
  lines.extend("{partition}\t{offset}\t")
  lines.extend(payload)
  lines.push('\n')
}
