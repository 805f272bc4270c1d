// The lines that a child prints, and the lines of the output.
//
//     record PARTITION OFFSET PAYLOAD
//     checkpoint PARTITION OFFSET
import ./progress { Offset }

pub data Message { partition: [u8], kind: Kind }

// A checkpoint may be one past the largest offset, to vouch for the record there.
pub type Kind = record(offset: Offset, payload: [u8]) | checkpoint(offset: Int)

// `line` includes its line feed, without which the child didn't live to finish it.
pub fn parse(line: [u8]) -> Message? {
  claim if result is not none { line.last() == '\n' }

  (keyword, after_keyword) = (try line.strip_suffix("\n")).cut(' ')
  (partition, after_partition) = (try after_keyword).cut(' ')
  (digits, payload) = (try after_partition).cut(' ')
  number = try digits.parse_digits(10)
  if keyword == "record" {
    return Message { partition, kind: :record(try Offset.of(number), payload else []) }
  }

  if keyword != "checkpoint" or payload is not none { return none }
  Message { partition, kind: :checkpoint(try Int.of(number)) }
}

pub fn add_output_line(edit lines: List<u8>, partition: Str, offset: Offset, payload: [u8]) {
  lines.extend("{partition}\t{offset}\t")
  lines.extend(payload)
  lines.push('\n')
}
