// The lines that a child prints, and the lines of the output.
//
//     record PARTITION OFFSET PAYLOAD
//     checkpoint PARTITION OFFSET
//     empty PARTITION FIRST LAST
import ./holes { Stretch }
import ./progress { Offset }

pub data Message { partition: [u8], kind: Kind }

// A checkpoint may be one past the largest offset, to vouch for the record there.
pub type Kind = record(offset: Offset, payload: [u8]) | checkpoint(offset: Int) | empty(Stretch)

spec fn is_decimal(digits: [u8], number: Int) -> Bool {
  digits.size > 0
    and (every digit in digits { '0' <= digit <= '9' })
    and value_of_digits(digits, 10) == number
}

// Whether `line` is how a child prints `message`, when it writes the offset as `digits`. Only a
// stretch has a second offset, which it writes as `last_digits`.
pub spec fn spells(line: [u8], message: Message, digits: [u8], last_digits: [u8]) -> Bool {
  fields = message.partition + " " + digits
  not message.partition.has(' ') and match message.kind {
    :record(offset, payload) => is_decimal(digits, offset)
      and (line == "record " + fields + " " + payload + "\n"
        or (payload.is_empty() and line == "record " + fields + "\n"))
    :checkpoint(offset) => is_decimal(digits, offset) and line == "checkpoint " + fields + "\n"
    :empty(stretch) => is_decimal(digits, stretch.first)
      and is_decimal(last_digits, stretch.last)
      and line == "empty " + fields + " " + last_digits + "\n"
  }
}

// `line` includes its line feed, without which the child didn't live to finish it.
pub fn parse(line: [u8]) -> Message? {
  claim if result is not none { line.last() == '\n' }

  // The partition, the offsets and the payload are those that the line has.
  claim if result is some(message) {
    any digits: List<u8> {
      any last_digits: List<u8> { spells(line, message, digits, last_digits) }
    }
  }

  (keyword, after_keyword) = (try line.strip_suffix("\n")).cut(' ')
  (partition, after_partition) = (try after_keyword).cut(' ')
  (digits, rest) = (try after_partition).cut(' ')
  number = try digits.parse_digits(10)
  if keyword == "record" {
    return Message { partition, kind: :record(try Offset.of(number), rest else []) }
  }

  if keyword == "empty" {
    first = try Offset.of(number)
    last = try Offset.of(try (try rest).parse_digits(10))
    if first > last { return none }
    return Message { partition, kind: :empty(Stretch { first, last }) }
  }

  if keyword != "checkpoint" or rest is not none { return none }
  Message { partition, kind: :checkpoint(try Int.of(number)) }
}

// No line of the right form is refused or misread.
pub proof fn reads_every_message(line: [u8], message: Message, digits: [u8], last_digits: [u8]) {
  require spells(line, message, digits, last_digits)
  claim parse(line) == message

  match message.kind {
    :record(_, payload) => if line != "record " + (message.partition + " " + digits) + "\n" {
      reads_fields(line, "record", message.partition, digits + " " + payload)
    }
    :checkpoint(_) => reads_fields(line, "checkpoint", message.partition, digits)
    :empty(_) => reads_fields(line, "empty", message.partition, digits + " " + last_digits)
  }
}

proof fn reads_fields(line: [u8], keyword: [u8], partition: [u8], rest: [u8]) {
  require not keyword.has(' ') and not partition.has(' ')
  require line == keyword + " " + (partition + " " + rest) + "\n"
  claim line.strip_suffix("\n") is some(text)
    and text.cut(' ') is (first, some(others))
    and first == keyword
    and others.cut(' ') is (second, some(last))
    and second == partition
    and last == rest
}

pub spec fn output_line(partition: [u8], offset: Int, payload: [u8]) -> [u8] {
  partition + "\t" + signed_decimal(offset) + "\t" + payload + "\n"
}

pub fn add_output_line(edit lines: List<u8>, partition: Str, offset: Offset, payload: [u8]) {
  claim lines == old lines + output_line(partition, offset, payload)

  lines.extend(partition)
  lines.push('\t')
  lines.extend_number(offset, radix: 10)
  lines.push('\t')
  lines.extend(payload)
  lines.push('\n')
}

// Returns the partition and the offset of an output line, which includes its line feed.
pub fn parse_output_line(line: [u8]) -> ([u8], Offset)? {
  (partition, after_partition) = (try line.strip_suffix("\n")).cut('\t')
  (digits, some(_)) = (try after_partition).cut('\t') else return none
  (partition, try Offset.of(try digits.parse_digits(10)))
}
