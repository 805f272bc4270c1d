test "a record reads back with any payload" (offset: Offset, bytes: List<u8>) {
  payload = bytes.filter(byte => byte != '\n')
  line = concat(["record orders {offset} ", payload, "\n"])
  expect parse(line) == Message { partition: "orders", kind: :record(offset, payload) }
}

test "a record may have no payload" {
  expect parse("record a 7\n") == Message { partition: "a", kind: :record(7, []) }
}

test "a checkpoint has just an offset" {
  expect parse("checkpoint a 70\n") == Message { partition: "a", kind: :checkpoint(70) }
  expect parse("checkpoint a 70 \n") is none
}

test "an empty line reads back with its first and last offsets" (stretch: Stretch) {
  expect parse("empty a {stretch.first} {stretch.last}\n")
    == Message { partition: "a", kind: :empty(stretch) }
}

test "an empty line has just two offsets, in order" {
  rest = each("", " 1", " 1 ", " 2 1", " 1 2 ", " 1 2 x", " 1  2", " -1 2", " 1 +2", " 1 2\r")
  expect parse("empty a{rest}\n") is none
  expect parse("empty a 0 9223372036854775807\n") is none
}

test "a line that was cut short anywhere isn't a message" {
  line = each("record a 123 some text\n", "checkpoint a 123\n", "empty a 1 23\n")
  expect parse(line.bytes[..each(0..line.size)]) is none
}

test "other lines aren't messages" {
  line = each("", "record", "record a", "record a x", "record a -1 x", "record a  1", "note a 1")
  expect parse("{line}\n") is none
  expect parse("record a {each("9223372036854775807", "99999999999999999999")} x\n") is none
  expect parse("checkpoint a {each("-1", "9223372036854775808")}\n") is none
}

test "an output line is the partition, the offset and the payload" {
  var lines = List<u8>()
  add_output_line(edit lines, "a", 7, "x\ty \r")
  add_output_line(edit lines, "b", 0, "")
  expect lines == "a\t7\tx\ty \r\nb\t0\t\n"
}

test "an output line reads back as its partition and offset" (offset: Offset, payload: List<u8>) {
  var line = List<u8>()
  add_output_line(edit line, "a", offset, payload)
  expect parse_output_line(line) is some((partition, read)) and partition == "a" and read == offset
}

test "a line that's cut short or lacks a field isn't an output line" {
  expect parse_output_line(each("a\t7\tx", "a\t7\n", "a\t\tx\n", "a\t-7\tx\n", "a\n", "")) is none
}
