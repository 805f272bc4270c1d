// Splits a child's output into lines, and never keeps more of one than the limit allows.
//
// The limit of `streams.LineReader` counts the line feed, and this one mustn't: a line is too long
// as soon as it has one byte too many, whether or not a line feed ever comes.

pub type Limit = Int where it >= 1

pub type Splitter {
  pub readonly limit: Limit,
  unended: List<u8> = [],  // what has come of a line that's yet to end
}
  claim @unended.size <= @limit
  claim every method { @limit == old @limit }

// Most lines come in one piece, and copying those too would slow a run by a tenth.
pub type Found = line_in_one_piece([u8]) | joined_line(List<u8>) | part_of_line | too_long

// The whole line that was found, including its line feed.
pub fn Found.line(self) -> [u8]? {
  claim (result is none) == (self is :part_of_line | :too_long)

  match self {
    :line_in_one_piece(line) => line
    :joined_line(line) => line[..]
    :part_of_line | :too_long => none
  }
}

pub fn Splitter.new(limit: Limit) -> Splitter {
  claim result.limit == limit and result.unended.is_empty()

  Splitter { limit }
}

// Takes `bytes` from `at` as far as the next line feed, and moves `at` past what it took. After
// `:too_long`, the rest of the output can't be split.
pub fn Splitter.read(edit self, bytes: [u8], edit at: Size) -> Found {
  proved require at <= bytes.size
  claim old at <= at <= bytes.size

  // A line is too long just if it has too many bytes before its line feed, however they came.
  claim (result is :too_long) == (old @unended.size + bytes[old at..].find_or_end('\n') > @limit)

  // Any other line ends at its first line feed, and no byte is lost or added.
  claim if result.line() is some(line) {
    at == old at + bytes[old at..].find_or_end('\n') + 1
      and line == old @unended + bytes[old at..at]
      and @unended.is_empty()
  }

  claim if result is :part_of_line {
    not bytes[old at..].has('\n') and @unended == old @unended + bytes[old at..]
  }

  rest = bytes[at..]
  size = rest.find_or_end('\n')
  if size > @limit - @unended.size { return :too_long }
  if size == rest.size {
    @unended.extend(rest)
    at = bytes.size
    return :part_of_line
  }

  at += size + 1
  if @unended.is_empty() { return :line_in_one_piece(rest[..size + 1]) }

  var line = replace(edit @unended, [])
  line.extend(rest[..size + 1])
  :joined_line(line)
}
