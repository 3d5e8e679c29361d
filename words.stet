// Steps through the space-separated words of a line. To look ahead, read from a copy.

pub type Cursor { pub readonly line: Str, at: Size } where line.is_boundary(at)
  // It never stops inside a word.
  claim @at == 0 or @at == @line.size or @line.bytes[@at] == ' ' or @line.bytes[@at - 1] == ' '

pub spec fn words_of(text: [u8]) -> List<List<u8>> {
  opaque
  text.parts(' ').filter(part => part.size > 0)
}

// Returns the words that have been read.
pub spec fn Cursor.passed(self) -> List<List<u8>> {
  opaque
  words_of(@line.bytes[..@at])
}

// Says whether this is `start` after it has read some more of its line.
pub spec fn Cursor.follows(self, start: Cursor) -> Bool {
  @line == start.line and start.passed().is_prefix_of(@passed())
}

// Returns the words that have been read since `start`.
pub spec fn Cursor.since(self, start: Cursor) -> List<List<u8>> {
  @passed()[min(start.passed().size, @passed().size)..]
}

pub fn Cursor.new(line: Str) -> Cursor {
  claim result.line == line and result.passed().is_empty()

  Cursor { line, at: 0 }
}

// Returns all that hasn't been read yet.
pub fn Cursor.rest(self) -> Str {
  claim @line.bytes.ends_with(result.bytes)
  claim @passed() == words_of(@line.bytes[..@line.size - result.size])

  @line[@at..]
}

// Returns the number of spaces before the next word.
pub fn Cursor.gap(self) -> Size { @line.bytes.skip(@at, " ") - @at }

// Reads the next word, and stops right after it. The word is empty at the end of the line.
pub fn Cursor.word(edit self) -> Str {
  claim @line == old @line
  claim @passed() == (old self).passed() + if result.is_empty() { [] } else { [result.bytes] }

  start = @at + @gap()
  (word, _) = @line[start..].cut(' ')
  proof spaces_add_no_word(@line.bytes, @at, start)
  proof next_word(@line.bytes, start, start + word.size)
  @at = start + word.size
  word
}

// Skips up to `limit` spaces. Any more than that belong to the name.
pub fn Cursor.skip_padding(edit self, limit: Size) {
  claim @line == old @line and @passed() == (old self).passed()

  proof spaces_add_no_word(@line.bytes, @at, @at + min(@gap(), limit))
  @at += min(@gap(), limit)
}

// Reads a number that's written with `fewest` to `most` digits.
pub fn digits(word: Str, fewest: Int, most: Int) -> Int? {
  if fewest <= word.size <= most { word.parse_digits(10) } else { none }
}

pub fn starts_with_digit(word: Str) -> Bool { word.get(0) is some(byte) and byte.is_digit() }

proof fn spaces_add_no_word(line: [u8], start: Int, end: Int) {
  require 0 <= start <= end <= line.size
  require every at in start..end { line[at] == ' ' }
  decreases end
  claim words_of(line[..end]) == words_of(line[..start])

  if start < end {
    spaces_add_no_word(line, start, end - 1)
    prove line[..end] == line[..end - 1] + [' '] + line[..0]
  }
}

proof fn next_word(line: [u8], start: Int, end: Int) {
  require 0 <= start <= end <= line.size and not line[start..end].has(' ')
  require start == end or start == 0 or line[start - 1] == ' '
  claim words_of(line[..end])
    == words_of(line[..start]) + if start == end { [] } else { [line[start..end]] }

  if 0 < start < end {
    prove line[..end] == line[..start - 1] + [' '] + line[start..end]
    spaces_add_no_word(line, start - 1, start)
  }
}
