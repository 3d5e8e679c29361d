// Says, for claims, how a listing prints each value. Nothing here calls the code that reads them.

import ./dates { PrintedDate, PrintedTime, PrintedYear, as_printed }
import ./entries { Entry, FileSize, Kind, SizeRange }
import ./words { words_of }

pub spec fn shows_number(word: [u8], number: Int) -> Bool { word.parse_digits(10) == number }

// H:MM, H:MM:SS or H:MM:SS.F, on a clock of 24 hours.
pub spec fn shows_time(word: [u8], time: PrintedTime) -> Bool {
  opaque
  hour_in(word) == time.hour and shows_past_hour(word, time)
}

pub spec fn hour_in(word: [u8]) -> Int? { word.parts(':')[0].parse_digits(10) }

pub spec fn shows_past_hour(word: [u8], time: PrintedTime) -> Bool {
  match (word.parts(':'), time.second, time.nanosecond) {
    ([_, minute], none, none) => shows_number(minute, time.minute)
    ([_, minute, last], some(second), none) =>
      shows_number(minute, time.minute) and shows_number(last, second)
    ([_, minute, last], some(second), some(nanosecond)) => shows_number(minute, time.minute)
      and last.parts('.') is [whole, fraction]
      and shows_number(whole, second)
      and shows_fraction(fraction, nanosecond)
    else => false
  }
}

pub spec fn shows_fraction(word: [u8], nanosecond: Int) -> Bool {
  opaque
  word.size <= 9
    and word.parse_digits(10) is some(number)
    and nanosecond == number * 10.power(9 - word.size)
    and 0 <= nanosecond < 1_000_000_000
}

// Says whether these words, and no fewer, are this date in one of the Unix styles.
pub spec fn shows_unix_date(words: [[u8]], date: PrintedDate) -> Bool {
  shows_named_date(words, date) or shows_numeric_date(words, date)
}

// "Jan 5" or "5 Jan", and then a year or a time.
pub spec fn shows_named_date(words: [[u8]], date: PrintedDate) -> Bool {
  opaque
  [first, second, ..] = words else return false
  is_month_first = shows_month(first, date.month) and shows_number(second, date.day)
  is_day_first = shows_number(first, date.day) and shows_month(second, date.month)
  (is_month_first or is_day_first) and shows_year_or_time(words[2..], date)
}

const months: [Str; 12] = [
  "jan", "feb", "mar", "apr", "may", "jun", "jul", "aug", "sep", "oct", "nov", "dec",
]

pub spec fn shows_month(word: [u8], month: Int) -> Bool {
  opaque
  1 <= month <= 12 and word.equals_no_case_ascii(months[month - 1].bytes)
}

pub spec fn shows_year_or_time(words: [[u8]], date: PrintedDate) -> Bool {
  opaque
  match (words, date.year, date.time) {
    ([word], :full(year), none) => shows_year(word, year)
    ([clock], :omitted, some(time)) => shows_local_time(clock, time)
    ([clock, word], :full(year), some(time)) =>
      shows_local_time(clock, time) and shows_year(word, year)
    else => false
  }
}

spec fn shows_year(word: [u8], year: Int) -> Bool { word.size == 4 and shows_number(word, year) }

spec fn shows_local_time(word: [u8], time: PrintedTime) -> Bool {
  shows_time(word, time) and time.utc_offset is none
}

// YYYY-MM-DD or MM-DD, and then perhaps a time and an offset.
pub spec fn shows_numeric_date(words: [[u8]], date: PrintedDate) -> Bool {
  opaque
  word = words.first() else return false
  shows_calendar_day(word, date) and match (words[1..], date.time) {
    ([], none) => true
    ([clock], some(time)) => shows_local_time(clock, time)
    ([clock, zone], some(time)) =>
      shows_time(clock, time) and time.utc_offset is some(offset) and shows_offset(zone, offset)
    else => false
  }
}

pub spec fn shows_calendar_day(word: [u8], date: PrintedDate) -> Bool {
  opaque
  match date.year {
    :full(year) => word.size == 10
      and shows_number(word[..4], year)
      and shows_number(word[5..7], date.month)
      and shows_number(word[8..], date.day)
    :omitted =>
      word.size == 5 and shows_number(word[..2], date.month) and shows_number(word[3..], date.day)
    :two_digits(_) => false
  }
}

// +HHMM or -HHMM.
pub spec fn shows_offset(word: [u8], offset: Int) -> Bool {
  opaque
  word.size == 5
    and word[1..3].parse_digits(10) is some(hours)
    and word[3..].parse_digits(10) is some(minutes)
    and match word[0] {
      '+' => offset == hours * 60 + minutes
      '-' => offset == -(hours * 60 + minutes)
      else => false
    }
}

pub spec fn shows_size(word: [u8], size: FileSize) -> Bool {
  opaque
  match size {
    :exact(bytes) => exact_size(word) == bytes
      or (word.last() == 'B' and exact_size(word[..word.size - 1]) == bytes)
    :rounded(bytes) => shows_rounded_size(word, bytes)
  }
}

// 1234567, 1,234,567 or 1.234.567.
pub spec fn exact_size(word: [u8]) -> Int? {
  at = word.size - 4
  if at < 0 or word[at] is not ',' | '.' { return word.parse_digits(10) }
  thousands = exact_size(word[..at]) else return none
  units = word[at + 1..].parse_digits(10) else return none
  thousands * 1000 + units
}

// 20M or 1.5K, to the nearest byte.
pub spec fn shows_rounded_size(word: [u8], bytes: Int) -> Bool {
  opaque
  letter = word.last() else return false
  unit = unit_of(letter) else return false
  tenths = tenths_in(word[..word.size - 1]) else return false
  -5 <= bytes * 10 - tenths * unit <= 5
}

// Says whether the range has just the sizes that are less than a step of the last digit from 1.5K.
pub spec fn shows_range(word: [u8], range: SizeRange) -> Bool {
  opaque
  letter = word.last() else return false
  unit = unit_of(letter) else return false
  tenths = tenths_in(word[..word.size - 1]) else return false
  step = if word.size >= 3 and word[word.size - 3] is ',' | '.' { unit } else { 10 * unit }
  range.least >= 0 and every bytes in 0..=Int.max_value() {
    (range.least <= bytes <= range.most) == (-step < bytes * 10 - tenths * unit < step)
  }
}

pub spec fn tenths_in(number: [u8]) -> Int? {
  at = number.size - 2
  has_point = at >= 0 and number[at] is ',' | '.'
  whole = (if has_point { number[..at] } else { number }).parse_digits(10) else return none
  if not has_point { return whole * 10 }
  tenth = number[at + 1..].parse_digits(10) else return none
  whole * 10 + tenth
}

pub spec fn unit_of(letter: u8) -> Int? {
  match letter {
    'k' => 1000
    'K' => 1 << 10
    'M' => 1 << 20
    'G' => 1 << 30
    'T' => 1 << 40
    'P' => 1 << 50
    'E' => 1 << 60
    else => none
  }
}

// Says whether the words before the name end with the entry's size and then its date.
pub spec fn shows_unix_entry(columns: [[u8]], entry: Entry) -> Bool {
  opaque
  any start in 1..columns.size {
    shows_unix_size(columns[start - 1], entry)
      and shows_unix_date(columns[start..], as_printed(entry.modified))
  }
}

// Says whether the entry is a link just if its mode begins with an l. Only counts come before a
// mode.
pub spec fn shows_link_mark(columns: [[u8]], kind: Kind) -> Bool {
  any at in 0..columns.size {
    columns[..at].all(is_count)
      and not is_count(columns[at])
      and (kind == :link) == (columns[at].first() == 'l')
  }
}

pub spec fn is_count(word: [u8]) -> Bool { word.first() is some(byte) and byte.is_digit() }

spec fn shows_unix_size(word: [u8], entry: Entry) -> Bool {
  size = entry.size else return entry.kind is :block_device | :char_device
  shows_size(word, size) and match entry.size_range {
    some(range) => size is :rounded(_) and shows_range(word, range)
    none => size is :exact(_)
  }
}

// Says whether the words before the name are the entry's date, its time, and its size or its tag.
pub spec fn shows_windows_entry(columns: [[u8]], entry: Entry, is_day_first: Bool) -> Bool {
  opaque
  date = as_printed(entry.modified)
  time = date.time else return false
  columns.size >= 3
    and shows_windows_day(columns[0], date.year, date.month, date.day, is_day_first)
    and shows_windows_time(columns[1..columns.size - 1], time)
    and shows_tag_or_size(columns[columns.size - 1], entry.kind, entry.size)
}

pub spec fn shows_windows_day(
  word: [u8],
  year: PrintedYear,
  month: Int,
  day: Int,
  is_day_first: Bool,
) -> Bool {
  opaque
  [first, second, third] = fields_of(word) else return false
  (year_field, month_field, day_field) = if first.size == 4 {
    (first, second, third)
  } else if is_day_first or word.has('.') {
    (third, second, first)
  } else {
    (third, first, second)
  }

  shows_number(month_field, month) and shows_number(day_field, day) and match year {
    :full(number) => shows_year(year_field, number)
    :two_digits(number) => year_field.size == 2 and shows_number(year_field, number)
    :omitted => false
  }
}

pub spec fn fields_of(word: [u8]) -> List<List<u8>> {
  word.split_where(byte => byte is '-' | '/' | '.')
}

// 15:26, 03:26PM or 03:26 PM.
pub spec fn shows_windows_time(words: [[u8]], time: PrintedTime) -> Bool {
  opaque
  match words {
    [clock, half] => shows_twelve_hours(clock, half, time)
    [word] => shows_local_time(word, time)
      or (word.size >= 2 and shows_twelve_hours(word[..word.size - 2], word[word.size - 2..], time))
    else => false
  }
}

pub spec fn shows_twelve_hours(clock: [u8], half: [u8], time: PrintedTime) -> Bool {
  hour = hour_in(clock) else return false
  hour <= 12
    and hour % 12 == time.hour % 12
    and half.equals_no_case_ascii(if time.hour < 12 { "am".bytes } else { "pm".bytes })
    and shows_past_hour(clock, time)
    and time.utc_offset is none
}

pub spec fn shows_tag_or_size(word: [u8], kind: Kind, size: FileSize?) -> Bool {
  opaque
  match (kind, size) {
    (:file, some(:exact(bytes))) => exact_size(word) == bytes
    (:directory, none) => word == "<DIR>".bytes
    (:link, none) =>
      word == "<SYMLINK>".bytes or word == "<SYMLINKD>".bytes or word == "<JUNCTION>".bytes
    else => false
  }
}

pub spec fn is_total_or_banner(line: Str) -> Bool {
  is_banner(line) or any end in 0..=line.size { is_total(line, end) }
}

// Says whether the line is "total 8" or begins with "2 File(s)", where those words stop at `end`.
pub spec fn is_total(line: Str, end: Int) -> Bool {
  opaque
  rest = line.slice(end, line.size) else return false
  [first, second] = words_of(line.bytes[..end]) else return false
  (first.equals_no_case_ascii("total".bytes) and is_count(second) and rest.is_blank())
    or (is_count(first) and (second == "File(s)".bytes or second == "Dir(s)".bytes))
}

spec fn is_banner(line: Str) -> Bool {
  line.starts_with(" Volume in drive ")
    or line.starts_with(" Volume Serial Number is ")
    or line.trim() == "Total Files Listed:"
}

pub spec type Quotes = outside | single | double | dollar

// What a word of the shell stands for, and the text from the space that ends it.
pub spec data ShellWord { meaning: List<u8>, rest: List<u8> }

// Goes through the rest of a word as a shell does, where `done` is what it has stood for so far.
pub spec fn shell_word(text: [u8], quotes: Quotes, done: [u8]) -> ShellWord? {
  opaque

  decreases text.size

  match (quotes, text) {
    (:outside, [] | [' ', ..]) => ShellWord { meaning: done, rest: text }
    (_, []) => none
    (:outside, ['\'', ..]) => shell_word(text[1..], :single, done)
    (:outside, ['"', ..]) => shell_word(text[1..], :double, done)
    (:outside, ['$', '\'', ..]) => shell_word(text[2..], :dollar, done)
    (:outside, ['\\', '\'', ..]) => shell_word(text[2..], :outside, done + ['\''])
    (:outside, ['\\', ..]) => none
    (:single | :dollar, ['\'', ..]) | (:double, ['"', ..]) => shell_word(text[1..], :outside, done)
    (:dollar, ['\\', ..]) => {
      (byte, size) = try escape_in(text[1..])
      shell_word(text[1 + size..], :dollar, done + [byte])
    }
    (_, [byte, ..]) => shell_word(text[1..], quotes, done + [byte])
  }
}

// Returns the byte that's meant by what follows a backslash in $'...', and how long that is.
pub spec fn escape_in(text: [u8]) -> (u8, Int)? {
  match text {
    ['a', ..] => (0x07, 1)
    ['b', ..] => (0x08, 1)
    ['t', ..] => (0x09, 1)
    ['n', ..] => (0x0a, 1)
    ['v', ..] => (0x0b, 1)
    ['f', ..] => (0x0c, 1)
    ['r', ..] => (0x0d, 1)
    ['0'..='3', '0'..='7', '0'..='7', ..] =>
      (u8((text[0] - '0') * 64 + (text[1] - '0') * 8 + (text[2] - '0')), 3)
    else => none
  }
}

// Says whether the text begins with a word that stands for this name, and has `rest` after it.
pub spec fn begins_with_quoted(text: [u8], name: [u8], rest: [u8]) -> Bool {
  name.size > 0
    and not name.has(0)
    and shell_word(text, :outside, []) == ShellWord { meaning: name, rest }
}

// Says whether there's just any padding, a word that stands for the name, and any arrow and target.
pub spec fn shows_quoted_name(padded: [u8], name: Str, target: Text?) -> Bool {
  opaque
  text = padded[padded.find_where(byte => byte != ' ') else padded.size..]
  word = shell_word(text, :outside, []) else return false
  begins_with_quoted(text, name.bytes, word.rest) and match target {
    none => word.rest.is_empty()
    some(path) =>
      word.rest.starts_with(" -> ".bytes) and begins_with_quoted(word.rest[4..], path.bytes, [])
  }
}

// Says whether the line has the entry's columns up to `start`, and then its name, quoted.
pub spec fn shows_quoted_entry(line: [u8], start: Int, entry: Entry) -> Bool {
  0 <= start <= line.size
    and shows_unix_entry(words_of(line[..start]), entry)
    and shows_link_mark(words_of(line[..start]), entry.kind)
    and shows_quoted_name(line[start..], entry.name, entry.link_target)
    and (entry.kind == :link or entry.link_target is none)
}
