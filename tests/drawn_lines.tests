// Draws a file, prints its line, and expects to read the same file back.

import dirlisting { Entry }
import time { Date, TimeOfDay }
import ./helpers { entry, file_line, on, today }
import ./odd_names { Name, Piece, spell }

type DateStyle =
  | month_first
  | day_first
  | old
  | iso
  | old_iso
  | long_iso
  | full_iso
  | busybox
  | rsync
  | bsd_full

// Returns the date as ls would print it, and the time that this shows.
fn print_date(style: DateStyle, date: Date, clock: TimeOfDay) -> (Text, TimeOfDay?) {
  month = time.month_names[date.month - 1].first_bytes(3)
  day = "{date.day}".pad_start(2)
  minutes = "{clock.hour.zero_pad(2)}:{clock.minute.zero_pad(2)}"
  seconds = "{minutes}:{clock.second.zero_pad(2)}"
  to_minute = TimeOfDay.of(clock.hour, clock.minute, 0)
  match style {
    :month_first => ("{month} {day} {minutes}", to_minute)
    :day_first => ("{day} {month} {minutes}", to_minute)
    :old => ("{month} {day}  {date.year}", none)
    :iso => ("{date.month.zero_pad(2)}-{date.day.zero_pad(2)} {minutes}", to_minute)
    :old_iso => ("{date} ", none)
    :long_iso => ("{date} {minutes}", to_minute)
    :full_iso => ("{date} {seconds}.{clock.ms.zero_pad(3)}000000 +0000", clock)
    :busybox => ("{date} {seconds} -0330", TimeOfDay { ..clock, ms: 0 })
    :rsync => ("{date} {seconds}".replace("-", "/"), TimeOfDay { ..clock, ms: 0 })
    :bsd_full => ("{month} {day} {seconds} {date.year}", TimeOfDay { ..clock, ms: 0 })
  }
}

table Owners | text: Str {
  both       | "1 ann staff"
  numeric    | "1 501 20"
  month_name | "1 may 20"
  one        | "1 ann"
  links_only | "1"
  no_links   | "ann staff"
}

type Age = Int where -1 <= it <= 360

test "a Unix entry reads back" (
  name: Name,
  target: Name?,
  owners: Owners,
  style: DateStyle,
  age: Age,
  clock: TimeOfDay,
  file_size: u16,
) {
  date = try today.plus_days(-age)
  (printed, shown_time) = print_date(style, date, clock)
  link_target = target.map(pieces => spell(pieces))
  (mode, size, suffix) = match link_target {
    some(text) => ("lrwxrwxrwx", text.size, " -> {text}")
    none => ("-rw-r--r--", Int(file_size), "")
  }

  found = entry("{mode} {owners.text} {size} {printed} {spell(name)}{suffix}")
  expect found.name == spell(name) and found.link_target == link_target
  expect found.size == :exact(size)
  expect found.modified.date == date and found.modified.time == shown_time
}

// What tar prints before the date, and after the path.
table TarColumns | before: Str                     | after: Str {
  file           | "-rw-r--r-- ann/staff        5" | ""
  numeric        | "drwxr-xr-x 1000/20          0" | "/"
  spaced_owner   | "-rw-r--r-- Ann Lee/staff    5" | ""
  spaced_group   | "-rw-r--r-- ann/domain users 5" | ""
  link           | "lrwxrwxrwx ann/staff        0" | " -> x"
  device         | "crw-rw-rw- root/root      1,3" | ""
}

type Padding = Int where 0 <= it <= 10

// tar pads each date to the width of the widest so far.
test "a path of tar's starts just where it should, or its line is reported" (
  name: List<Piece>,
  columns: TarColumns,
  widest: Padding,
) {
  clock = each("12:00", "12:00:01", "12:00:01.5", "12:00:01.123456789")

  // A link with a second arrow is reported for that.
  path = if columns == :link { spell(name).replace("->", "to") } else { spell(name) }
  padding = each(0, widest)
  start = "{columns.before} 2027-01-05 {clock} {" ".repeat(padding)}"
  if path.is_empty() {
    expect entry(start) fails _
    return
  }

  quoted = dirlisting.parse_line("{start}'{path}'{columns.after}", today, unquote: true)
  expect quoted.name.trim_suffix("/") == path and quoted.modified.utc_offset is none

  line = "{start}{path}{columns.after}"
  if padding > 0 or path.starts_with(" ") {
    expect entry(line) fails :padded_path
  } else {
    expect entry(line) == quoted
  }
}

test "an entry with only a size before its date reads back" (name: Name, style: DateStyle) {
  (printed, _) = print_date(style, today, try TimeOfDay.of(12, 0, 0))
  text = each("", "Jan 5 2020 ", "2020-01-05 ") + spell(name)

  // "2048 Jan 8 2027" could be a link count, an owner, a group and a size. See README.md.
  size = if style == :old { each("2,048", "2.0K") } else { each("2048", "2,048", "2.0K") }
  found = entry("-rw-r--r-- {size} {printed} {text}")
  expect found.name == text and found.modified.date == today and found.size?.bytes() == 2048
}

test "the counts before the mode change nothing" (inode: u64, blocks: u64, name: Name) {
  line = file_line(spell(name))
  counts = each("{inode}", "  {inode} {blocks}", "{inode} 4.0K")
  expect entry("{counts} {line}") == entry(line)
}

type Place = Int where 0 <= it <= 4

test "owners may have any number of words, and a number among them" (name: Name, at: Place) {
  var words: List<Text> = ["Ann", "Lee", "Domain", "Users"]
  words.truncate(each(1..=4))
  words.insert(min(at, words.size), each("197121", "2", "2nd"))
  found = entry("-rw-r--r-- 1 {words.join(" ")} 12 Jan  5 12:00 {spell(name)}")
  expect found.name == spell(name) and found.size == :exact(12)
  expect found.owner == words[0] and found.group == words[1..].join(" ")
}

test "a date in the name never stands in for one in another language" (name: Name, owners: Owners) {
  date = each("Okt  5 12:00", "Okt  5  2019", " 5. Okt 12:00", "05.10.2019 12:00")
  start = each("", "Jan 5 2020 ", "2020-01-05 ", "7 Feb 3 12:00 ")
  expect entry("-rw-r--r-- {owners.text} 12 {date} {start}{spell(name)}") fails _
}

// Words that may come between the link count and the size.
table Detail | text: Str {
  name       | "ann"
  number     | "20"
  month      | "jan"
  unknown    | "?"
  major      | "8,"
  like_tar   | "ann/staff"
}

type Details = List<Detail> where it.size <= 4

// A size and a date, of which some can't be read.
table SizeAndDate | text: Str {
  recent          | "2048 Mar  5 12:00"
  old             | "4 Mar  5  2019"
  rounded         | "4.0K 2019-03-05 12:00"
  unknown_size    | "? Mar  5 12:00"
  no_size         | "staff 5 Mar 12:00"
  impossible      | "12 Feb 30 12:00"
  foreign         | "12 Okt  5 12:00"
}

test "a link count shown as ? changes nothing but the link count" (
  details: Details,
  name: List<Piece>,
  link_count: u16,
) {
  mode = each("-rw-r--r--", "drwxr-xr-x+", "lrwxrwxrwx", "crw-rw----", "131 4.0K -rw-r--r--")
  words = details.map(detail => detail.text).join(" ")
  rest = "{words} {each(SizeAndDate.all).text} {spell(name)}"
  unknown = "{mode}    ? {rest}"
  counted = entry("{mode} {link_count} {rest}") catch problem {
    expect entry(unknown) fails problem
    return
  }

  expect counted.link_count == Int(link_count)
  expect entry(unknown) == Entry { ..counted, link_count: none }
}

test "a Windows entry reads back" (name: Name, date: Date, clock: TimeOfDay, size: Size?) {
  day = "{date.month.zero_pad(2)}/{date.day.zero_pad(2)}/{date.year.zero_pad(4)}"
  hour = if clock.hour is 0 | 12 { 12 } else { clock.hour % 12 }
  half = if clock.hour < 12 { "AM" } else { "PM" }
  column = if size is some(bytes) { bytes.with_commas().pad_start(14) } else { "<DIR>".pad_end(14) }
  found =
    entry("{day}  {hour.zero_pad(2)}:{clock.minute.zero_pad(2)} {half}    {column} {spell(name)}")
  expect found.name == spell(name) and found.size?.bytes() == size
  expect found.modified.date == date
  expect found.modified.time == TimeOfDay.of(clock.hour, clock.minute, 0)
}

test "the restored date is the first one met when counting back" (day_of_year: Date, slack: u8) {
  listed_on = on(each("2027-01-08", "2028-02-28", "2026-12-31", "2104-01-01"))
  var expected = try listed_on.plus_days(slack)
  while (expected.month, expected.day) != (day_of_year.month, day_of_year.day) {
    expected = try expected.plus_days(-1)
  }

  (printed, _) = print_date(:month_first, day_of_year, try TimeOfDay.of(23, 59, 0))
  found = dirlisting.parse_line("-rw-r--r-- 1 a b 1 {printed} a", listed_on, slack)
  expect found.modified.date == expected
}

test "a damaged entry is read or reported, and never dropped" (at: u8, cut: u8, piece: Piece) {
  good = each(
    "lrwxrwxrwx 1 ann staff 1 Jan  5 12:00 a -> b",
    "01/05/2027  03:26 PM    <JUNCTION>     a [b]",
  )

  start = Int(at) % good.size
  line = "{good[..start]}{piece.text}{good[min(start + cut % 8, good.size)..]}"
  (listing, skipped) = dirlisting.parse_lossy("total 1\n{line}\n", today)
  expect listing.entries().size + skipped.size == 1
}
