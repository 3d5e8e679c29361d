import dirlisting { BadLine }
import ./helpers { file_line, on, today }

// Returns each section's heading and the names under it.
fn outline(text: Str) -> List<(Text?, List<Text>)> {
  listing = dirlisting.parse(text, today)
  listing.sections.map(section => (section.path, section.entries.map(entry => entry.name)))
}

test "a plain listing is one section, whatever its line endings" {
  lines: List<Text> = ["total {each("8", "4.0K")}", file_line("a "), file_line("b:")]
  ending = each("\n", "\r\n")
  text = each("", "\u{feff}") + lines.join(ending) + if each(true, false) { ending } else { "" }
  expect outline(text) == [(none, ["a ", "b:"])]
}

test "an empty directory has no entries" {
  expect outline(each("", "\r\n", "total 0\n")) == [(none, [])]
}

test "a name keeps its own carriage return" {
  expect outline("total 0\n{file_line("Icon\r")}\n") == [(none, ["Icon\r"])]
  expect outline("total 0\r\n{file_line("Icon\r")}\r\n") == [(none, ["Icon\r"])]
  expect outline("total 0\n{file_line("a")}\r\n{file_line("b")}\r\n") == [(none, ["a", "b"])]
}

test "a link's target has no carriage return when the second line has no ending" {
  link = "lrwxrwxrwx 1 ann staff 5 Jan  5 12:00 new -> b.txt"
  listing = dirlisting.parse("{link}\r\n-rw-r--r-- 1 ann staff 12 Jan  5 12:00 b.txt", today)
  expect listing.entries().map(entry => (entry.kind, entry.name, entry.link_target))
    == [(:link, "new", "b.txt"), (:file, "b.txt", none)]
}

test "a name has no carriage return when the second line has no ending" {
  text =
    "01-05-27  03:26PM                 2048 a.txt\r\n01-05-27  03:26PM       <DIR>          docs"
  expect outline(text) == [(none, ["a.txt", "docs"])]
}

test "a last line with no ending doesn't count toward CR LF" {
  expect outline("total 0\n{file_line("Icon")}\r\n") == [(none, ["Icon\r"])]
  expect outline("total 0\n{file_line("a\r")}\n{file_line("b\r")}") == [(none, ["a\r", "b\r"])]
}

test "empty lines don't count against CR LF" {
  expect outline("{file_line("a")}\r\n\n\n") == [(none, ["a"])]
}

test "a CR LF that has lost its LF stays out of the last name" {
  expect outline("{each("", "total 0\r\n")}{file_line("a")}\r") == [(none, ["a"])]
}

test "each heading begins a section" {
  text = ".:\ntotal 4\n{file_line("a")}\n\n./x: y:\ntotal 0\n\n2020-01-05 trip:\n{file_line("b")}\n./z:\n"
  expect outline(text) == [(".", ["a"]), ("./x: y", []), ("2020-01-05 trip", ["b"]), ("./z", [])]
  expect dirlisting.parse(text, today).entries().map(entry => entry.name) == ["a", "b"]
}

test "an entry that ends in a colon isn't a heading" {
  expect outline("{file_line("a:")}\n\n{file_line("b:")}") == [(none, ["a:", "b:"])]
  expect outline("01-05-27  03:26PM  1 a:") == [(none, ["a:"])]
  expect outline("-rw-r--r-- 1 ann staff 1 Okt  5 12:00 a:") fails BadLine { problem: :no_date, .. }
  expect outline(file_line("two\nlines:")) fails BadLine { number: 2, .. }
}

test "dir's banners and totals are passed over" {
  lines: List<Str> = [
    " Volume in drive C has no label.",
    " Volume Serial Number is 1A2B-3C4D",
    "",
    ` Directory of C:\My Work`,
    "",
    "01/05/2027  03:26 PM    <DIR>          .",
    "01/05/2027  03:26 PM             1,024 a.txt",
    "               1 File(s)          1,024 bytes",
    "",
    "     Total Files Listed:",
    "               1 File(s)          1,024 bytes",
    "               1 Dir(s)  80,123,456,789 bytes free",
  ]

  expect outline(lines.join("\r\n")) == [(`C:\My Work`, [".", "a.txt"])]
}

test "a bad line fails the listing, unless the caller chooses to carry on" {
  denied = "ls: cannot open directory 'x': Permission denied"
  text = "total 8\n{file_line("a")}\n{denied}\n{file_line("")}\n{file_line("b")}\n"
  expect dirlisting.parse(text, today) fails BadLine { number: 3, problem: :unknown_format, .. }

  (listing, skipped) = dirlisting.parse_lossy(text, today)
  expect listing.entries().map(entry => entry.name) == ["a", "b"]
  expect skipped == [
    BadLine { number: 3, line: denied, problem: :unknown_format },
    BadLine { number: 4, line: file_line(""), problem: :no_name },
  ]

  expect "{skipped[1]}" == "line 4 of the listing can't be read: it has no name"
}

test "the slack and the date order reach every line" {
  text = "-rw-r--r-- 1 ann staff 1 Jan 15 12:00 a\n02/03/2020  15:26  1 b"
  listing = dirlisting.parse(text, today, 7, :day_first)
  expect listing.entries().map(entry => entry.modified.date) == [on("2027-01-15"), on("2020-03-02")]
  expect dirlisting.parse_lossy(text, today, 7, :day_first) == (listing, [])
}

test "only a message can come between a blank line and a heading" {
  (listing, skipped) = dirlisting.parse_lossy("{file_line("a")}\n\nls: b: gone\nc:\n", today)
  expect listing.sections.map(section => section.path) == [none, "c"] and skipped.size == 1

  before = each("{file_line("a")}\nls: b: gone", "\nhalf of a name")
  expect dirlisting.parse_lossy("{before}\nc:\n", today).1.last()?.line == "c:"
}

test "a bad line is shown with its number and its problem" {
  lines: List<Str> = [
    "?",
    "-rw-r--r-- 1 ann staff 5 a",
    "-rw-r--r-- 1 ann staff 5 Feb 30 12:00 a",
    "-rw-r--r-- 1.23M 2027/01/05 12:00:00 a",
    "lrwxrwxrwx ann/staff 0 2027-01-05 12:00 a -> b -> c",
  ]

  expect dirlisting.parse_lossy(lines.join("\n"), today).1.map(bad => "{bad}") == [
    "line 1 of the listing can't be read: it isn't in a known listing style",
    "line 2 of the listing can't be read: it has no date in a known form",
    "line 3 of the listing can't be read: its date or time doesn't exist",
    "line 4 of the listing can't be read: its size can't be read",
    "line 5 of the listing can't be read: "
      + "it isn't clear where the link's name ends and its target begins",
  ]
}

test "a stray CR doesn't hide a heading, a total or a message" {
  text = "total 0\r\n{file_line("a")}\n\nls: b: gone\r\nc:\r\n{file_line("d")}\n{file_line("e")}\n"
  (listing, skipped) = dirlisting.parse_lossy("{text}{file_line("f")}\n", today)
  expect listing.sections.map(section => section.path) == [none, "c"]
  expect skipped.map(bad => bad.line) == ["ls: b: gone\r"]
}
