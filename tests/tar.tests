// Where the path starts in a line of tar's.

import dirlisting
import ./helpers { entry, tar_file, today }

const padded_line = "-rw-r--r-- ann/staff 5 2027-01-05 12:00:01.12        ./c"

test "a line of tar's is reported if its path would begin with a space" {
  lines: List<Text> = [
    "-rw-r--r-- ann/staff 5 58982-10-22 00:00 a",
    "-rw-r--r-- ann/staff 5 2027-01-05 12:00  b",
    padded_line,
    tar_file("./ d"),
  ]

  (listing, bad_lines) = dirlisting.parse_lossy(lines.join("\n"), today)
  expect bad_lines.map(bad => bad.number) == [1, 2, 3]
  expect bad_lines.map(bad => bad.problem) == [:no_date, :padded_path, :padded_path]
  expect "{bad_lines[1]}".contains("begins with a space")
  expect listing.entries().map(found => found.name) == ["./ d"]
}

test "with unquoting, tar's padding is dropped and a quoted space is kept" {
  expect dirlisting.parse_line(padded_line, today, unquote: true).name == "./c"
  expect dirlisting.parse_line(tar_file(" ' a'"), today, unquote: true).name == " a"
}

// Each of these has a link count, or no slash before its size.
const other_tools: List<Text> = [
  "-rw-r--r-- 1 ann staff",
  "-rw-r--r-- 1 corp/ann staff",
  "-rw-r--r-- ? corp/ann staff",
  "-rw-r--r--1024 corp/ann staff",
  "-rw-r--r-- ann staff",
  "-rw-r--r--",
]

test "another tool's name may begin with a space" {
  name = each(" e", " e/f")
  expect entry("{each(other_tools)} 5 {each("2027-01-05", "2027/01/05")} 12:00 {name}").name == name
}

test "a line of tar's has no offset" {
  (clock, name) = each(("12:00:01", "+1000 recipes.txt"), ("12:00:01.5", "-0500 x"))
  found = entry("-rw-r--r-- ann/staff 5 2027-01-05 {clock} {name}")
  expect found.name == name and found.modified.utc_offset is none
}

test "another tool's line keeps its offset" {
  found = entry("{each(other_tools)} 5 2027-01-05 12:00:01 +1000 recipes.txt")
  expect found.name == "recipes.txt" and found.modified.utc_offset == 600
}

// GNU tar prints such a line for a member whose name is empty.
test "a line of tar's with no path is reported, and its time isn't taken for one" {
  expect entry(tar_file("")) fails :no_name
  expect entry("-rw-r--r-- 1 ann staff 5 2027-01-05 12:00").name == "12:00"
}

test "tar's owner and group are read as one owner" {
  found = entry(tar_file("./a"))
  expect found.owner == "ann/staff" and found.group is none and found.link_count is none
}

test "only a count that follows the mode keeps a line from being tar's, however large it is" {
  rest = "ann/staff 5 2027-01-05 12:00  a"
  expect entry("-rw-r--r--99999999999999999999 {rest}").name == " a"
  expect entry("crw-r--r-- 8, 1 {rest}") fails :padded_path
}

test "tar's escapes stay in a name, and so does a year that follows the minutes" {
  expect entry(tar_file(`\303\251`)).name == `\303\251`
  expect entry("-rw-r--r-- ann/staff 5 Jan  5 12:00 2027 a").name == "2027 a"
}
