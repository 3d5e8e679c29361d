import dirlisting { Entry, Modified }
import time { TimeOfDay }
import ./helpers { entry, on, today }

test "every column of a recent entry is read" {
  expect entry("-rw-r--r--  2 ann  staff  2048 Dec 24 18:05 notes.txt") == Entry {
    name: "notes.txt",
    kind: :file,
    size: :exact(2048),
    modified: Modified {
      date: on("2026-12-24"),
      time: TimeOfDay.of(18, 5, 0),
      precision: :minute,
      year_source: :restored,
    },
    style: :unix,
    permissions: 0o644,
    link_count: 2,
    owner: "ann",
    group: "staff",
  }
}

test "an old entry has a year and no time" {
  found = entry("-rw-r--r-- 1 ann staff 1 Mar  5  2019 old")
  expect found.modified == Modified { date: on("2019-03-05"), precision: :day }
}

test "the slack is one day unless the caller chooses another" {
  line = "-rw-r--r-- 1 ann staff 1 Jan  9 00:10 new"
  expect entry(line).modified.date == on("2027-01-09")
  expect entry("-rw-r--r-- 1 ann staff 1 Jan 10 00:10 new").modified.date == on("2026-01-10")
  expect dirlisting.parse_line(line, today, slack_days: 0).modified.date == on("2026-01-09")
}

test "the link count, the owner and the group may be missing" {
  cases: List<(Str, Int?, Text?, Text?)> = [
    ("1 ann", 1, "ann", none),
    ("1", 1, none, none),
    ("", none, none, none),
    ("ann staff", none, "ann", "staff"),
    ("1 1000 20", 1, "1000", "20"),
    ("1 ann domain users", 1, "ann", "domain users"),
  ]

  for (details, link_count, owner, group) in cases {
    found = entry("-rw-r--r-- {details} 12 Jan  5 12:00 a b")
    expect (found.link_count, found.owner, found.group) == (link_count, owner, group)
    expect found.size == :exact(12) and found.name == "a b"
  }
}

// Git Bash prints this for a Windows user with a space in their name.
test "a number among the owners' words doesn't hide the date" {
  found = entry("-rw-r--r-- 1 Ann Lee 197121 12 Jan  5 12:00 a")
  expect found.size == :exact(12) and found.name == "a"
  expect found.owner == "Ann" and found.group == "Lee 197121"
}

test "an owner who is named like a month isn't the date" {
  found = entry("-rw-r--r-- 1 jan 20 2048 Mar  5 12:00 a")
  expect found.owner == "jan" and found.group == "20" and found.size == :exact(2048)
  expect found.modified.date == on("2026-03-05") and found.name == "a"
}

test "a date that can't be an owner, a group and a size is the date" {
  columns = each("2048 2019-03-05 ", "2.0K Mar  5  2019", "2,048  5 Mar  2019")
  found = entry("-rw-r--r-- {columns} 2020-01-05 trip")
  expect found.name == "2020-01-05 trip" and found.modified.date == on("2019-03-05")
}

test "a name is kept whole" {
  name =
    each("a  b", " a", "a ", "  ", "7 Feb  3  2020 a", "Feb 3 12:00 a", "2020", "a:", "é\t日本")
  expect entry("-rw-r--r-- 1 ann staff 1 {each("Jan  5 12:00", "Jan  5  2020")} {name}").name
    == name
}

test "a year's padding may be on either side of it" {
  expect entry("-rw-r--r-- 1 ann staff 1 Jan 05 2020  a").name == "a"
  expect entry("-rw-r--r-- 1 ann staff 1 Jan 05 2020 a").name == "a"
  expect entry("-rw-r--r-- 1 ann staff 1 Jan 05 2020   a").name == " a"
}

test "the mode gives the kind and the permissions" {
  cases: List<(Str, dirlisting.Kind, Int)> = [
    ("drwxrwxrwt", :directory, 0o1777),
    ("-rwsr-xr--+", :file, 0o4754),
    ("-r---wS--T@", :file, 0o3420),
    ("prw-------.", :pipe, 0o600),
    ("s--x--s---", :socket, 0o2110),
    ("Dr--r--r--", :other, 0o444),
  ]

  for (mode, kind, permissions) in cases {
    found = entry("{mode} 1 ann staff 0 Jan  5 12:00 a")
    expect found.kind == kind and found.permissions == permissions
  }
}

test "a line that can't be read says why" {
  expect entry(each("", "total 8", "-rw-r--r 1 a b 1 Jan 5 12:00 a")) fails :unknown_format
  expect entry("1 2 3 -rw-r--r-- 1 a b 1 Jan 5 12:00 a") fails :unknown_format
  expect entry("-rw-r--r-- 1 ann staff 1 a") fails :no_date
  expect entry("-rw-r--r-- 1 ann staff Jan  5 12:00 a") fails :bad_size
  expect entry("-rw-r--r-- 1 ann staff 9223372036854775808 Jan  5 12:00 a") fails :bad_size
  expect entry("-rw-r--r-- 1 ann staff 1 Jan  5 12:00{each("", " ")}") fails :no_name
}

test "a date in the name never stands in for a bad one" {
  date = each("Feb 30 12:00", "Feb 29  2023", "Jan  5 24:00", "Jan  5 12:60", "Jan  0  2020")
  expect entry("-rw-r--r-- 1 ann staff 1 {date} 7 Feb  3  2020 a") fails :impossible_date
  expect entry(
    "-rw-r--r-- 1 {each("", "ann staff")} 1 Okt  5 12:00 7 Feb  3  2020 a"
  ) fails :no_date
}

test "an inode number and a block count may come first" {
  found = entry("{each("  131 ", "131 4.0K ", "8 ")}-rw-r--r-- 2 ann staff 12 Jan  5 12:00 a")
  expect found.link_count == 2 and found.size == :exact(12) and found.name == "a"
}

test "an inode number needn't fit in an Int" {
  expect entry("13835058055282163713 -rw-r--r-- 1 ann staff 12 Jan  5 12:00 a").name == "a"
}

test "the link count may run into the mode" {
  found = entry("drwxr-xr-x{each("", "+")}1024 1000 20 12 Jan  5 12:00 a")
  expect found.link_count == 1024 and found.owner == "1000" and found.group == "20"
}

// ls -lZ prints this.
test "a security context joins the group" {
  found = entry("-rw-r--r-- 1 ann staff system_u:object_r:etc_t:s0 5 Jan  5 12:00 a")
  expect found.kind == :file and found.name == "a" and found.size == :exact(5)
  expect found.owner == "ann" and found.group == "staff system_u:object_r:etc_t:s0"
}
