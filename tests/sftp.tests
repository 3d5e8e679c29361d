// OpenSSH's sftp prints ? for a link count that it doesn't know.

import dirlisting { Entry, Modified }
import time { TimeOfDay }
import ./helpers { entry, on }

test "an entry with an unknown link count has every other column" {
  expect entry("-rw-r--r--    ? 0        0          123456 Jan  8 16:29 big one.txt") == Entry {
    name: "big one.txt",
    kind: :file,
    size: :exact(123456),
    modified: Modified {
      date: on("2027-01-08"),
      time: TimeOfDay.of(16, 29, 0),
      precision: :minute,
      year_source: :restored,
    },
    style: :unix,
    permissions: 0o644,
    link_count: none,
    owner: "0",
    group: "0",
  }
}

test "an unknown link count isn't the owner" {
  found = entry("-rw-r--r--    ? root     root            4 Mar  5  2019 top.txt")
  expect found.kind == :file and found.name == "top.txt" and found.size == :exact(4)
  expect found.modified == Modified { date: on("2019-03-05"), precision: :day }
  expect found.link_count is none and found.owner == "root" and found.group == "root"
}

test "sftp's ls -lh has rounded sizes" {
  found = entry("drwxr-xr-x    ? 0        0            4.0K Dec 24 18:05 photos")
  expect found.kind == :directory and found.name == "photos" and found.size == :rounded(4096)
  expect found.modified.date == on("2026-12-24") and found.modified.time == TimeOfDay.of(18, 5, 0)
}

test "an unknown link count leaves an odd owner and an odd name alone" {
  found = entry("-rw-r--r--    ? jan      20           2048 Mar  5 12:00 ? a -> b")
  expect found.kind == :file and found.name == "? a -> b" and found.link_target is none
  expect found.size == :exact(2048) and found.owner == "jan" and found.group == "20"
  expect found.modified.date == on("2026-03-05") and found.modified.time == TimeOfDay.of(12, 0, 0)
}

test "an unknown link count doesn't hide why a line is refused" {
  expect entry("-rw-r--r--    ? 0        0              12 Feb 30 12:00 a") fails :impossible_date
}

test "a ? is only a link count if it stands alone, right after the mode" {
  cases: List<(Str, Int?, Text?, Text?)> = [
    ("-rw-r--r-- 1 ? ?", 1, "?", "?"),
    ("-rw-r--r--1024 ? staff", 1024, "?", "staff"),
    ("-rw-r--r-- ann ?", none, "ann", "?"),
    ("-rw-r--r-- ?? staff", none, "??", "staff"),
    ("crw-r--r-- 8, ? staff", none, "?", "staff"),
  ]

  for (start, link_count, owner, group) in cases {
    found = entry("{start} 12 Jan  5 12:00 ?")
    expect (found.link_count, found.owner, found.group) == (link_count, owner, group)
    expect found.name == "?"
  }

  expect entry("{each("-rw-r--r--?", "? -rw-r--r--")} 0 0 12 Jan  5 12:00 a") fails :unknown_format
}

test "no size is made up for a line that has only a ? before its date" {
  expect entry("{each("-", "c")}rw-r--r-- ? Jan  5 12:00 a") fails :bad_size
}
