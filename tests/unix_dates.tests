import dirlisting { Entry, Modified, Precision }
import time { TimeOfDay }
import ./helpers { entry, on }

fn dated(rest: Str) -> Entry { entry("-rw-r--r-- 1 1000 20 12 {rest}") }

test "each style gives its date and its precision" {
  cases: List<(Str, Str, TimeOfDay?, Precision, dirlisting.YearSource)> = [
    ("5 Mar 12:34", "2026-03-05", TimeOfDay.of(12, 34, 0), :minute, :restored),
    ("5 mar  2019", "2019-03-05", none, :day, :printed),
    ("MAR 05 9:34", "2026-03-05", TimeOfDay.of(9, 34, 0), :minute, :restored),
    ("Mar  5 12:34:56 2019", "2019-03-05", TimeOfDay.of(12, 34, 56), :second, :printed),
    ("Mar  5 12:34:56", "2026-03-05", TimeOfDay.of(12, 34, 56), :second, :restored),
    ("03-05 12:34", "2026-03-05", TimeOfDay.of(12, 34, 0), :minute, :restored),
    ("2019-03-05 ", "2019-03-05", none, :day, :printed),
    ("2019-03-05", "2019-03-05", none, :day, :printed),
    ("2031-03-05 00:00", "2031-03-05", TimeOfDay.of(0, 0, 0), :minute, :printed),
    ("2019/03/05 12:34:56", "2019-03-05", TimeOfDay.of(12, 34, 56), :second, :printed),
  ]

  for (printed, date, time, precision, year_source) in cases {
    found = dated("{printed} a b")
    expect found.modified == Modified { date: on(date), time, precision, year_source }
    expect found.size == :exact(12) and found.name == "a b"
  }
}

test "the full-iso style has nanoseconds and an offset" {
  found = dated("2019-03-05 23:59:59.987654321 -0330  a")
  expect found.name == " a"
  expect found.modified == Modified {
    date: on("2019-03-05"),
    time: TimeOfDay.parse("23:59:59.987"),
    nanosecond: 987_654_321,
    utc_offset: -210,
    precision: :subsecond,
  }

  expect dated("2019-03-05 00:00:00.5 +0545 a").modified.nanosecond == 500_000_000
  expect dated("2019-03-05 00:00:00.5 +0545 a").modified.utc_offset == 345
}

// BusyBox's ls --full-time prints this.
test "an offset may follow whole seconds" {
  found = dated("2019-03-05 12:34:56 +0100 a")
  expect found.name == "a"
  expect found.modified == Modified {
    date: on("2019-03-05"),
    time: TimeOfDay.of(12, 34, 56),
    utc_offset: 60,
    precision: :second,
  }
}

test "a name isn't taken for more of the date" {
  expect dated("Mar  5 12:34 2019 report").name == "2019 report"
  expect dated("Mar  5  2019 12:34 call").name == "12:34 call"
  expect dated("Mar  5 12:34:56 2019").name == "2019"
  expect dated("2019-03-05  12:34 call").name == "12:34 call"
  expect dated("2019-03-05 12:34 +0100 a").name == "+0100 a"
  expect dated("2019-03-05 12:34:56.0 +0100 +0200 a").name == "+0200 a"
}

test "a time or an offset that's malformed isn't read as one" {
  expect dated("Mar  5 12:34:56.{each("", "1234567890", "5é")} a") fails :no_date
  found = dated("2019-03-05 12:34:56.0 {each("+0160", "+2400", "0100", " +0100")} a")
  expect found.modified.utc_offset is none and found.name.ends_with("0 a")
}

test "each month is known by its name" {
  for index, month in "Jan Feb Mar Apr May Jun Jul Aug Sep Oct Nov Dec".split(' ').list() {
    expect dated("{month} 28  2019 a").modified.date == on("2019-{(index + 1).zero_pad(2)}-28")
  }
}

test "a group that's named like a month isn't the date" {
  found = entry("-rw-r--r-- 1 12 may 2048 Mar  5 12:00 a")
  expect found.owner == "12" and found.group == "may" and found.name == "a"
  expect entry("-rw-r--r-- ann 5 Mar 2048 Mar  5 12:00 a").group == "5 Mar"
}

test "an impossible date is refused in every style" {
  date = each("31 Apr 12:00", "2019-13-05 12:00", "02-30 12:00", "2019/03/05 12:00:60")
  expect dated("{date} a") fails :impossible_date
}
