import dirlisting { Entry, Modified }
import time { Date, TimeOfDay }
import ./helpers { entry, on, today }

test "an IIS file is read" {
  expect entry("01-05-27  03:26PM                 2048 my  notes.txt") == Entry {
    name: "my  notes.txt",
    kind: :file,
    size: :exact(2048),
    modified: Modified {
      date: on("2027-01-05"),
      time: TimeOfDay.of(15, 26, 0),
      precision: :minute,
      year_source: :century_restored,
    },
    style: :windows,
  }
}

test "a name is kept whole" {
  name = each("a", " a  b ", "PM", "12 a", "a -> b", "a [b]")
  folder = entry("01/05/2027  03:26 PM    <DIR>          {name}")
  expect folder.name == name and folder.kind == :directory and folder.size is none
  file = entry("01/05/2027  15:26             1,024 {name}")
  expect file.name == name and file.size == :exact(1024) and file.link_target is none
}

fn clock(printed: Str) -> TimeOfDay? { entry("01/05/2027  {printed}  1 a").modified.time }

test "noon and midnight are told apart" {
  expect clock(each("12:05AM", "12:05 am", "00:05")) == TimeOfDay.of(0, 5, 0)
  expect clock(each("12:05PM", "12:05 PM", "12:05")) == TimeOfDay.of(12, 5, 0)
  expect clock("11:59 PM") == TimeOfDay.of(23, 59, 0)
  expect clock(each("13:05AM", "24:00")) fails :impossible_date
}

fn date(printed: Str, date_order: dirlisting.DateOrder = :month_first) -> Date {
  dirlisting.parse_line("{printed}  15:26  1 a", today, date_order: date_order).modified.date
}

test "the caller says whether the day or the month comes first" {
  expect date("02/03/2020") == on("2020-02-03")
  expect date("02/03/2020", :day_first) == on("2020-03-02")
  expect date("13/03/2020") fails :impossible_date
  expect date(each("02.03.2020", "2020-03-02"), each(:month_first, :day_first)) == on("2020-03-02")
}

test "two digits are a year from 80 before the listing to 19 after it" {
  expect date("01-20-27") == on("2027-01-20")
  expect date("12-31-46") == on("2046-12-31")
  expect date("01-01-47") == on("1947-01-01")
  expect date("02-29-00") == on("2000-02-29")
}

fn link(text: Str) -> (Text, Text?) {
  found =
    entry("01/05/2027  03:26 PM    {each("<JUNCTION>", "<SYMLINKD>", "<SYMLINK> ")}     {text}")
  expect found.kind == :link
  (found.name, found.link_target)
}

test "a link's target is in brackets" {
  expect link(`My Music [C:\Users\ann\Music]`) == ("My Music", `C:\Users\ann\Music`)
  expect link(`a [1] [C:\b [2]]`) == ("a [1]", `C:\b [2]`)
  expect link(`a [C:\b [2]`) == ("a", `C:\b [2`)
  expect link("a [b [2]]") == ("a", "b [2]")
  expect link("a[1]") == ("a[1]", none)
  expect link(`a [1] [C:\b [2]`) fails :ambiguous_link
  expect link(each("a [b] [c]]", "a [b] [c] d[e]")) fails :ambiguous_link
}

test "a line that can't be read says why" {
  expect entry("01/05/2027  2048 a") fails :no_date
  expect entry("01/05/2027  03:26 PM    <TAG>          a") fails :bad_size
  expect entry("01/05/2027  03:26 PM    <DIR>          ") fails :no_name
}
