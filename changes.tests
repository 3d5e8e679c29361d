import ./tests/helpers { directory_line, entry, file_line, link_line }

fn between(old_line: Str, new_line: Str, shift_minutes: Int = 0) -> List<Reason> {
  reasons(entry(old_line), entry(new_line), shift_minutes)
}

fn dated(date: Str) -> Text { "-rw-r--r-- 1 ann staff 5 {date} f" }
fn sized(size: Str) -> Text { "-rw-r--r-- 1 ann staff {size} Jan  5 12:00 f" }

test "a time fits the same time in any other style" {
  was = dated("Jul 10 12:00")
  expect between(was, dated(each("Jul 10  2026", "2026-07-10 12:00:59.999999999 +0200"))) == []
  expect between(was, "07-10-26  12:00PM                    5 f") == []
  expect between(was, dated("Jul 10 12:01")) == [:newer]
  expect between(was, dated("Jul  9  2026")) == [:older]
}

test "a time stands for the whole of what was printed, and no more" {
  (date, last, next) = each(
    ("Dec 31  2019", "2019-12-31 23:59:59.999999999", "2020-01-01 00:00:00.0"),
    ("2019-12-31 12:00", "2019-12-31 12:00:59.999999999", "2019-12-31 12:01:00.0"),
    ("2019/12/31 12:00:07", "2019-12-31 12:00:07.999999999", "2019-12-31 12:00:08.0"),
    ("2019-12-31 12:00:07.5", "2019-12-31 12:00:07.500000000", "2019-12-31 12:00:07.500000001"),
  )

  expect between(dated(date), dated(last)) == [] and between(dated(last), dated(date)) == []
  expect between(dated(date), dated(next)) == [:newer]
  expect between(dated(next), dated(date)) == [:older]
}

test "times that both show an offset are instants, whatever the shift" {
  was = dated("2026-07-10 23:30:00 +0000")
  expect between(was, dated("2026-07-11 01:30:00 +0200"), each(0, 120)) == []
  expect between(was, dated("2026-07-10 23:30:00 -0030"), each(0, 120)) == [:newer]
}

test "other times are moved by the shift" {
  expect between(dated("Jul 10 23:30"), dated("Jul 11  2026"), 0) == [:newer]
  expect between(dated("Jul 10 23:30"), dated("Jul 11  2026"), 120) == []
  expect between(dated("Jul 10 12:00"), dated("Jul 10 12:00"), 120) == [:older]
  expect between(dated("Jul 10 12:00"), dated("Jul 10 12:00"), -120) == [:newer]
  expect between(dated("2026-07-10 12:00:00 +0500"), dated("Jul 10 14:00"), 120) == []
}

test "no year or shift is too large" {
  first = dated("0000-01-01 00:00:00.0")
  last = dated("9999-12-31 23:59:59.999999999")
  expect between(first, last) == [:newer] and between(last, first) == [:older]
  expect between(first, last, Int.max_value()) == [:older]
  expect between(last, first, Int.min_value()) == [:newer]
}

test "sizes differ if no number of bytes fits both" {
  expect between(sized("1.5K"), sized(each("1434", "1638", "1.6K"))) == []
  expect between(sized("1.5K"), sized(each("1433", "1639", "1.7K"))) == [:size]
  expect between(sized("15K"), sized(each("14337", "16383"))) == []
  expect between(sized("15K"), sized(each("14336", "16384"))) == [:size]
  expect between(sized("5"), sized("6")) == [:size]
}

test "a rounded size that a caller made with no range fits only its own bytes" {
  made = Entry { ..entry(sized("1")), size: :rounded(1536) }
  expect reasons(made, entry(sized(each("1536", "1.5K"))), 0) == []
  expect reasons(made, entry(sized("1537")), 0) == [:size]
}

test "a file gets every reason that applies, unless its kind changed" {
  expect between(file_line("f"), "-rwxr-xr-x 1 ann staff 6 Jan  7 09:00 f")
    == [:size, :newer, :permissions]
  expect between(file_line("f"), "drwxr-xr-x 1 ann staff 6 Jan  7 09:00 f") == [:kind]
}

test "only a plain file's size and time count, and nobody's owner or link count" {
  letter = each("d", "l", "p", "s", "c")
  was = "{letter}rw-r--r-- 1 ann staff 5 Jan  5 12:00 f"
  expect between(was, "{letter}rw-r--r-- 9 bob wheel 6 Jan  7 09:00 f") == []
  expect between(was, "{letter}rw-r--r-T 1 ann staff 5 Jan  5 12:00 f") == [:permissions]
  expect between(file_line("f"), "-rw-r--r-- 9 bob wheel 5 Jan  5 12:00 f") == []
}

test "targets only differ if both are shown" {
  expect between(link_line("l -> x"), link_line("l -> y")) == [:target]
  expect between(link_line("l -> x"), link_line(each("l", "l -> x"))) == []
}

test "what only a heading mentions fits any directory or link" {
  (line, expected): (Text, List<Reason>) =
    each((directory_line("a"), []), (link_line("a -> x"), []), (file_line("a"), [:kind]))
  expect reasons(none, entry(line), 0) == expected and reasons(entry(line), none, 0) == expected
  expect reasons(none, none, 0) == []
}
