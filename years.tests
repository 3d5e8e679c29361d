import ./tests/helpers { on }

test "a day that has passed is in this year, and one that hasn't is in the last" {
  expect restore_year(1, 7, on("2027-01-08"), 0) == on("2027-01-07")
  expect restore_year(1, 8, on("2027-01-08"), 0) == on("2027-01-08")
  expect restore_year(1, 9, on("2027-01-08"), 0) == on("2026-01-09")
}

test "the slack includes its last day, and can reach into the next year" {
  expect restore_year(1, 2, on("2026-12-31"), 2) == on("2027-01-02")
  expect restore_year(1, 3, on("2026-12-31"), 2) == on("2026-01-03")
}

test "February 29 goes back to a leap year" {
  expect restore_year(2, 29, on("2027-03-01"), 0) == on("2024-02-29")
  expect restore_year(2, 29, on("2028-02-28"), 0) == on("2024-02-29")
  expect restore_year(2, 29, on("2028-02-28"), 1) == on("2028-02-29")
  expect restore_year(2, 29, on("2104-02-28"), 0) == on("2096-02-29")
}

test "a day that's in no year has no date" {
  (month, day) = each((2, 30), (4, 31), (13, 1), (0, 1), (1, 0))
  expect restore_year(month, day, on("2027-01-08"), 1) is none
}

test "the year stays within the calendar" {
  expect restore_year(6, 1, on("0000-01-01"), 0) is none
  expect restore_year(1, 1, on("9999-12-31"), 1) == on("9999-01-01")
  expect restore_year(6, 1, on("2027-01-08"), 1 << 56) == on("9999-06-01")
}
