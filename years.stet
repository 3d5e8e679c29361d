// Restores the year that a listing left out of a date.

import time { Date }

const last_date = Date { year: 9999, month: 12, day: 31 }

// February 29 can be this many years from the next one, as from 1896 to 1904.
const longest_leap_gap = 8

// Says whether `date` falls on this month and day, no later than the listing day plus the slack.
pub spec fn is_candidate(
  date: Date,
  month: Int,
  day: Int,
  listed_on: Date,
  slack_days: Int,
) -> Bool {
  date.month == month
    and date.day == day
    and date.day_number() <= listed_on.day_number() + slack_days
}

// Says whether `date` is within the slack, and no later year would put its month and day there too.
pub spec fn is_latest(date: Date, listed_on: Date, slack_days: Int) -> Bool {
  is_candidate(date, date.month, date.day, listed_on, slack_days) and every other: Date {
    if is_candidate(other, date.month, date.day, listed_on, slack_days) { other.year <= date.year }
  }
}

// Returns the latest real date with this month and day that's no later than `listed_on` plus the
// slack, or none if there isn't one, as for February 30.
pub fn restore_year(month: Int, day: Int, listed_on: Date, slack_days: Size) -> Date? {
  claim if result is some(date) { is_candidate(date, month, day, listed_on, slack_days) }
  claim every other: Date {
    if is_candidate(other, month, day, listed_on, slack_days) {
      result is some(date) and other.year <= date.year
    }
  }

  // A file that was changed on the listing day is never taken for an older one.
  claim if month == listed_on.month and day == listed_on.day {
    result is some(date) and date.year >= listed_on.year
  }

  limit = listed_on.plus_days(slack_days) else last_date
  for year in reverse limit.year - longest_leap_gap..limit.year + 1 {
    if Date.of(year, month, day) is some(date) and date <= limit { return date }
  }

  none
}

pub type TwoDigits = Int where 0 <= it <= 99

// Returns the year that ends in these two digits, from 80 years before the listing to 19 after it.
// The slack plays no part, or a file that's dated next week would be taken for a century old.
pub fn restore_century(two_digits: TwoDigits, listed_on: Date) -> Int {
  claim result.floor_mod(100) == two_digits
  claim listed_on.year - 80 <= result <= listed_on.year + 19

  earliest = listed_on.year - 80
  earliest + (two_digits - earliest).floor_mod(100)
}
