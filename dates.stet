// Turns a date as it was printed into a real one.
//
// Readers recognize a date by its shape alone, and it's checked here. If they passed over
// February 30 instead, they could take a date in the file's name for the file's own.

import time { Date, TimeOfDay }
import ./entries { Modified }
import ./words { digits }
import ./years

pub data ListingDay { date: Date, slack_days: Size }

pub data PrintedDate { year: PrintedYear, month: Int, day: Int, time: PrintedTime? = none }
pub type PrintedYear = omitted | full(Int)
pub data PrintedTime { hour: Int, minute: Int }

// Reads H:MM or HH:MM.
pub fn read_time(word: Str) -> PrintedTime? {
  (hour, minute) = word.cut(':')
  PrintedTime { hour: try digits(hour, 1, 2), minute: try digits(try minute, 2, 2) }
}

// Returns none if there's no such date or time.
pub fn PrintedDate.resolve(self, listed: ListingDay) -> Modified? {
  var modified = match @year {
    :full(year) => Modified { date: try Date.of(year, @month, @day), precision: :day }
    :omitted => Modified {
      date: try years.restore_year(@month, @day, listed.date, listed.slack_days),
      precision: :day,
      year_source: :restored,
    }
  }

  if @time is some(printed) {
    modified.time = try TimeOfDay.of(printed.hour, printed.minute, 0)
    modified.precision = :minute
  }

  modified
}
