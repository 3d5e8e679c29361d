// Turns a date as it was printed into a real one.
//
// Readers recognize a date by its shape alone, and it's checked here. If they passed over
// February 30 instead, they could take a date in the file's name for the file's own.

import time { Date, Offset, TimeOfDay }
import ./entries { Modified, Precision }
import ./words { digits }
import ./years

pub data ListingDay { date: Date, slack_days: Size }

pub data PrintedDate { year: PrintedYear, month: Int, day: Int, time: PrintedTime? = none }
pub type PrintedYear = omitted | two_digits(years.TwoDigits) | full(Int)

pub data PrintedTime {
  hour: Int,
  minute: Int,
  second: Int? = none,
  nanosecond: Int? = none,
  utc_offset: Offset? = none,
}

// Reads H:MM or HH:MM, which may go on with :SS and then a fraction.
pub fn read_time(word: Str) -> PrintedTime? {
  (hour, after_hour) = word.cut(':')
  (minute, after_minute) = (try after_hour).cut(':')
  var printed = PrintedTime { hour: try digits(hour, 1, 2), minute: try digits(minute, 2, 2) }
  (second, after_second) = (after_minute else return printed).cut('.')
  printed.second = try digits(second, 2, 2)
  fraction = after_second else return printed
  if fraction.is_empty() { return none }
  printed.nanosecond = try digits(fraction.pad_end(9, '0'), 9, 9)
  printed
}

fn PrintedTime.precision(self) -> Precision {
  if @nanosecond is not none { :subsecond } else if @second is not none { :second } else { :minute }
}

// Returns none if there's no such date or time.
pub fn PrintedDate.resolve(self, listed: ListingDay) -> Modified? {
  var modified = match @year {
    :full(year) => Modified { date: try Date.of(year, @month, @day), precision: :day }
    :two_digits(year) => Modified {
      date: try Date.of(years.restore_century(year, listed.date), @month, @day),
      precision: :day,
      year_source: :century_restored,
    }
    :omitted => Modified {
      date: try years.restore_year(@month, @day, listed.date, listed.slack_days),
      precision: :day,
      year_source: :restored,
    }
  }

  if @time is some(printed) {
    whole_seconds = try TimeOfDay.of(printed.hour, printed.minute, printed.second else 0)
    modified.nanosecond = printed.nanosecond else 0
    modified.time = whole_seconds.plus(Duration.from_ms(modified.nanosecond / 1_000_000))
    modified.utc_offset = printed.utc_offset
    modified.precision = printed.precision()
  }

  modified
}
