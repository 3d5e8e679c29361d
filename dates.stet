// Turns a date as it was printed into a real one.
//
// Readers recognize a date by its shape alone, and it's checked here. If they passed over
// February 30 instead, they could take a date in the file's name for the file's own.

import time { Date, Offset, TimeOfDay }
import ./entries { Modified, Precision }
import ./printing
import ./words { digits }
import ./years

pub data ListingDay { date: Date, slack_days: Size }

// Says whether a year or a century that was restored is the one that the listing day calls for.
pub spec fn ListingDay.explains_year(self, modified: Modified) -> Bool {
  opaque
  match modified.year_source {
    :printed => true
    :century_restored => @date.year - 80 <= modified.date.year <= @date.year + 19
    :restored => years.is_latest(modified.date, @date, @slack_days)
  }
}

pub data PrintedDate { year: PrintedYear, month: Int, day: Int, time: PrintedTime? = none }
pub type PrintedYear = omitted | two_digits(years.TwoDigits) | full(Int)

pub data PrintedTime {
  hour: Int,
  minute: Int,
  second: Int? = none,
  nanosecond: Int? = none,
  utc_offset: Offset? = none,
}

// Reads H:MM or HH:MM, which may go on with :SS and then a fraction.
pub fn read_time(word: Str) -> PrintedTime? {
  claim if result is some(time) {
    printing.shows_time(word.bytes, time) and time.utc_offset is none
  }

  claim if result is some(time) { time.is_well_formed() and word.size > 0 }

  (hour, after_hour) = word.cut(':')
  (minute, after_minute) = (try after_hour).cut(':')
  var printed = PrintedTime { hour: try digits(hour, 1, 2), minute: try digits(minute, 2, 2) }
  (second, after_second) = (after_minute else return printed).cut('.')
  printed.second = try digits(second, 2, 2)
  fraction = after_second else return printed
  printed.nanosecond = try read_nanoseconds(fraction)
  printed
}

fn read_nanoseconds(fraction: Str) -> Int? {
  claim if result is some(nanosecond) { printing.shows_fraction(fraction.bytes, nanosecond) }

  if fraction.is_empty() { return none }
  padded = fraction.pad_end(9, '0')
  nanosecond = try digits(padded, 9, 9)
  proof zeros_scale(fraction.bytes, 9 - fraction.size)
  proof below_power(padded.bytes)
  nanosecond
}

fn PrintedTime.precision(self) -> Precision {
  if @nanosecond is not none { :subsecond } else if @second is not none { :second } else { :minute }
}

// A fraction only comes after the seconds, and is less than one.
pub spec fn PrintedTime.is_well_formed(self) -> Bool {
  nanosecond = @nanosecond else return true
  @second is not none and 0 <= nanosecond < 1_000_000_000
}

pub spec fn PrintedDate.is_well_formed(self) -> Bool {
  if @time is some(time) { time.is_well_formed() } else { true }
}

// Returns what a listing must have printed, by the date's own account of its precision and year.
pub spec fn as_printed(modified: Modified) -> PrintedDate {
  date = modified.date
  year: PrintedYear = match modified.year_source {
    :printed => :full(date.year)
    :century_restored => :two_digits(date.year % 100)
    :restored => :omitted
  }

  clock = modified.time else return PrintedDate { year, month: date.month, day: date.day }
  time = PrintedTime {
    hour: clock.hour,
    minute: clock.minute,
    second: if modified.precision is :second | :subsecond { clock.second } else { none },
    nanosecond: if modified.precision == :subsecond { modified.nanosecond } else { none },
    utc_offset: modified.utc_offset,
  }

  PrintedDate { year, month: date.month, day: date.day, time }
}

// Returns none if there's no such date or time.
pub fn PrintedDate.resolve(self, listed: ListingDay) -> Modified? {
  claim if result is some(modified) { listed.explains_year(modified) }
  claim if result is some(modified) and @is_well_formed() {
    as_printed(modified) == self and modified.is_consistent()
  }

  var modified = match @year {
    :full(year) => Modified { date: try Date.of(year, @month, @day), precision: :day }
    :two_digits(year) => Modified {
      date: try Date.of(years.restore_century(year, listed.date), @month, @day),
      precision: :day,
      year_source: :century_restored,
    }
    :omitted => Modified {
      date: try years.restore_year(@month, @day, listed.date, listed.slack_days),
      precision: :day,
      year_source: :restored,
    }
  }

  if @time is some(printed) {
    whole_seconds = try TimeOfDay.of(printed.hour, printed.minute, printed.second else 0)
    modified.nanosecond = printed.nanosecond else 0
    modified.time = whole_seconds.plus(Duration.from_ms(modified.nanosecond / 1_000_000))
    modified.utc_offset = printed.utc_offset
    modified.precision = printed.precision()
  }

  modified
}

proof fn zeros_scale(number: [u8], count: Int) {
  require count >= 0
  decreases count
  claim value_of_digits(number + repeated_byte('0', count), 10)
    == value_of_digits(number, 10) * 10.power(count)

  if count > 0 { zeros_scale(number, count - 1) }
}

proof fn below_power(number: [u8]) {
  require every byte in number { byte.is_digit() }
  claim value_of_digits(number, 10) < 10.power(number.size)
}
