// Says, for claims, how a listing prints each value. Nothing here calls the code that reads them.

import ./dates { PrintedDate, PrintedTime, PrintedYear }

pub spec fn shows_number(word: [u8], number: Int) -> Bool { word.parse_digits(10) == number }

// H:MM, H:MM:SS or H:MM:SS.F, on a clock of 24 hours.
pub spec fn shows_time(word: [u8], time: PrintedTime) -> Bool {
  opaque
  hour_in(word) == time.hour and shows_past_hour(word, time)
}

pub spec fn hour_in(word: [u8]) -> Int? { word.parts(':')[0].parse_digits(10) }

pub spec fn shows_past_hour(word: [u8], time: PrintedTime) -> Bool {
  match (word.parts(':'), time.second, time.nanosecond) {
    ([_, minute], none, none) => shows_number(minute, time.minute)
    ([_, minute, last], some(second), none) =>
      shows_number(minute, time.minute) and shows_number(last, second)
    ([_, minute, last], some(second), some(nanosecond)) => shows_number(minute, time.minute)
      and last.parts('.') is [whole, fraction]
      and shows_number(whole, second)
      and shows_fraction(fraction, nanosecond)
    else => false
  }
}

pub spec fn shows_fraction(word: [u8], nanosecond: Int) -> Bool {
  opaque
  word.size <= 9
    and word.parse_digits(10) is some(number)
    and nanosecond == number * 10.power(9 - word.size)
    and 0 <= nanosecond < 1_000_000_000
}
