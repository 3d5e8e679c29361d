// Reads the size column.

import ./entries { FileSize, SizeRange }
import ./printing
import ./words { digits }

const separators = ascii_set(",.")
const units = "KMGTPE"

// Reads 2048, 2,048, 512B or 1.5K. Returns none if it's anything else, or doesn't fit in an Int.
pub fn read_size(word: Str) -> FileSize? {
  claim if result is some(size) { printing.shows_size(word.bytes, size) }
  claim if result is not none { word.size > 0 and word.bytes[0].is_digit() }

  if read_exact(word.trim_suffix("B")) is some(bytes) { return :exact(bytes) }
  :rounded(try read_rounded(word))
}

// Reads digits, which may be grouped in thousands.
pub fn read_exact(word: Str) -> Int? {
  claim if result is some(bytes) { printing.exact_size(word.bytes) == bytes }

  (first, rest) = word.cut_in(separators)
  if rest is none { return word.parse_digits(10) }
  var total = try digits(first, 1, 3), at = first.size
  while at < word.size {
    invariant 0 <= at <= word.size and printing.exact_size(word.bytes[..at]) == total

    if not separators.has(word.bytes[at]) { return none }
    group = try (try word.bytes.slice(at + 1, at + 4)).parse_digits(10)
    total = try (try total.checked_mul(1000)).checked_add(group)
    at += 4
  }

  total
}

fn read_rounded(word: Str) -> Int? {
  claim if result is some(bytes) { printing.shows_rounded_size(word.bytes, bytes) }

  size = try split_rounded(word)
  fraction = try size.unit.mul_div(size.tenths else 0, 10, :half_even)
  (try size.unit.checked_mul(size.whole)).checked_add(fraction)
}

// Returns the numbers of bytes that a rounded size fits.
pub fn read_range(word: Str) -> SizeRange? {
  claim if read_size(word) is some(:rounded(_)) {
    result is some(range) and printing.shows_range(word.bytes, range)
  }

  size = try split_rounded(word)

  // These are in tenths of a byte, since a step of 0.1K isn't a whole number of bytes.
  middle = (i128(size.whole) * 10 + (size.tenths else 0)) * size.unit
  step = i128(size.unit) * if size.tenths is none { 10 } else { 1 }

  // No size is negative, or too large for an Int.
  least = if middle < step { 0 } else { (middle - step) / 10 + 1 }
  most = min((middle + step - 1) / 10, i128(Int.max_value()))
  SizeRange { least: try Int.of(least), most: Int(most) }
}

data Rounded { whole: Int, tenths: Digit?, unit: Int } where whole >= 0 and 1 <= unit <= 1 << 60
type Digit = Int where 0 <= it <= 9

fn split_rounded(word: Str) -> Rounded? {
  unit = try read_unit(try word.bytes.last())
  (whole, fraction) = (try word.slice(0, word.size - 1)).cut_in(separators)
  tenths: Digit? = if fraction is some(digit) { try digits(digit, 1, 1) } else { none }
  Rounded { whole: try whole.parse_digits(10), tenths, unit }
}

// The units are powers of 1024, apart from the small k of GNU's --si.
fn read_unit(letter: u8) -> Int? {
  claim result == printing.unit_of(letter)

  if letter == 'k' { 1000 } else { 1024.checked_pow(1 + try units.bytes.find(letter)) }
}
