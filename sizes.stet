// Reads the size column.

import ./entries { FileSize }
import ./words { digits }

const separators = ascii_set(",.")
const units = "KMGTPE"

// Reads 2048, 2,048, 512B or 1.5K. Returns none if it's anything else, or doesn't fit in an Int.
pub fn read_size(word: Str) -> FileSize? {
  if read_exact(word.trim_suffix("B")) is some(bytes) { return :exact(bytes) }
  :rounded(try read_rounded(word))
}

// Reads digits, which may be grouped in thousands.
pub fn read_exact(word: Str) -> Int? {
  (first, rest) = word.cut_in(separators)
  groups = rest else return word.parse_digits(10)
  var total = try digits(first, 1, 3)
  for group in groups.split_in(separators) {
    total = try (try total.checked_mul(1000)).checked_add(try digits(group, 3, 3))
  }

  total
}

// The units are powers of 1024, apart from the small k of GNU's --si.
fn read_rounded(word: Str) -> Int? {
  letter = try word.bytes.last()
  unit = if letter == 'k' { 1000 } else { try 1024.checked_pow(1 + try units.bytes.find(letter)) }
  (whole, tenths) = (try word.slice(0, word.size - 1)).cut_in(separators)
  fraction = try unit.mul_div(try digits(tenths else "0", 1, 1), 10, :half_even)
  (try unit.checked_mul(try whole.parse_digits(10))).checked_add(fraction)
}
