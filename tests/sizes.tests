import dirlisting { FileSize, SizeRange }
import ./helpers { entry }

fn size(word: Str) -> FileSize? { entry("-rw-r--r-- 1 ann staff {word} Jan  5 12:00 a").size }

test "a size in bytes is exact" {
  expect size(each("1234567", "1,234,567", "1.234.567")) == :exact(1_234_567)
  expect size("512B") == :exact(512)
  expect size("9,223,372,036,854,775,807") == :exact(Int.max_value())
}

test "a size with a unit is rounded" {
  expect size(each("1.5K", "1,5K")) == :rounded(1536)
  expect size("1.5k") == :rounded(1500)
  expect size("20M") == :rounded(20 << 20)
  expect size("7.5E")?.bytes() == 15 << 59
}

fn range(word: Str) -> SizeRange? {
  entry("-rw-r--r-- 1 ann staff {word} Jan  5 12:00 a").size_range
}

test "a rounded size fits what's less than one step of its last digit away" {
  expect range(each("1.5K", "1,5K")) == SizeRange { least: 1434, most: 1638 }
  expect range("1.1K") == SizeRange { least: 1025, most: 1228 }
  expect range("15K") == SizeRange { least: 14_337, most: 16_383 }
  expect range("15.0K") == SizeRange { least: 15_258, most: 15_462 }
  expect range("1.5k") == SizeRange { least: 1401, most: 1599 }
  expect range(each("1536", "1.536", "512B")) is none
}

test "the smallest and the largest rounded sizes only fit real sizes" {
  expect range("0K") == SizeRange { least: 0, most: 1023 }
  expect range("1K") == SizeRange { least: 1, most: 2047 }
  expect range("7E") == SizeRange { least: (6 << 60) + 1, most: Int.max_value() }
  expect range(each("7.9E", "9223372036854775k"))?.most == Int.max_value()
}

test "a size that's malformed or too large is refused" {
  expect size(each("1,23", "1234,567", "1.5", "K", "1.K", "1X", "-1", "?")) fails :bad_size
  expect size(each("8E", "9,223,372,036,854,775,808")) fails :bad_size
}

test "any size reads back, grouped or not" (bytes: Size) {
  grouped = bytes.with_commas()
  expect size(each("{bytes}", "{bytes}B", grouped, grouped.replace(",", "."))) == :exact(bytes)
}

test "every group after the first has three digits" {
  word = each("1,", ",123", "1,234,", "1,234,56", "1,2345", "1,2345678", "1,,234", "1,23é", "1,+23")
  expect size(word) fails :bad_size
}

test "each unit is 1024 of the one before" {
  for index, letter in "KMGTPE".char_list() {
    expect size("1{letter}") == :rounded(1024.pow(index + 1))
  }

  expect size("1.1K") == :rounded(1126) and size("1.2K") == :rounded(1229)
}

test "a device's numbers are neither its size nor its group" {
  (letter, kind) = each(("b", dirlisting.Kind.block_device), ("c", dirlisting.Kind.char_device))
  numbers = each("8,   1", "8,100", "0x1000005")
  found = entry("{letter}rw-rw---- 1 root disk {numbers} Jan  5 12:00 sda1")
  expect found.kind == kind and found.size is none
  expect found.group == "disk" and found.name == "sda1"
}
