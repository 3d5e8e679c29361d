// What one line of a listing says about a file, and why a line may be refused.

import time { Date, Offset, TimeOfDay }
import ./words { words_of }

pub data Entry {
  name: Text,
  kind: Kind,
  size: FileSize?,  // none for a device, or for a directory or a link on Windows
  modified: Modified,
  link_target: Text? = none,  // none unless it's a link whose target was shown
  style: Style,
  permissions: Int? = none,  // Unix mode bits, such as 0o755
  link_count: Int? = none,   // none if it was left out, or shown as ?
  owner: Text? = none,
  group: Text? = none,
  size_range: SizeRange? = none,  // none unless the size is :rounded
}

// Says whether the name, with any link target, is the end of the line byte for byte.
pub spec fn Entry.keeps_end_of(self, line: Str) -> Bool {
  name = @name.bytes
  name.size > 0 and match (@link_target, @style) {
    (none, _) => line.bytes.ends_with(name)
    (some(target), :unix) => line.bytes.ends_with(name + " -> ".bytes + target.bytes)
    (some(target), :windows) => line.bytes.ends_with(name + " [".bytes + target.bytes + "]".bytes)
  }
}

// Says whether only a link has a target, and a Unix link with an arrow has one.
pub spec fn Entry.has_target_only_as_link(self) -> Bool {
  if @kind != :link { return @link_target is none }
  @style != :unix or @link_target is not none or not @name.contains(" -> ")
}

// Returns the words of the line that come before the name.
pub spec fn Entry.columns(self, line: Str) -> List<List<u8>> {
  target_size = match (@link_target, @style) {
    (none, _) => 0
    (some(target), :unix) => " -> ".size + target.size
    (some(target), :windows) => " [".size + target.size + "]".size
  }

  words_of(line.bytes[..max(0, line.size - @name.size - target_size)])
}

pub type Style = unix | windows

pub type Kind = file | directory | link | block_device | char_device | pipe | socket | other

// A size in bytes. It's rounded if it was printed with a unit, as in 1.5K.
pub type FileSize = exact(Int) | rounded(Int)

pub fn FileSize.bytes(self) -> Int {
  match self {
    :exact(bytes) | :rounded(bytes) => bytes
  }
}

// The numbers of bytes that a rounded size fits, which are those less than one step of its last
// printed digit away. For 1.5K, they're 1434 to 1638.
pub data SizeRange { least: Int, most: Int } where least <= most

// A time on the clock of the machine that made the listing.
pub data Modified {
  date: Date,
  time: TimeOfDay? = none,  // none if the precision is :day
  nanosecond: Int = 0,  // the whole fraction of the second, since `time` stops at milliseconds
  utc_offset: Offset? = none,  // in minutes east of UTC, if the listing showed it
  precision: Precision,
  year_source: YearSource = :printed,
}

// Says whether nothing finer than the precision has been filled in.
pub spec fn Modified.is_consistent(self) -> Bool {
  time = @time else return @precision == :day and @nanosecond == 0 and @utc_offset is none
  match @precision {
    :day => false
    :minute => time.second == 0 and time.ms == 0 and @nanosecond == 0
    :second => time.ms == 0 and @nanosecond == 0
    :subsecond => time.ms == @nanosecond / 1_000_000
  }
}

// The smallest unit that the listing showed.
pub type Precision = day | minute | second | subsecond

// The year is :restored if the listing had none, and :century_restored if it had two digits.
pub type YearSource = printed | century_restored | restored

pub type Problem =
  | unknown_format
  | no_date
  | impossible_date
  | bad_size
  | no_name
  | ambiguous_link
  | bad_quoting
  | padded_path

Problem is Shown {
  fn text(self) -> LogLine {
    match self {
      :unknown_format => "it isn't in a known listing style"
      :no_date => "it has no date in a known form"
      :impossible_date => "its date or time doesn't exist"
      :bad_size => "its size can't be read"
      :no_name => "it has no name"
      :ambiguous_link => "it isn't clear where the link's name ends and its target begins"
      :bad_quoting => "its quoting is broken, or doesn't stand for a name in UTF-8"
      :padded_path => "its path begins with a space, which may be tar's padding"
    }
  }
}
