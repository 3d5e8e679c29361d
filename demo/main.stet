// Reads a recursive listing that was made today from standard input, and prints a line for each
// file in it. Pass --unquote if ls wrote it to a terminal.

import dirlisting { Entry, Modified, Tree }
import io
import time

fn main() {
  text = io.read_stdin().into_text() else fail NotUtf8 {}
  unquote = Env.args().any(arg => arg == "--unquote")
  listing = dirlisting.parse(text, time.date(Clock.now()), unquote: unquote)
  Tree(listing).walk((path, node) => {
    if node.entry is some(entry) { Console.print(describe(path, entry)) }
  })
}

type NotUtf8 {}

NotUtf8 is Shown {
  fn text(self) -> LogLine { "the listing isn't UTF-8" }
}

fn describe(path: Str, entry: Entry) -> Text {
  size = match entry.size {
    some(:exact(bytes)) => "{bytes}"
    some(:rounded(bytes)) => "~{bytes}"
    none => "-"
  }

  target = if entry.link_target is some(text) { "\t{text}" } else { "" }
  "{entry.kind.name}\t{size}\t{timestamp(entry.modified)}\t{path}{target}"
}

// Shows no more of the time than the listing did.
fn timestamp(modified: Modified) -> Text {
  clock = modified.time else return "{modified.date}"
  minutes = "{modified.date} {clock.hour.zero_pad(2)}:{clock.minute.zero_pad(2)}"
  match modified.precision {
    :day | :minute => minutes
    :second => "{minutes}:{clock.second.zero_pad(2)}"
    :subsecond => "{minutes}:{clock.second.zero_pad(2)}.{modified.nanosecond.zero_pad(9)}"
  }
}
