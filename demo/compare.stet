// Prints what differs between two listings that were made today. Pass the old one's file, the new
// one's, and perhaps how many minutes the new listing's clock is ahead.

import dirlisting { Tree }
import io
import time

fn main() {
  arguments = Env.args()
  [old_file, new_file, ..] = arguments else fail Usage {}
  shift = if arguments.get(2) is some(minutes) { minutes.to_int() else fail Usage {} } else { 0 }
  read_tree("{old_file}").compare(read_tree("{new_file}"), difference => {
    verdict: Text = match difference.verdict {
      :changed(reasons) => reasons.map(reason => reason.name).join(",")
      else => "{difference.verdict}"
    }

    Console.print("{verdict}\t{difference.path}")
  }, shift)
}

fn read_tree(file: Path) -> Tree {
  var (listing, bad_lines) = dirlisting.parse_lossy(io.read_text(file), time.date(Clock.now()))
  for bad in bad_lines { Log.line("{file}: {bad}") }
  listing.sections.retain(section => not section.is_directory_unknown)
  Tree(listing)
}

type Usage {}

Usage is Shown {
  fn text(self) -> LogLine { "usage: compare OLD NEW [SHIFT]" }
}
