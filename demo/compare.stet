// Prints what differs between two listings that were made today. Pass the old one's file, the new
// one's, and perhaps how many minutes the new listing's clock is ahead. Pass --paths if a listing
// is from rsync or tar.

import dirlisting { Tree }
import io
import time

fn main() {
  names_are_paths = Env.args().any(arg => arg == "--paths")
  arguments = Env.args().filter(arg => arg != "--paths")
  [old_file, new_file, ..] = arguments else fail Usage {}
  shift = if arguments.get(2) is some(minutes) { minutes.to_int() else fail Usage {} } else { 0 }
  old_tree = read_tree("{old_file}", names_are_paths)
  old_tree.compare(read_tree("{new_file}", names_are_paths), difference => {
    verdict: Text = match difference.verdict {
      :changed(reasons) => reasons.map(reason => reason.name).join(",")
      else => "{difference.verdict}"
    }

    Console.print("{verdict}\t{difference.path}")
  }, shift)
}

fn read_tree(file: Path, names_are_paths: Bool) -> Tree {
  var (listing, bad_lines) = dirlisting.parse_lossy(io.read_text(file), time.date(Clock.now()))
  for bad in bad_lines { Log.line("{file}: {bad}") }
  listing.sections.retain(section => not section.is_directory_unknown)
  Tree(listing, names_are_paths: names_are_paths)
}

type Usage {}

Usage is Shown {
  fn text(self) -> LogLine { "usage: compare OLD NEW [SHIFT] [--paths]" }
}
