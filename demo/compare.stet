// Prints what differs between two listings that were made today. Pass the old one's file, the new
// one's, and perhaps how many minutes the new listing's clock is ahead. Pass --paths if a listing
// is from rsync or tar, and --unquote if both have their names quoted for the shell. Pass
// --root=PATH to give both trees that root.

import dirlisting { Tree }
import io
import time

data Options { names_are_paths: Bool, unquote: Bool, root_path: Text? }

fn main() {
  options = Options {
    names_are_paths: Env.args().any(arg => arg == "--paths"),
    unquote: Env.args().any(arg => arg == "--unquote"),
    root_path: Env.args().filter_map(arg => "{try "{arg}".strip_prefix("--root=")}").last(),
  }

  arguments = Env.args().filter(arg => not "{arg}".starts_with("--"))
  [old_file, new_file, ..] = arguments else fail Usage {}
  shift = if arguments.get(2) is some(minutes) { minutes.to_int() else fail Usage {} } else { 0 }
  old_tree = read_tree("{old_file}", options)
  old_tree.compare(read_tree("{new_file}", options), difference => {
    verdict: Text = match difference.verdict {
      :changed(reasons) => reasons.map(reason => reason.name).join(",")
      else => difference.verdict.name
    }

    Console.print("{verdict}\t{difference.path}")
  }, shift)
}

fn read_tree(file: Path, options: Options) -> Tree {
  today = time.date(Clock.now())
  var (listing, bad_lines) =
    dirlisting.parse_lossy(io.read_text(file), today, unquote: options.unquote)
  for bad in bad_lines { Log.line("{file}: {bad}") }
  listing.sections.retain(section => not section.is_directory_unknown)
  Tree(listing, names_are_paths: options.names_are_paths, root_path: options.root_path)
}

type Usage {}

Usage is Shown {
  fn text(self) -> LogLine {
    "usage: compare OLD NEW [SHIFT] [--paths] [--unquote] [--root=PATH]"
  }
}
