// Takes apart the paths in a listing's headings, and finds the directory that they're all under.

import ./entries { Style }
import ./listings { Listing }

// `anchor` is where an absolute path starts, such as / or C:\, and is empty for a relative one.
pub data SplitPath { anchor: Str = "", names: List<Str> = [] }

const slashes = ascii_set("/\\")

// A backslash is an ordinary character in a Unix name.
fn separators(style: Style) -> AsciiSet {
  if style == :windows { slashes } else { ascii_set("/") }
}

spec fn is_separator(byte: u8, style: Style) -> Bool {
  byte == '/' or (style == :windows and byte == '\\')
}

// Returns any drive that a path begins with, and the separators after it.
pub spec fn anchor_of(path: [u8], style: Style) -> [u8] {
  opaque
  start = if style == :windows and path.get(1) == ':' { path.find_or_end(':') + 1 } else { 0 }
  path[
    ..start
      + (path[start..].find_where(byte => not is_separator(byte, style)) else path.size - start)
  ]
}

// Returns the directories that a path goes through after its anchor.
pub spec fn names_of(path: [u8], style: Style) -> List<List<u8>> {
  opaque
  names_between_separators(path[min(anchor_of(path, style).size, path.size)..], style)
}

spec fn names_between_separators(path: [u8], style: Style) -> List<List<u8>> {
  parts = path.split_where(byte => is_separator(byte, style))
  parts.filter(name => name.size > 0 and name != ".".bytes)
}

pub fn SplitPath.new(path: Str, style: Style) -> SplitPath {
  claim result.anchor.bytes == anchor_of(path.bytes, style)
  claim result.names.map(name => name.bytes) == names_of(path.bytes, style)

  has_drive = style == :windows and path.get(1) == ':'
  after_drive = if has_drive { path.cut(':').1 else path } else { path }
  rest = after_drive.trim_start_chars(separators(style))
  SplitPath { anchor: path.first_bytes(path.size - rest.size), names: split_names(rest, style) }
}

fn split_names(path: Str, style: Style) -> List<Str> {
  claim result.map(name => name.bytes) == names_between_separators(path.bytes, style)

  var names = List<Str>(), rest = path
  loop {
    invariant names.map(name => name.bytes) + names_between_separators(rest.bytes, style)
      == names_between_separators(path.bytes, style)

    (name, after) = rest.cut_in(separators(style))
    prove rest.bytes.find_where(byte => is_separator(byte, style))
      == rest.find_in(separators(style))
    if name is not "" | "." { names.push(name) }
    rest = after else return names
  }
}

pub fn SplitPath.to_path(self, style: Style) -> Text {
  path = "{@anchor}{@names.join(if style == :windows { `\` } else { "/" })}"
  if path.is_empty() { "." } else { path }
}

// Returns the names that lead from `root` down to here, or none if this isn't under it.
pub fn SplitPath.below(self, root: SplitPath) -> [Str]? {
  from self

  if @anchor != root.anchor or @names.first_items(root.names.size) != root.names { return none }
  @names[root.names.size..]
}

// Returns the style of the listing's paths. Unless its headings agree that they're Windows paths,
// its entries decide that, if any of them could be read.
pub fn find_style(listing: Listing) -> Style {
  headings: List<Str> = listing.sections.filter_map(section => section.path)
  has_windows_path = headings.any(starts_as_windows_path)
  if has_windows_path and headings.all(path => path == "." or starts_as_windows_path(path)) {
    return :windows
  }

  is_windows = if listing.sections.all(section => section.entries.is_empty()) {
    has_windows_path
  } else {
    listing.sections.any(section => section.entries.any(entry => entry.style == :windows))
  }

  if is_windows { :windows } else { :unix }
}

fn starts_as_windows_path(path: Str) -> Bool {
  has_drive = path.get(0) is some(letter) and letter.is_letter() and path.slice(1, 3) == `:\`
  has_drive or path.starts_with(`\\`) or path.starts_with(`.\`)
}

pub fn find_root(listing: Listing, style: Style) -> SplitPath {
  headings = listing.sections.filter_map(section => SplitPath(try section.path, style))
  var root = headings.first() else return SplitPath {}

  // BSD's ls and most FTP servers give the top directory no heading. It's the parent of the
  // shallowest heading that it lists. That needn't be the first, whose line may be unreadable.
  // There's no such heading if ls was given both files and directories to list.
  if listing.sections.first() is some(top) and top.path is none {
    var subdirectories = Set<Text>()
    for entry in top.entries {
      if entry.kind != :file { subdirectories.add(entry.name) }
    }

    listed =
      headings.filter(heading => heading.names.last() is some(name) and subdirectories.has(name))
    var parent = listed.min_by(heading => heading.names.size) else return SplitPath {}
    _ = parent.names.pop()
    holds_first = root.below(parent) is some(names) and not names.is_empty()
    return if holds_first { parent } else { SplitPath {} }
  }

  for heading in headings {
    var shared = 0
    while shared < root.names.size and heading.names.get(shared) == root.names[shared] {
      shared += 1
    }

    root.names.truncate(shared)
  }

  root
}
