// Builds a tree from a recursive listing.
//
// Callers will join its paths to a local folder, and the listing may come from a hostile server. So
// whatever could lead them out of that folder is refused: a name with a slash, or with a zero byte,
// where C would end it, a heading or a path that goes through .., and a name that's both a link and
// a directory.

part of trees

// A case's text is the path at fault, as the listing spells it.
pub type TreeError =
  | unsafe_name(Text)
  | outside_root(Text)
  | duplicate(Text)
  | not_a_directory(Text)
  | unknown_directory

TreeError is Shown {
  fn text(self) -> LogLine {
    match self {
      :unsafe_name(path) => "{path} could lead out of its directory"
      :outside_root(path) => "{path} isn't under the listing's top directory"
      :duplicate(path) => "{path} is listed twice"
      :not_a_directory(path) => "{path} is a file or a link, but has entries under it"
      :unknown_directory => "some entries' directory is unknown, since their heading can't be read"
    }
  }
}

// Puts each entry under its section's directory, leaving out "." and "..". `through_links` allows a
// section under a link, as dir /s prints for a junction. Don't create the links of such a tree and
// then write files through them.
//
// `names_are_paths` says that the listing is recursive, and each name is a whole path, as rsync -r
// and tar -tv print. It changes nothing for a listing that has a heading.
//
// `root_path` is the root, as the listing's headings or paths would spell it. Without one, the root
// is the deepest directory that holds every heading. But if the top has no heading, the root is the
// parent of the shallowest heading whose last name the top lists as anything but a file. It's "."
// if there's no such heading, or if the listing's first heading isn't inside that parent.
pub fn Tree.new(
  listing: Listing,
  through_links: Bool = false,
  names_are_paths: Bool = false,
  root_path: Str? = none,
) -> Tree fails TreeError {
  spec has_paths =
    names_are_paths and listing.sections.size == 1 and listing.sections[0].path is none
  spec spelling = roots.find_style(listing)
  spec chosen_root = if root_path is some(path) {
    SplitPath(path, spelling)
  } else {
    roots.find_root(listing, spelling)
  }

  spec layout = Layout.of(chosen_root, spelling)

  claim if succeeds and not has_paths { result.holds_all(listing.sections, layout) }
  claim if succeeds and not has_paths { result.holds_only(listing.sections, layout) }
  claim if succeeds and not has_paths { result.marks_complete(listing.sections, layout) }
  claim if succeeds and has_paths {
    only = listing.sections[0]
    result.holds_paths(only.entries, only.has_bad_lines, layout.top)
      and (root_path is not none or (layout.top.is_empty() and result.root_path == "."))
  }

  claim if succeeds { result.root_path == chosen_root.to_path(spelling) }
  claim if succeeds { result.is_safe(layout.style, through_links) }
  claim if listing.sections.any(section => section.is_directory_unknown) {
    fails :unknown_directory
  }

  if listing.sections.any(section => section.is_directory_unknown) { fail :unknown_directory }
  style = roots.find_style(listing)
  rules = Rules { style, through_links }
  top = if root_path is some(path) {
    SplitPath(path, style)
  } else {
    roots.find_root(listing, style)
  }

  if names_are_paths and listing.sections is [only] and only.path is none {
    return Tree.of_paths(only, top, rules)
  }

  var tree = Tree { root_path: top.to_path(style), nodes: [Node {}] }
  for at, section in listing.sections {
    // The tree has the sections so far, and nothing else.
    invariant tree.holds_all(listing.sections[..at], layout)
      and tree.holds_only(listing.sections[..at], layout)
    invariant every done in listing.sections[..at] { tree.marks_bad_lines(done, layout) }

    tree.add_section(section, top, rules)
  }

  tree.mark_partly_shown()
  tree
}

data Rules { style: Style, through_links: Bool }

fn Rules.is_safe(self, name: Str) -> Bool {
  if name is "" | "." | ".." or name.has('/') or name.has('\0') { return false }
  @style == :unix or not (name.has('\\') or name.has(':'))
}

// Returns the names that come before the first unsafe one.
fn Rules.safe_start(self, names: [Str]) -> [Str] {
  from names
  claim result.size <= names.size and result == names[..result.size]
  claim every name in result { is_plain(name.bytes, @style) }

  names[..names.find_where(name => not @is_safe(name)) else names.size]
}

fn Rules.can_have_children(self, entry: Entry) -> Bool {
  entry.kind == :directory or (entry.kind == :link and @through_links)
}

fn Tree.add_section(edit self, section: Section, top: SplitPath, rules: Rules) {
  spec layout = Layout.of(top, rules.style)
  spec route = layout.directory(section)

  proved require @is_safe(rules.style, rules.through_links)
  claim if succeeds {
    @is_safe(rules.style, rules.through_links) and @keeps(old self)
  }

  claim if succeeds {
    @holds(section, layout) and @marks_bad_lines(section, layout)
  }

  claim if succeeds { @adds_only(old self, route, section.entries) }

  heading: Text = section.path else @root_path
  directory = if section.path is none { root } else { @add_directory(heading, top, rules) }
  if @nodes[directory].is_listed { fail TreeError.duplicate(heading) }
  @nodes[directory].is_listed = true
  @nodes[directory].is_complete = not section.has_bad_lines
  prefix = "{heading}/"
  for at, entry in section.entries {
    invariant directory < @nodes.size
      and @nodes[directory].route() == route
      and @nodes[directory].is_listed
      and @nodes[directory].is_complete != section.has_bad_lines
    invariant @has_entries(route, section.entries[..at])
    invariant @adds_only(old self, route, section.entries)

    if entry.name is not "." | ".." { @add_entry(directory, prefix, entry, rules) }
  }
}

// A section that has no line for one of its directories may have left out others, as the top of
// ls -lR * does. That's only known at the end, since a line may come after its directory's section.
fn Tree.mark_partly_shown(edit self) {
  claim @root_path == old @root_path and @nodes.size == old @nodes.size
  claim every id, node in old @nodes { @nodes[id].is_settled(node, old self) }
  claim every id, node in old @nodes {
    @has_lines_inside(@nodes[id]) == (old self).has_lines_inside(node)
  }

  for id in 0..@nodes.size {
    invariant @nodes.size == old @nodes.size and every at, node in old @nodes {
      if at < id { @nodes[at].is_settled(node, old self) } else { identical(@nodes[at], node) }
    }

    if @nodes[id].children.any((_, child) => @nodes[child].entry is none) {
      @nodes[id].is_complete = false
    }
  }
}

// Returns the directory that a heading names, adding any that are missing on the way to it.
fn Tree.add_directory(edit self, heading: Str, top: SplitPath, rules: Rules) -> NodeId {
  spec layout = Layout.of(top, rules.style)

  proved require @is_safe(rules.style, rules.through_links)
  claim if succeeds {
    @is_safe(rules.style, rules.through_links) and @extends(old self)
  }

  claim if succeeds {
    result < @nodes.size and @nodes[result].can_hold(rules.through_links)
  }

  claim if succeeds { layout.leads_to(heading.bytes, @nodes[result].route()) }

  path = SplitPath(heading, rules.style)
  names = path.below(top) else fail TreeError.outside_root(heading)
  safe = rules.safe_start(names)
  directory = @descend(safe, rules) catch _ { fail TreeError.not_a_directory(heading) }
  if @nodes[directory].entry is some(entry) and not rules.can_have_children(entry) {
    fail TreeError.not_a_directory(heading)
  }

  if safe.size < names.size { fail TreeError.unsafe_name(heading) }
  directory
}

// Returns the node that these names lead down to, adding any that are missing on the way. It fails
// if it would have to go through a file or a link.
fn Tree.descend(edit self, names: [Str], rules: Rules) -> NodeId {
  proved require every name in names { is_plain(name.bytes, rules.style) }
  proved require @is_safe(rules.style, rules.through_links)
  claim if succeeds {
    @is_safe(rules.style, rules.through_links) and @extends(old self)
  }

  claim if succeeds {
    result < @nodes.size and @nodes[result].route() == names.map(name => name.bytes)
  }

  var id = root
  for at, name in names {
    invariant id < @nodes.size and @nodes[id].route() == names[..at].map(each => each.bytes)

    if @nodes[id].entry is some(parent) and not rules.can_have_children(parent) {
      fail TreeError.not_a_directory(parent.name)
    }

    id = @child(id, name)
  }

  id
}

fn Tree.add_entry(edit self, directory: NodeId, prefix: Str, entry: Entry, rules: Rules) {
  proved require directory < @nodes.size and @nodes[directory].is_listed
  proved require @is_safe(rules.style, rules.through_links)
  claim if succeeds {
    @is_safe(rules.style, rules.through_links) and @keeps(old self)
  }

  claim if succeeds { @has_entry((old @nodes)[directory].route(), entry) }
  claim if succeeds {
    @adds_only(old self, (old @nodes)[directory].route(), [entry])
  }

  if not rules.is_safe(entry.name) { fail TreeError.unsafe_name("{prefix}{entry.name}") }
  id = @child(directory, entry.name)
  @nodes[id].set_entry(prefix, entry, rules)
}

// An error has `prefix` before the entry's name.
fn Node.set_entry(edit self, prefix: Str, entry: Entry, rules: Rules) {
  if @entry is not none { fail TreeError.duplicate("{prefix}{entry.name}") }

  // A directory's contents may have come before its entry.
  if (@is_listed or not @children.is_empty()) and not rules.can_have_children(entry) {
    fail TreeError.not_a_directory("{prefix}{entry.name}")
  }

  @entry = entry
}

// Returns the child with this name, adding it if it's new.
fn Tree.child(edit self, parent: NodeId, name: Str) -> NodeId {
  proved require parent < @nodes.size and is_plain(name.bytes, :unix)
  claim result < @nodes.size and @nodes[result].route() == @nodes[parent].route() + [name.bytes]
  claim @extends(old self)
  claim @nodes[parent].children.has(name)
  claim every id in 0..@nodes.size {
    if id >= old @nodes.size {
      id == result and @nodes[id].children.is_empty()
    } else {
      id == parent or identical(@nodes[id], (old @nodes)[id])
    }
  }

  next = @nodes.size
  id = copy @nodes[parent].children.get_or_insert(name, next)
  if id == next {
    @nodes.push(Node {
      place: proof_only(Place { names: @nodes[parent].route() + [name.bytes], parent }),
    })
  }

  id
}
