// Says, for claims, what each line of a listing is and what has to become of it.

part of listings

// A line is one of these four things.
pub spec type Role = entry(Entry) | heading(Text) | passed_over | bad(BadLine)

// Returns the role of each line of a listing, in order.
pub spec fn roles(
  text: Str,
  parse_entry: fn(Str) -> Entry fails Problem,
  unquote: Bool,
) -> List<Role> {
  lines = split_lines(text)
  range_list(0, lines.size).map(at => role(lines, at, parse_entry, unquote))
}

spec fn role(
  lines: [Str],
  at: Int,
  parse_entry: fn(Str) -> Entry fails Problem,
  unquote: Bool,
) -> Role {
  require 0 <= at < lines.size

  line = lines[at]
  :entry(parse_entry(line)) catch problem {
    if is_passed_over(line) { return :passed_over }
    match read_heading(line, is_after_break(lines, at), unquote) {
      some(:path(path)) => :heading(path)
      some(:misquoted) => :bad(BadLine { number: at + 1, line, problem: :bad_quoting })
      none => :bad(BadLine { number: at + 1, line, problem })
    }
  }
}

// Says whether a line comes first or follows a blank line, leaving messages aside.
spec fn is_after_break(lines: [Str], at: Int) -> Bool {
  require 0 <= at <= lines.size

  at == 0
    or lines[at - 1].is_blank()
    or (is_message(lines[at - 1]) and is_after_break(lines, at - 1))
}

// Writes a listing out again, with each heading before its entries.
pub spec fn outline(sections: [Section]) -> List<Role> {
  sections.flat_map(section => section.outline())
}

spec fn Section.outline(self) -> List<Role> {
  heading: List<Role> = if @path is some(path) { [:heading(path)] } else { [] }
  heading + @entries.map(entry => Role.entry(entry))
}

pub spec fn headings_and_entries(roles: [Role]) -> List<Role> {
  roles.filter(role => role is :heading(_) | :entry(_))
}

pub spec fn bad_lines(roles: [Role]) -> List<BadLine> {
  roles.flat_map(role => if role is :bad(bad) { [bad] } else { [] })
}

pub spec fn entries_in(roles: [Role]) -> List<Entry> {
  roles.flat_map(role => if role is :entry(entry) { [entry] } else { [] })
}

// Says whether there's a section, and all but the first have a heading or an unknown directory.
pub spec fn Listing.has_headings(self) -> Bool {
  @sections.size > 0 and every at in 1..@sections.size { @sections[at].has_start() }
}

spec fn Section.has_start(self) -> Bool {
  @path is not none or (@is_directory_unknown and not @entries.is_empty())
}

// Says whether the listing has just these lines' headings and entries, in their order.
pub spec fn Listing.holds(self, roles: [Role]) -> Bool {
  @has_headings() and outline(@sections) == headings_and_entries(roles)
}

// Says whether each entry was read from one of the lines.
pub spec fn Section.comes_from(
  self,
  lines: [Str],
  parse_entry: fn(Str) -> Entry fails Problem,
) -> Bool {
  every entry in @entries {
    any line in lines { parse_entry(line) returns _ and parse_entry(line) == entry }
  }
}

proof fn entries_of_outline(sections: [Section]) {
  claim entries_in(outline(sections)) == sections.flat_map(section => section.entries)
}

pub proof fn entries_are_kept(roles: [Role]) {
  claim entries_in(headings_and_entries(roles)) == entries_in(roles)
}

proof fn one_more_role(roles: [Role], at: Int) {
  require 0 <= at < roles.size

  spec before = roles[..at]
  spec after = roles[..at + 1]

  claim bad_lines(after) == bad_lines(before) + if roles[at] is :bad(bad) { [bad] } else { [] }
  claim headings_and_entries(after)
    == headings_and_entries(before)
      + if roles[at] is :heading(_) | :entry(_) { [roles[at]] } else { [] }
  claim bad_lines(roles) == bad_lines(after) + bad_lines(roles[at + 1..])
}
