// Says, for claims, what each line of a listing is and what has to become of it.

part of listings

// What a listing has in it, in order.
spec type Item = entry(Entry) | heading(Text) | unknown_directory

// Says whether the listing has just this text's entries, each under its heading and true to a line,
// and whether each bad line has left its mark.
pub spec fn is_listing_of(listing: Listing, text: Str, options: Options) -> Bool {
  all = roles(text, options)
  listing.holds(all)
    and listing.counts_bad_lines(all)
    and listing.entries() == entries_in(all)
    and are_true_to(listing.entries(), split_lines(text), options)
}

// Returns the role of each line of a listing, in order.
pub spec fn roles(text: Str, options: Options) -> List<Role> {
  lines = split_lines(text)
  range_list(0, lines.size).map(at => role_at(lines, at, options))
}

spec fn role_at(lines: [Str], at: Int, options: Options) -> Role {
  require 0 <= at < lines.size

  line = lines[at]
  :entry(read_entry(line, options)) catch problem {
    bare = without_cr(line)
    if is_passed_over(bare) { return :passed_over }
    match read_heading(bare, is_after_break(lines, at), options.unquote) {
      some(:path(path)) => :heading(path)
      some(:misquoted) => :lost_heading(BadLine { number: at + 1, line, problem: :bad_quoting })
      none
        if problem == :unknown_format
          and comes_after_entry_or_heading(lines, at, options)
          and (is_after_break(lines, at) or bare.ends_with(":")) =>
            :lost_heading(BadLine { number: at + 1, line, problem })
      none => :bad(BadLine { number: at + 1, line, problem })
    }
  }
}

spec fn comes_after_entry_or_heading(lines: [Str], at: Int, options: Options) -> Bool {
  require 0 <= at <= lines.size

  if at == 0 { return false }
  line = lines[at - 1]
  read_entry(line, options) returns _
    or (not is_passed_over(without_cr(line))
      and read_heading(without_cr(line), is_after_break(lines, at - 1), options.unquote)
        is not none)
    or comes_after_entry_or_heading(lines, at - 1, options)
}

// Says whether a line comes first or follows a blank line, leaving messages aside.
spec fn is_after_break(lines: [Str], at: Int) -> Bool {
  require 0 <= at <= lines.size

  if at == 0 { return true }
  bare = without_cr(lines[at - 1])
  bare.is_blank() or (is_message(bare) and is_after_break(lines, at - 1))
}

spec fn without_cr(line: Str) -> Str { line.trim_suffix("\r") }

spec fn context_at(lines: [Str], at: Int, options: Options) -> Context {
  require 0 <= at <= lines.size

  Context {
    follows_blank: is_after_break(lines, at),
    has_begun: comes_after_entry_or_heading(lines, at, options),
  }
}

// Writes a listing out again, with each heading before its entries.
spec fn outline(sections: [Section]) -> List<Item> {
  sections.flat_map(section => section.outline())
}

spec fn Section.outline(self) -> List<Item> {
  start: List<Item> = match @path {
    some(path) => [:heading(path)]
    none if @has_start() => [:unknown_directory]
    none => []
  }

  start + @entries.map(entry => Item.entry(entry))
}

// Returns the headings and the entries, with a mark before the first entry after a lost heading.
spec fn items_of(roles: [Role]) -> List<Item> {
  last = roles.last() else return []
  before = roles[..roles.size - 1]
  items_of(before) + added_by(last, ends_in_lost_heading(before))
}

spec fn added_by(role: Role, follows_lost_heading: Bool) -> List<Item> {
  match role {
    :entry(entry) if follows_lost_heading => [:unknown_directory, :entry(entry)]
    :entry(entry) => [:entry(entry)]
    :heading(path) => [:heading(path)]
    :passed_over | :bad(_) | :lost_heading(_) => []
  }
}

// Says whether there's a lost heading with no entry or heading after it.
spec fn ends_in_lost_heading(roles: [Role]) -> Bool {
  last = roles.last() else return false
  match last {
    :lost_heading(_) => true
    :entry(_) | :heading(_) => false
    :passed_over | :bad(_) => ends_in_lost_heading(roles[..roles.size - 1])
  }
}

pub spec fn bad_lines(roles: [Role]) -> List<BadLine> {
  roles.flat_map(role => if role is :bad(bad) | :lost_heading(bad) { [bad] } else { [] })
}

spec fn entries_in(roles: [Role]) -> List<Entry> {
  roles.flat_map(role => if role is :entry(entry) { [entry] } else { [] })
}

spec fn entries_among(items: [Item]) -> List<Entry> {
  items.flat_map(item => if item is :entry(entry) { [entry] } else { [] })
}

// Says whether there's a section, and all but the first have a heading or an unknown directory.
spec fn Listing.is_well_formed(self) -> Bool {
  @sections.size > 0 and every at in 1..@sections.size { @sections[at].has_start() }
}

spec fn Section.has_start(self) -> Bool {
  @path is not none or (@is_directory_unknown and not @entries.is_empty())
}

// Says whether the listing has just these lines' headings and entries, in their order, and a
// section of unknown directory just where entries follow a lost heading.
spec fn Listing.holds(self, roles: [Role]) -> Bool {
  @is_well_formed()
    and (every section in @sections { not section.is_directory_unknown or section.has_start() })
    and outline(@sections) == items_of(roles)
}

// Says whether a line is reported before any heading, and then the same for the lines after each.
spec fn reported_after(roles: [Role]) -> List<Bool> {
  claim result.size > 0

  last = roles.last() else return [false]
  before = reported_after(roles[..roles.size - 1])
  match last {
    :heading(_) => before + [false]
    :bad(_) | :lost_heading(_) => before[..before.size - 1] + [true]
    :entry(_) | :passed_over => before
  }
}

// Returns the marks of the sections whose directory is known.
spec fn marks(sections: [Section]) -> List<Bool> { sections.flat_map(section => section.mark()) }

spec fn Section.mark(self) -> List<Bool> {
  if @is_directory_unknown { [] } else { [@has_bad_lines] }
}

// Says whether each reported line counts against the last heading before it, or else against the
// first section whose directory is known, and whether no other such section is marked.
spec fn Listing.counts_bad_lines(self, roles: [Role]) -> Bool {
  opaque
  marks(@sections)
    == marks_due(roles, has_top: @sections.first() is some(top) and not top.has_start())
}

// With no top section, a line that's reported before any heading counts against the first heading.
spec fn marks_due(roles: [Role], has_top: Bool) -> List<Bool> {
  reported = reported_after(roles)
  match reported {
    _ if has_top => reported
    [early, first, ..] => [early or first] + reported[2..]
    else => []
  }
}

// Says whether the draft has just these lines' entries, headings, marks and bad lines.
spec fn Draft.stands_for(self, roles: [Role]) -> Bool {
  @is_well_formed()
    and outline(@closed) + @known.outline() + outline(@unknown) == items_of(roles)
    and @follows_lost_heading == ends_in_lost_heading(roles)
    and @skipped == bad_lines(roles)
    and (@known.path is none) == (reported_after(roles).size == 1)
    and marks(@closed) + [@known.has_bad_lines]
      == marks_due(roles, has_top: not (@closed.first() else @known).has_start())
}

spec fn Draft.is_well_formed(self) -> Bool {
  not @known.is_directory_unknown
    and (@known.path is not none or @closed.is_empty())
    and (every at, section in @closed {
      section.has_start() or (at == 0 and not section.is_directory_unknown)
    })
    and every section in @unknown { section.is_directory_unknown and section.has_start() }
}

// Says whether each of these entries is true to one of the lines.
spec fn are_true_to(entries: [Entry], lines: [Str], options: Options) -> Bool {
  every entry in entries {
    any line in lines { styles.is_true_to(entry, line, options) }
  }
}

proof fn entries_of_outline(sections: [Section]) {
  claim entries_among(outline(sections)) == sections.flat_map(section => section.entries)
}

proof fn entries_are_kept(roles: [Role]) {
  claim entries_among(items_of(roles)) == entries_in(roles)

  if not roles.is_empty() { entries_are_kept(roles[..roles.size - 1]) }
}

proof fn one_more_role(roles: [Role], at: Int) {
  require 0 <= at < roles.size

  spec before = roles[..at]
  spec after = roles[..at + 1]

  claim bad_lines(after)
    == bad_lines(before) + if roles[at] is :bad(bad) | :lost_heading(bad) { [bad] } else { [] }
  claim entries_in(after)
    == entries_in(before) + if roles[at] is :entry(entry) { [entry] } else { [] }
  claim bad_lines(roles) == bad_lines(after) + bad_lines(roles[at + 1..])
}
