// Gathers a listing's lines into sections, once it's known what each line is.

part of listings

// A listing so far. Its sections are those in `closed`, then `known`, and then those in `unknown`.
type Draft {
  closed: List<Section> = [],

  // The last heading's section, or the top's before any heading. Bad lines count against it.
  known: Section = Section { path: none },

  // The sections of unknown directory that have come since.
  unknown: List<Section> = [],

  follows_lost_heading: Bool = false,
  skipped: List<BadLine> = [],
}

inline fn Draft.add(edit self, take role: Role) {
  claim every roles: List<Role> {
    if (old self).stands_for(roles) { @stands_for(roles + [old role]) }
  }

  match take role {
    :entry(entry) => @add_entry(entry)
    :heading(path) => @add_heading(path)
    :passed_over => {}
    :bad(bad) => @add_bad_line(bad)
    :lost_heading(bad) => {
      @add_bad_line(bad)
      @follows_lost_heading = true
    }
  }
}

inline fn Draft.add_entry(edit self, take entry: Entry) {
  claim every roles: List<Role> {
    if (old self).stands_for(roles) { @stands_for(roles + [:entry(old entry)]) }
  }

  if @follows_lost_heading {
    @unknown.push(Section { path: none, entries: [entry], is_directory_unknown: true })
  } else if @unknown.is_empty() {
    @known.entries.push(entry)
  } else {
    last = @unknown.size - 1
    spec earlier = @unknown[..last]
    prove outline(@unknown) == outline(earlier) + @unknown[last].outline()
    @unknown[last].entries.push(entry)
    prove @unknown == earlier + [@unknown[last]]
  }

  @follows_lost_heading = false
}

fn Draft.add_heading(edit self, take path: Text) {
  claim every roles: List<Role> {
    if (old self).stands_for(roles) { @stands_for(roles + [:heading(old path)]) }
  }

  prove if @is_well_formed() { marks(@unknown).is_empty() }
  ended = replace(edit @known, Section { path })

  // An empty top gives way to the first heading, which takes its mark.
  if ended.is_empty_top() {
    @known.has_bad_lines = ended.has_bad_lines
  } else {
    @closed.push(ended)
  }

  if not @unknown.is_empty() { @closed.append(replace(edit @unknown, [])) }
  @follows_lost_heading = false
}

// A mark on a section of unknown directory would be lost when the caller drops that section.
fn Draft.add_bad_line(edit self, take bad: BadLine) {
  @skipped.push(bad)
  @known.has_bad_lines = true
}

fn Draft.finish(take self) -> (Listing, List<BadLine>) {
  claim result.1 == old @skipped
  claim every roles: List<Role> {
    if (old self).stands_for(roles) { result.0.holds(roles) and result.0.counts_bad_lines(roles) }
  }

  Draft { closed, known, unknown, skipped, .. } = take self
  var sections = closed
  if unknown.is_empty() or not known.is_empty_top() { sections.push(known) }
  sections.append(unknown)
  (Listing { sections }, skipped)
}

fn Section.is_empty_top(self) -> Bool { @path is none and @entries.is_empty() }
