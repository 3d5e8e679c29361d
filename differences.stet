// Says what differs between two trees.

part of trees

// An entry is none if its tree doesn't have the path, or only a heading there mentions it.
pub data Difference { path: Text, verdict: Verdict, old_entry: Entry?, new_entry: Entry? }

// A path in one tree only is :unconfirmed if the other listing doesn't show that it isn't there.
pub type Verdict = added | removed | unconfirmed | changed(List<Reason>)

// The deepest node that a tree has on the way to a path, which is the path's own if `is_found`.
data Nearest { id: NodeId, is_found: Bool }

// A path that at least one of the trees has.
data Pair { name: Str, in_old: Nearest, in_new: Nearest, parent_path_size: Size }

// Visits each difference between this tree and a newer one. Each directory comes just before what's
// inside it, and names within it are in byte order. `shift_minutes` is how far the new listing's
// clock is ahead of the old one's, for times that don't both show an offset.
//
// It returns no list, since the paths under one hostile heading could add up to terabytes.
pub fn Tree.compare<E>(self, new_tree: Tree, visit: fn(Difference) fails E, shift_minutes: Int = 0)
    fails E {
  top = Nearest { id: root, is_found: true }
  var path = "", pending = pairs_inside(self, top, new_tree, top, 0)
  while pending.pop() is some(pair) {
    if not path.is_boundary(pair.parent_path_size) { panic("the path begins with its parent's") }
    path.truncate(pair.parent_path_size)
    path.add(pair.name)
    if judge(self, pair.in_old, new_tree, pair.in_new, shift_minutes) is some(verdict) {
      // The path is lent and taken back, as a copy for each would be slow in a deep tree.
      difference = Difference {
        path: replace(edit path, ""),
        verdict,
        old_entry: @entry_at(pair.in_old),
        new_entry: new_tree.entry_at(pair.in_new),
      }

      visit(difference)
      path = take difference.path
    }

    path.push('/')
    pending.append(pairs_inside(self, pair.in_old, new_tree, pair.in_new, path.size))
  }
}

// Returns none if the path hasn't changed.
fn judge(
  old_tree: Tree,
  in_old: Nearest,
  new_tree: Tree,
  in_new: Nearest,
  shift_minutes: Int,
) -> Verdict? {
  was = old_tree.node(in_old.id)
  now = new_tree.node(in_new.id)
  if not in_old.is_found {
    return if was.shows_all_inside() { :added } else { :unconfirmed }
  }

  if not in_new.is_found {
    return if now.shows_all_inside() { :removed } else { :unconfirmed }
  }

  reasons = changes.reasons(was.entry, now.entry, shift_minutes)
  if reasons.is_empty() { none } else { :changed(reasons) }
}

fn Node.shows_all_inside(self) -> Bool { @is_complete or not changes.may_hold_files(@entry) }

fn Tree.entry_at(self, nearest: Nearest) -> Entry? {
  if nearest.is_found { @node(nearest.id).entry } else { none }
}

// Returns what either tree has directly inside a path, with the last name first.
fn pairs_inside(
  old_tree: Tree,
  in_old: Nearest,
  new_tree: Tree,
  in_new: Nearest,
  parent_path_size: Size,
) -> List<Pair> {
  from old_tree, new_tree

  var pairs = List<Pair>()
  if in_old.is_found {
    for name, id in old_tree.node(in_old.id).children {
      found = Nearest { id, is_found: true }
      pairs.push(Pair {
        name,
        in_old: found,
        in_new: new_tree.step(in_new, name),
        parent_path_size,
      })
    }
  }

  if in_new.is_found {
    for name, id in new_tree.node(in_new.id).children {
      other = old_tree.step(in_old, name)
      if other.is_found { continue }
      pairs.push(Pair {
        name,
        in_old: other,
        in_new: Nearest { id, is_found: true },
        parent_path_size,
      })
    }
  }

  pairs.sort_with((a, b) => a.name > b.name)
  pairs
}

// Goes from a path to a name inside it.
fn Tree.step(self, parent: Nearest, name: Str) -> Nearest {
  if parent.is_found and @node(parent.id).children.get(name) is some(id) {
    return Nearest { id, is_found: true }
  }

  Nearest { id: parent.id, is_found: false }
}
