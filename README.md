# dirlisting
Parses the long file listings that FTP servers, `ls -l` and `dir` print into typed entries. It finds the columns, restores omitted years, keeps odd names whole, builds a tree from a recursive listing, and says what changed between two of them. It reads no files and no clock.

Add it to your program with `stet add DIR local/dirlisting`, where DIR is this folder.

```stet
import local/dirlisting
import time { Date }

fn main() {
  text = """
    total 8
    drwxr-xr-x 2 ann staff 4096 Dec 24 18:05 old  photos
    lrwxrwxrwx 1 ann staff   11 Mar  5  2019 latest -> old  photos

    ./old  photos:
    -rw-r--r-- 1 ann 2048 Jan  7 09:30 a -> b.jpg
    """

  // Pass the day on which the listing was made, even if that isn't today.
  listing = dirlisting.parse(text, Date { year: 2027, month: 1, day: 8 })
  dirlisting.Tree(listing).walk((path, node) => {
    entry = node.entry else return
    Console.print("{entry.modified.date} {entry.kind.name} {path}")
  })
}
```
```
2026-12-24 directory old  photos
2027-01-07 file old  photos/a -> b.jpg
2019-03-05 link latest
```
demo/main.stet is a larger example. Build it with `stet build demo/main.stet -o tmp/demo`, and try `ls -lR | tmp/demo`.

## Calls
| Call | What it does |
|-|-|
| `parse(text, listed_on)` | Returns a `Listing`, with a section for each directory. `entries()` gives all of their entries. It fails with a `BadLine`, which has the line's number, its text and the problem. |
| `parse_lossy(text, listed_on)` | Carries on past bad lines, and returns `(listing, bad_lines)`. |
| `parse_line(line, listed_on)` | Returns one `Entry`, or fails with a `Problem`. |
| `Tree(listing)` | Builds a tree, or fails with a `TreeError`. It needs a heading for each subdirectory, or else `names_are_paths: true`, and may be given a `root_path`. It has `root_path`, `get("a/b")` and `walk(visit)`. A node has `entry`, `names()`, `is_listed`, which tells an empty directory from an unread one, and `is_complete`, which also says that the listing shows all that's inside. |
| `old_tree.compare(new_tree, visit)` | Calls `visit` with each `Difference`. It also takes `shift_minutes`. |

The three parsers also take `slack_days`, which says how far past the listing day a date with no year may fall (1 by default), `date_order: :day_first`, for Windows dates such as 31/01/2027, and `unquote: true`, for what GNU `ls` printed on a terminal.

An `Entry` has a `name`, a `kind`, a `size` (`:exact` or `:rounded`), a `link_target` and `modified`, with `permissions`, `link_count`, `owner` and `group` where they were shown. A rounded size comes with a `size_range` of the bytes that it fits. `modified` has a `date`, perhaps a `time`, a `precision` (day, minute, second or subsecond) and a `year_source`. Times are on the clock of the machine that made the listing. entries.stet describes each field.

An entry's name is whatever the server sent, and may be `../x` or have a zero byte. If you'll save files under these names, take the paths from a `Tree`, which refuses such names. It doesn't know your own file system's rules, so on Windows also check for `\`, `:` and reserved names.

### Listings from a terminal
On a terminal, as under `ssh -t`, GNU `ls` prints names as the shell would need them, such as `'old photos'`, `"it's"` and `'x'$'\n''y'`, and pads the others with a space. Pass `unquote: true` to read those in Unix entries, link targets and headings. A line whose quoting is broken, or stands for a name that isn't UTF-8, is then refused with `:bad_quoting`, and the files under such a heading have an unknown directory. Leave the option off for any other listing, where a quote or a space is part of the name. Colors aren't taken off, so use `--color=never` if `ls` has them on.

### When a heading can't be read
A bad line may have been a heading if it's in no known style, comes after some entry or heading, and either follows a blank line or ends in a colon. `parse_lossy` puts the entries after it in a section that has no `path` and `is_directory_unknown`, and `Tree` refuses such a listing with `:unknown_directory`. To get a tree of the rest, drop those sections:

```stet
var listing = dirlisting.parse_lossy(text, listed_on).0
listing.sections.retain(section => not section.is_directory_unknown)
tree = dirlisting.Tree(listing)
```

### Listings from rsync and tar
`rsync -r --list-only` and `tar -tv` print no headings, and give each file's whole path as its name. Pass `names_are_paths: true` to build a tree from one. The option changes nothing for a listing that has a heading. Leave it off for a plain `ls -l`, whose subdirectories would look empty.

```stet
import local/dirlisting { Tree }
import time { Date }

fn main() {
  text = """
    drwxr-xr-x ann/staff    0 2027-01-05 12:00 ./
    drwxr-xr-x ann/staff    0 2027-01-05 12:00 ./docs/
    -rw-r--r-- ann/staff 2048 2027-01-05 12:00 ./docs/plan b.txt
    """

  listing = dirlisting.parse(text, Date { year: 2027, month: 1, day: 8 })
  Tree(listing, names_are_paths: true).walk((path, _) => Console.print(path))
}
```
```
docs
docs/plan b.txt
```
A `./` in front and a `/` at the end are ignored, though an entry keeps its name as it was listed. The `root_path` is `.` unless you give one, and the root's own line is left out. The root is listed, and so is each directory that has a line, before or after its contents. One that only other paths mention has no entry and isn't listed. A path is refused if it's absolute, has a zero byte or a step that's empty, `.` or `..`, or lies under a file, or under a link without `through_links: true`. So is one that's given twice, as it can be after `tar -r` or `-u`.

These are its limits:
- A directory that the tool didn't enter looks empty, so its files look removed. So do files that were excluded, or left out of an archive's top directory.
- These tools' escapes stay in a name, such as rsync's `\#012` and tar's `\\`, so that file looks renamed. GNU tar prints none with `--quoting-style=literal`.
- A bad line may have named a file anywhere, so it leaves no directory complete. Among them are tar's lines for hard links, unless the archive was made with `--hard-dereference`, and for links with ` -> ` in their path or target.
- tar pads its dates with spaces after one far-off date, and in a pax archive under `--full-time`. One line can't tell those from a name's own, so a line of tar's whose path would begin with a space is refused with `:padded_path`. List a padded archive with `--quoting-style=shell-escape`, and pass `unquote: true`. Do the same if a top name begins with a space. A line is tar's if it has no link count, and has a `/` between its mode and its size.

## Comparing two listings
```stet
import local/dirlisting { Tree }
import time { Date }

fn tree_of(text: Str, listed_on: Date) -> Tree {
  var listing = dirlisting.parse_lossy(text, listed_on).0
  listing.sections.retain(section => not section.is_directory_unknown)
  Tree(listing)
}

fn main() {
  old_text = """
    drwxr-xr-x 2 ann staff 4.0K Dec 24 18:05 docs
    -rw-r--r-- 1 ann staff 1.5K Dec 24 18:05 gone.txt
    -rw-r--r-- 1 ann staff 1.5K Dec 24 18:05 notes.txt
    -rw-r--r-- 1 ann staff 1.5K Dec 24 18:05 same.txt

    ./docs:
    -rw-r--r-- 1 ann staff  15K Dec 24 18:05 plan.pdf
    """

  new_text = """
    drwxr-xr-x 2 ann staff 4096 2026-12-24 18:05:31 +0100 docs
    -rw-r--r-- 1 ann staff   12 2027-01-07 09:30:02 +0100 new.txt
    -rw-r--r-- 1 ann staff 2000 2027-01-07 09:30:15 +0100 notes.txt
    -rw-r--r-- 1 ann staff 1500 2026-12-24 18:05:31 +0100 same.txt

    ./docs:
    -????????? ? ?   ?        ?                         ? plan.pdf
    """

  old_tree = tree_of(old_text, Date { year: 2027, month: 1, day: 1 })
  new_tree = tree_of(new_text, Date { year: 2027, month: 1, day: 8 })
  old_tree.compare(new_tree, difference => {
    Console.print(match difference.verdict {
      :added => "fetch {difference.path}"
      :changed(reasons) => "update {difference.path} {reasons}"
      :removed => "delete {difference.path}"
      :unconfirmed => "leave {difference.path} for now"
    })
  })
}
```
```
leave docs/plan.pdf for now
delete gone.txt
fetch new.txt
update notes.txt [size, newer]
```
A `Difference` has a `path`, a `verdict`, and an `old_entry` and a `new_entry` where there are any. Paths start at each tree's own root, and match byte for byte. Each directory comes just before its contents, and names within it are in byte order, so go backward to delete. The roots and unchanged paths are left out. To get a list, push each difference onto one. demo/compare.stet compares two files of listings.

A path in one tree only is `:added` or `:removed` if the deepest node that the other tree has on the way to it is complete, or is neither a directory nor a link. Otherwise it's `:unconfirmed`. A directory, or a link with a section, is complete if it's listed and no bad line counts against it. Under headings, it also mustn't directly hold a directory that only a heading mentions, since its own lines then don't show everything. A bad line counts against the last heading read before it, or else against the first section whose directory is known, and sets that section's `has_bad_lines`. Where names are paths, it counts against every directory.

A path in both trees is `:changed`, with each of these reasons that applies:

| Reason | When |
|-|-|
| `:kind` | The kinds differ, and then it's the only reason. What only a heading or another path mentions is a directory or a link. |
| `:size` | No number of bytes fits both sizes of a plain file. 1.5K fits anything above 1.4K and below 1.6K. |
| `:newer`, `:older` | A plain file's new time lies wholly after or before the old. A time stands for the whole day, minute or second that was printed, and one with a fraction for that nanosecond. |
| `:target` | Both links show a target, and they differ. |
| `:permissions` | Both entries show permissions, and they differ. |

Two times that both show an offset are compared as instants. Otherwise offsets are ignored, and `shift_minutes: 120` says that the new listing's clock is two hours ahead of the old one's. It may be negative, and is 0 by default.

A comparison only knows what the listings show:
- A listing that's cut short or hides dot files makes files look removed. So does an empty text, which reads as an empty directory. Check that the listing succeeded before you delete anything. A line that's misread without a report can also make a file look removed.
- `ls -lR *` gives the directories in its top no lines, so it can't confirm what's missing from its top. If its only directory is unreadable and the message is lost, that directory still looks removed.
- A change too fine for a listing to show is missed, such as an edit in the same minute that keeps the size.
- Unless you give the root, a listing can get a deeper one. That happens to a damaged listing if no line of a top with no heading can be read, and to an undamaged `ls -lR *` of one directory and no files. If you can't give it, and both listings were made in the same way, check that their trees have the same `root_path`.

### Giving the root
A listing can't always say which directory it's of, and two trees with different roots make untouched files look removed. So pass `root_path` whenever you know it: `"."` for `ls -lR *`, and `"proj"` to compare the archive from `tar -cf a.tar proj` with its folder.

```stet
import local/dirlisting { Tree }
import time { Date }

fn main() {
  // tar -tvf a.tar
  archive_text = """
    drwxr-xr-x ann/staff 0 2027-01-05 12:00 proj/
    -rw-r--r-- ann/staff 5 2027-01-05 12:00 proj/a
    drwxr-xr-x ann/staff 0 2027-01-05 12:00 proj/d/
    -rw-r--r-- ann/staff 5 2027-01-05 12:00 proj/d/1
    """

  // ls -laR proj
  folder_text = """
    proj:
    -rw-r--r-- 1 ann staff    5 Jan  5 12:00 a
    drwxr-xr-x 2 ann staff 4096 Jan  7 09:30 d

    proj/d:
    -rw-r--r-- 1 ann staff    5 Jan  5 12:00 1
    -rw-r--r-- 1 ann staff    5 Jan  7 09:30 2
    """

  day = Date { year: 2027, month: 1, day: 8 }
  archive = Tree(dirlisting.parse(archive_text, day), names_are_paths: true, root_path: "proj")
  folder = Tree(dirlisting.parse(folder_text, day), root_path: "proj")
  archive.compare(folder, difference => {
    if difference.verdict == :added { Console.print("not archived: {difference.path}") }
  })
}
```
```
not archived: d/2
```
The root is read as a heading's path is, so `./proj/` is the same as `proj`, and it becomes the tree's `root_path`. A section or a path that isn't under it is refused with `:outside_root`.
- Under headings, a top section with no heading is the root's. A root with no section isn't listed.
- Where names are paths, the root's steps are taken off the front of each, and entries keep their names. The root is listed. Its own line is left out, unless that shows a file or a link, which is refused.
- An unsafe path is refused whatever the root is. So for `tar -cf a.tar /srv/proj`, which drops the first slash, give `srv/proj`.

## Styles
Each line's style is found from the line itself. Month names and banners have to be in English.

| Style | Example |
|-|-|
| `ls -l`, with or without the link count, owner and group | `-rw-r--r-- 1 ann staff 2048 Jan  5 12:00 a` |
| with `-i`, `-s` or `-h` | `131 4.0K -rw-r--r-- 1 ann staff 2.0K Jan  5  2019 a` |
| its other dates | `5 Jan 12:00`, `01-05 12:00`, `2019-01-05`, `2019-01-05 12:00`, `2019-01-05 12:00:01 +0100` (with or without a fraction), `Jan  5 12:00:01 2019` |
| OpenSSH's `sftp`, whose `?` gives no `link_count` | `-rw-r--r--    ? 0        0            2048 Jan  5 12:00 a` |
| rsync | `-rw-r--r--  2,048 2019/01/05 12:00:01 a` |
| tar, which has no link count and never an offset | `-rw-r--r-- ann/staff 2048 2019-01-05 12:00:01 a` |
| IIS | `01-05-27  03:26PM       <DIR>          a` |
| `dir` and `dir /s` | `01/05/2027  03:26 PM    <JUNCTION>     a [C:\b]` |

These can be misread without a report: `ls --si`, `-b` and `-Q`, sizes grouped by plain spaces, dates in seconds since 1970, dates in other formats that stop early or run on, a link from `sftp` with an arrow in its name, one from tar whose target ends in an arrow, and a listing where most names end in a CR. NOTES.md has the details.

## What's proved
These hold for every input, on the calls that return.

A name is meant to be kept whole, but **where it starts is only tested**. So the proofs don't rule out a name that loses its first word to the date, or gains a space of padding. Trees and comparisons are proved true to the entries as they were read, and not to the folder itself.

**An entry,** whether it comes from `parse_line`, `parse` or `parse_lossy`:
- Its name isn't empty. The name and any link target are copied from the end of the line, byte for byte, unless they're unquoted.
- With `unquote` on, a Unix entry's name and its target are each one word of the shell at the end of the line, and come out as just what that word stands for. Neither is empty or has a zero byte.
- Its size, date, time and offset are what the words just before the name say. Only a device, or a Windows directory or link, has no size.
- A size such as 1.5M is multiplied out in powers of 1024 (`k` is 1000). Its `size_range` has just the sizes less than one step of its last digit away.
- Its `precision` and `year_source` say just which parts were printed, and nothing finer is filled in.
- A `:restored` date is real, is no later than the listing day plus the slack, and has the latest year for which that's so. Restoring a year only fails if no year would do. A year of two digits is from 80 before the listing to 19 after it.
- It's a link just if its mode or its tag says so. Only a link has a target, and a Unix link with an arrow always has one, unless `unquote` is on and the arrow is inside quotes.

**A listing,** from `parse` or `parse_lossy`:
- No line is lost. Nothing is taken off a line but its ending, a final CR, or the text's byte order mark. If every ending is CR LF, each is taken off whole.
- Every line that `parse_line` accepts gives that entry, once and in order. There are no other entries.
- An entry is under the last heading before it, unless a line that may have been a heading comes between them. Then it's in a section of unknown directory, with just the entries up to the next heading or such line. There are no other such sections.
- Every other line is a heading, is passed over, or is a bad line with its own number, text and problem. `parse_lossy` returns all of the bad lines. `parse` fails with the first, and succeeds if there's none.
- A section whose directory is known has `has_bad_lines` just if a bad line counts against it.
- Only lines that look like a blank, a total or one of `dir`'s banners are passed over. A heading's path is kept whole, or with `unquote` is what the word before its colon stands for.

**A tree** that `Tree(listing)` has built:
- Its listing has no section of unknown directory.
- It has the listing's entries, unchanged, and no others. Only `.`, `..` and the root's own line are left out.
- Each entry is under its own name, in its section's directory. Just the directories with a section are `is_listed`.
- Where names are read as paths, each entry is at its path instead, less the root's steps, and the `root_path` is `.` unless one was given. Just the root and the directories with an entry are `is_listed`.
- A node is `is_complete` just if it's listed, no bad line counts against it and, under headings, all that's directly inside it has an entry.
- No step of a path is empty, is `.` or `..`, or has a slash or a zero byte, or a `\` or a `:` if the listing's paths are read as Windows paths. Nothing is under a file, or under a link without `through_links`. Links' targets and the `root_path` aren't checked, and may point anywhere.
- `walk` gives each node's path, which is its names from the root joined by slashes. Unless the visitor fails, it visits every node but the root exactly once.
- `get` finds the node at such a path if there is one, and never another. The root is at `""`, and `.` or `./a` finds nothing.

**A comparison** of any two trees:
- Each difference is for a path below the root that at least one tree has, with that path's entries, and the verdict and reasons that the rules above give. So nothing is called added or removed unless the other tree lacks it, and its deepest node on the way is complete or is neither a directory nor a link.
- Unless the visitor fails, every path that's in one tree only, or for which a reason applies, is visited exactly once, and no other is.
- Swapping the trees and negating the shift gives the same paths, and swaps added with removed, newer with older, and the two entries.
- With no shift, no reason applies between an entry and itself.

No index or sum in the package can fail, whatever the input.

The claims begin in dirlisting.stet, trees.stet and differences.stet. printing.stet, accounts.stet, places.stet, verdicts.stet and fitting.stet define their terms.

## What's only tested
- That a good line is accepted, quoted or not, and which problem a bad one gets, so also whether it's in a known style. The proofs cover the lines that are accepted.
- Which words are the date if a line has two readings. Also which of several arrows or brackets splits a link that isn't unquoted.
- Whether a Unix entry that isn't a link is a file, a directory or another kind.
- Permissions, link counts, owners and groups, and that a link count of `?` changes nothing else.
- Whether a final CR is taken off when not every ending is CR LF.
- That a heading isn't taken for an entry or a banner. NOTES.md lists the odd names for which it is. Also that a quoted heading is found with no blank line before it.
- That totals and banners are recognized, and which lines count as a message or as a damaged Unix entry when headings are found.
- Which lines are tar's, and that a path of tar's starts just where it should or its line is reported.
- Choosing a tree's root from headings when none is given, how its `root_path` is spelled, and whether a listing's paths are Windows paths. The proofs place each entry relative to the root, whether that was chosen or given.
- Where names are paths, that none is accepted under an absolute root, and that a given root's own line has to be a directory's.
- That a good listing gives a tree, which error a bad one gets, and the order of `names`, `walk` and `compare`.
- That a file which is really there is never called added or removed, when its listing has unreadable lines or lost headings, or is from `ls -lR *`. The proofs only go by which nodes are complete.
- That one folder, listed whole by paths and by headings, gives two trees with no differences.

The tests use examples, generated listings and drawn folders, which they print in the styles of `ls`, FTP servers, `dir` and IIS, and with paths for names. test/real_ls.py compares what's read from GNU `ls` with the files themselves, both through a pipe and on a terminal. Comparisons are tested against a plain model, and test/compare.py runs them on GNU `ls` and `tar` in several forms and on a million entries. The samples of the other programs' styles were written by hand.

`walk` and `compare` check two facts about their own bookkeeping at run time, and would panic if one were false.
