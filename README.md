# dirlisting
This package reads the long file listings that FTP servers, `ls -l`, `dir`, rsync and tar print. It is for programs that have nothing better to go by, such as a file transfer client or an inventory script. It turns each line into a typed entry, builds a tree from a recursive listing, and says what changed between two trees. It reads no files and no clock.

Add it to your program with `stet add DIR local/dirlisting`, where DIR is this folder. Each example below is a whole program, followed by what it prints.

## Reading a listing
```stet
import local/dirlisting
import time { Date }

fn main() {
  text = """
    total 8
    drwxr-xr-x 2 ann staff 4096 Dec 24 18:05 old  photos
    lrwxrwxrwx 1 ann staff   11 Mar  5  2019 latest -> old  photos

    ./old  photos:
    -rw-r--r-- 1 ann 2048 Jan  7 09:30 a -> b.jpg
    """

  // Pass the day on which the listing was made, even if that isn't today.
  listing = dirlisting.parse(text, Date { year: 2027, month: 1, day: 8 })
  dirlisting.Tree(listing).walk((path, node) => {
    entry = node.entry else return
    Console.print("{entry.modified.date} {entry.kind.name} {path}")
  })
}
```
```
2026-12-24 directory old  photos
2027-01-07 file old  photos/a -> b.jpg
2019-03-05 link latest
```

`parse` returns a `Listing`, which has a section for each directory, and whose `entries()` gives the entries of them all. It fails at the first line that it can't read, with a `BadLine` that has the line's number, its text and the problem. `parse_lossy` carries on instead, and returns the listing and its bad lines. `parse_line` reads one entry, or fails with a `Problem`.

An `Entry` has a `name`, a `kind`, a `size`, a `link_target` and the time when it was `modified`. It also has whichever of `permissions`, `link_count`, `owner` and `group` were shown. The time is on the clock of the machine that made the listing, and says how precise it is and whether its year was restored. entries.stet describes every field.

`Tree(listing)` builds a tree, or fails with a `TreeError`. You can `walk` it, or `get` the node at a path such as `"a/b"`. A node has an `entry`, and the `names()` of what is inside it. Its `is_listed` tells an empty directory from an unread one, and its `is_complete` also says that the listing shows all that is inside.

An entry's name is whatever the server sent, and may be `../x`. **If you will save files under these names, take the paths from a tree,** which refuses such names. A tree doesn't know your own file system's rules, so on Windows also check for `\`, `:` and reserved names.

## Comparing two listings
```stet
import local/dirlisting { Tree }
import time { Date }

fn tree_of(text: Str, listed_on: Date) -> Tree {
  var listing = dirlisting.parse_lossy(text, listed_on).0
  listing.sections.retain(section => not section.is_directory_unknown)
  Tree(listing)
}

fn main() {
  old_text = """
    drwxr-xr-x 2 ann staff 4.0K Dec 24 18:05 docs
    -rw-r--r-- 1 ann staff 1.5K Dec 24 18:05 gone.txt
    -rw-r--r-- 1 ann staff 1.5K Dec 24 18:05 notes.txt
    -rw-r--r-- 1 ann staff 1.5K Dec 24 18:05 same.txt

    ./docs:
    -rw-r--r-- 1 ann staff  15K Dec 24 18:05 plan.pdf
    """

  new_text = """
    drwxr-xr-x 2 ann staff 4096 2026-12-24 18:05:31 +0100 docs
    -rw-r--r-- 1 ann staff   12 2027-01-07 09:30:02 +0100 new.txt
    -rw-r--r-- 1 ann staff 2000 2027-01-07 09:30:15 +0100 notes.txt
    -rw-r--r-- 1 ann staff 1500 2026-12-24 18:05:31 +0100 same.txt

    ./docs:
    -????????? ? ?   ?        ?                         ? plan.pdf
    """

  old_tree = tree_of(old_text, Date { year: 2027, month: 1, day: 1 })
  new_tree = tree_of(new_text, Date { year: 2027, month: 1, day: 8 })
  old_tree.compare(new_tree, difference => {
    Console.print(match difference.verdict {
      :added => "fetch {difference.path}"
      :changed(reasons) => "update {difference.path} {reasons}"
      :removed => "delete {difference.path}"
      :unconfirmed => "leave {difference.path} for now"
    })
  })
}
```
```
leave docs/plan.pdf for now
delete gone.txt
fetch new.txt
update notes.txt [size, newer]
```

A `Difference` has a `path` from the root, a `verdict`, and an `old_entry` and a `new_entry` where there are any. Paths match byte for byte. Each directory comes just before its contents, and the names within it are in byte order, so go backward to delete. Read [the limits](#limits) before you delete anything.

A path that only one tree has is `:added` or `:removed` if the other listing shows that it isn't there. That is so when the other tree's deepest node on the way to it is complete, or is neither a directory nor a link. Otherwise the path is `:unconfirmed`.

A path that both trees have is `:changed` if any of these reasons applies, and is left out if none does.

| Reason | When it applies |
|-|-|
| `:kind` | The kinds differ. It is then the only reason. |
| `:size` | No number of bytes fits both sizes of a plain file. 1.5K fits anything above 1.4K and below 1.6K. |
| `:newer`, `:older` | A plain file's new time lies wholly after or before its old one. A time stands for the whole day, minute or second that was printed. |
| `:target` | Both links show a target, and the targets differ. |
| `:permissions` | Both entries show permissions, and those differ. |

Two times that both show an offset are compared as instants. For any others, pass `shift_minutes: 120` to say that the new listing's clock is two hours ahead of the old one's.

demo/main.stet and demo/compare.stet are larger examples. To use one in your project, import `local/dirlisting` in it. The second reads the files that its arguments name, so it needs `may read args` in your package.stet.

## Special cases
**Some lines can't be read.** A directory with a bad line isn't complete, so what it lacks is unconfirmed. If a bad line may have been a heading, the entries after it go in a section that `is_directory_unknown`, and `Tree` refuses the listing. Drop those sections to get a tree of the rest, as `tree_of` does above.

**The listing is from rsync or tar.** `rsync -r --list-only` and `tar -tv` print no headings, and give each file's whole path as its name. Pass `names_are_paths: true` to `Tree` for those. Leave it off for a plain `ls -l`, whose subdirectories would then look empty.

**You know the root.** A listing can't always say which directory it is of, so pass `root_path` to `Tree` whenever you know it. Give `"."` for `ls -lR *`, and `"proj"` for the archive from `tar -cf a.tar proj`. Anything that isn't under the root is refused.

```stet
import local/dirlisting { Tree }
import time { Date }

fn main() {
  // tar -tvf a.tar
  archive_text = """
    drwxr-xr-x ann/staff 0 2027-01-05 12:00 proj/
    -rw-r--r-- ann/staff 5 2027-01-05 12:00 proj/a
    drwxr-xr-x ann/staff 0 2027-01-05 12:00 proj/d/
    -rw-r--r-- ann/staff 5 2027-01-05 12:00 proj/d/1
    """

  // ls -laR proj
  folder_text = """
    proj:
    -rw-r--r-- 1 ann staff    5 Jan  5 12:00 a
    drwxr-xr-x 2 ann staff 4096 Jan  7 09:30 d

    proj/d:
    -rw-r--r-- 1 ann staff    5 Jan  5 12:00 1
    -rw-r--r-- 1 ann staff    5 Jan  7 09:30 2
    """

  day = Date { year: 2027, month: 1, day: 8 }
  archive = Tree(dirlisting.parse(archive_text, day), names_are_paths: true, root_path: "proj")
  folder = Tree(dirlisting.parse(folder_text, day), root_path: "proj")
  archive.compare(folder, difference => {
    if difference.verdict == :added { Console.print("not archived: {difference.path}") }
  })
}
```
```
not archived: d/2
```

**The listing has a section under a link,** as `dir /s` prints for a junction. `Tree` refuses that unless you pass `through_links: true`. Don't create the links of such a tree and then write files through them.

**The listing came from a terminal,** as under `ssh -t`. GNU `ls` then quotes names for the shell, as in `'old photos'`. Pass `unquote: true` to any of the three parsers to take the quotes off. Leave it off for other listings, where a quote is part of the name.

**The dates need help.** The parsers take `date_order: :day_first` for Windows dates such as 31/01/2027. They also take `slack_days`, which is 1 by default, and says how far past the listing day a date with no year may fall.

## Styles
Each line's style is found from the line itself. Month names and banners have to be in English.

| Style | Example |
|-|-|
| `ls -l`, with or without the link count, owner and group | `-rw-r--r-- 1 ann staff 2048 Jan  5 12:00 a` |
| with `-i`, `-s` or `-h` | `131 4.0K -rw-r--r-- 1 ann staff 2.0K Jan  5  2019 a` |
| its other dates | `5 Jan 12:00`, `01-05 12:00`, `2019-01-05`, `2019-01-05 12:00`, `2019-01-05 12:00:01 +0100` (with or without a fraction), `Jan  5 12:00:01 2019` |
| OpenSSH's `sftp`, whose `?` gives no `link_count` | `-rw-r--r--    ? 0        0            2048 Jan  5 12:00 a` |
| rsync | `-rw-r--r--  2,048 2019/01/05 12:00:01 a` |
| tar, which has no link count and never an offset | `-rw-r--r-- ann/staff 2048 2019-01-05 12:00:01 a` |
| IIS | `01-05-27  03:26PM       <DIR>          a` |
| `dir` and `dir /s` | `01/05/2027  03:26 PM    <JUNCTION>     a [C:\b]` |

## Limits
### A good file can look removed
These cases are silent, apart from those that are said to be reported. In the first group, the listing leaves the file out.
- A listing may be cut short, or hide dot files, and an empty text reads as an empty directory. So check that the listing succeeded.
- Where names are paths, a directory that the tool didn't enter looks empty. Files that were excluded look removed too, as do the other top files against `tar -c a/1`.
- If BSD's `ls` prints its message before a locked directory's heading, the message is reported, but the directory looks empty.
- If the only directory of `ls -lR *` is unreadable, and the message is lost, that directory looks removed.

In the second group, the file goes in the wrong directory.
- Unless you give the root, the wrong one can be chosen. It is too deep for `ls -lR *` of one directory and no files. If the top has no heading and none of its subdirectories' lines can be read, it can be too deep, or else be `.`, so that a heading `pub/a` gives `pub/a` and not `a`. If you can't give the root, check that two trees that were listed alike have the same `root_path`.
- A damaged heading is reported, but leaves its files in the section before, if it is in a known style or has lost both its colon and its blank line. The same goes for one that comes before any entry or heading that was read, as after a greeting before `ls -lR a b`.
- A heading with no `./` or `/` in front leaves its files in the section before if it reads as an entry or as one of `dir`'s banners. So does one that begins like a mode, such as `---------- old:`, though that is reported.
- A greeting whose first line ends in a colon is taken for a heading, which also turns `names_are_paths` off. An entry with no readable mode is taken for one too, if it ends in a colon and comes first or after a blank line.
- A name with a line feed in it is cut there. The rest is reported unless it reads as another kind of line, and if it reads as a heading, the files after it go in a made-up directory.

In the third group, the file's name is misread.
- Escapes stay in a name, such as rsync's `\#012`, tar's `\\`, and those of `ls -b` and `-Q`. In the C locale, as under cron, tar escapes every name that isn't ASCII. GNU tar prints no escapes with `--quoting-style=literal`.
- The marks of `ls -F`, the codes of `ls --color`, and the extra columns of `dir /q` and `/x` join the name.
- A date in another format may run on or stop early. In `Jan  5 12:00 2027` the year joins the name, even in a line of tar's, and so does the zone under `ls --time-style='+%F %T %Z'`. Under `+%F`, `10:30 standup.txt` loses its first word.
- A date in seconds since 1970 is reported, unless the name begins with a date, which is then taken for the file's.
- With no link count, owner or group, `2048 Mar  5  2019 2020-01-05 trip` is read as `trip`, of 2019 bytes, and a name that is only a date is reported.
- A size that is grouped by plain spaces, such as `1 024`, is split, and part of it joins the name or the group.
- A link from `sftp` that is named `from -> to` is read as `from`. A link from tar whose target ends in ` -> ` is split at that arrow.
- If most names end in a CR, they lose it. Line endings of CR CR LF leave one on every name, and a listing with bare CRs for endings is one line.
- GNU `ls` 9.1 misquotes a name that has a `'` and both begins and ends with an escaped byte, so its first escapes stay even with `unquote`.

### Other limits
- A change too fine for a listing to show is missed, such as an edit in the same minute that keeps the size.
- No one shift fits a zone with summer time.
- Only the `k` of `ls --si` can be told from `-h`, so its 1.5G is read as 7% too large.
- `ls -lR *` can't confirm what is missing from its top.
- Where names are paths, one bad line leaves every missing file unconfirmed. The first line of `rsync -v` is one. So are tar's lines for links with ` -> ` in their path or target, and for hard links, unless the archive was made with `--hard-dereference`.
- tar pads its dates with spaces after one far-off date, and in a pax archive under `--full-time`. So a path of tar's that begins with a space is reported. List such an archive with `--quoting-style=shell-escape`, and pass `unquote: true`.
- An archive gives no tree if it has absolute paths, if it was made of `proj/.`, or if it has a path twice, as it can after `tar -r` or `-u`.

## What's proved
These hold for every input, on the calls that return. **Where a name starts is only tested,** so the proofs don't rule out a name that loses its first word to the date, or gains a space. Trees and comparisons are proved true to the entries as they were read, and not to the folder itself.

Of every entry:
- Its name isn't empty. The name and any target are the end of the line byte for byte, or with `unquote` are just what a Unix line's quoting stands for.
- Its size, date, time and offset are what the words just before the name say, and nothing finer than was printed is filled in. A rounded size's `size_range` has just the sizes that it fits.
- An omitted year is the latest that gives a real date no later than the listing day plus the slack.
- It is a link just if its mode or its tag says so, and only a link has a target.

Of every listing:
- No line is lost. Each is an entry, a heading or a bad line, or else looks like a blank, a total or one of `dir`'s banners. `parse_lossy` returns all of the bad lines, and `parse` fails with the first.
- The entries are just those that `parse_line` gives for the lines, in order. If every line ending is CR LF, each is taken off whole.
- An entry is under the last heading before it, unless a line that may have been a heading comes between them. Its directory is then unknown, and `Tree` refuses the listing.
- A section whose directory is known `has_bad_lines` just if a bad line counts against it.

Of every tree:
- It has the listing's entries and no others, apart from `.`, `..` and the root's own line. Each is in its section's directory, or at its own path below the root.
- No step of a path is empty, is `.` or `..`, or has a slash or a zero byte, or a `\` or a `:` if the listing's paths are Windows paths. Nothing is under a file, or under a link without `through_links`. Links' targets and the `root_path` aren't checked, and may point anywhere.
- A node is listed, and is complete, just when the rules in NOTES.md say so.
- `walk` visits every node but the root exactly once, with its own path, unless the visitor fails. `get` finds the node at such a path, and never another.

Of every comparison:
- Each difference has its path's entries, and the verdict and reasons that the rules above give. Each path that differs is visited exactly once, unless the visitor fails, and no other is.
- Swapping the trees and negating the shift only swaps added with removed, newer with older, and the two entries.
- With no shift, no reason applies between an entry and itself.

No index or sum in the package can fail. `walk` and `compare` check two facts about their own bookkeeping at run time, and would panic if one were false.

The claims are on the functions that you call. printing.stet, accounts.stet, places.stet, verdicts.stet and fitting.stet define most of their terms.

## What's only tested
Tests check each of these, and no proof does.
- A good line is accepted, and a good listing gives a tree. A bad one gets the right problem or error, as a path under an absolute root does, or a root whose line shows a file or a link.
- A line with two readings gets the right one. That covers which words are the date, which arrow or bracket splits a link, whether the line is tar's, and whether a final CR is the name's when endings are mixed.
- Headings, totals, banners and messages are told from each other, and from entries.
- Permissions, link counts, owners and groups are read rightly, and so is a Unix entry's kind when it isn't a link.
- The right root is chosen when none is given, `root_path` is spelled rightly, and Windows paths are recognized.
- `names`, `walk` and `compare` go in the right order.
- A file that is really there isn't called added or removed when its listing has bad lines, or is from `ls -lR *`.
- One folder, listed by paths and by headings, gives two trees with no differences.

The tests in tests/ use examples and generated listings, and check comparisons against a plain model. The scripts in test/ try real GNU `ls` and `tar`, a million entries, and this page's examples. The samples of the other programs' styles were written by hand.
