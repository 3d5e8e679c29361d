# Notes

## Rules that must always hold
Their only exceptions are the limits in README.md, which the owner has accepted.

1. A date printed without a year gets the latest year that makes it a real date no later than the listing day plus the slack.
2. I get a file's name exactly as it was listed, with all of its spaces, even if it looks like a date or another column, or else its line is reported. With `unquote` on, I get the name that the quoting stands for. None of tar's padding gets into a name or a target, and nor does any of a line ending when they're all CR LF, whether or not the last line has one.
3. An arrow only gives a link target on an entry that's marked as a link. Anywhere else it's part of the name.
4. A date never says more than the listing did: I can tell its precision, and whether its year was restored.
5. No file goes missing silently. A line that can't be read is reported, with its number.
6. Every file is in the directory that listed it, or that its path names with `names_are_paths`. So one that follows a line that may have been a heading is never placed in the directory before.
7. No path leads out of a tree's root, however a name or a heading is quoted, and whatever root I give.
8. No listing, however damaged, crashes my program.
9. A link count shown as `?` changes nothing about an entry but its link count.
10. Nothing is called added or removed unless the other listing shows that it isn't there.
11. A path in both trees is called changed just when, by the rules for comparing, no one file fits both entries.
12. Swapping the trees and negating the shift swaps added with removed, newer with older, and the two entries, and changes nothing else.
13. One folder, listed whole by paths and by headings, gives two trees with no differences.

## Other rules
### Entries
- A year of two digits is the one from 80 before the listing to 19 after it, since rule 1 would make a file dated next week a century old. A printed year is kept even if it's in the future. A date or time that doesn't exist is refused.
- A Windows date with dots has its day first.
- One space ends a Unix date, and any more begin the name. A year or an ISO date with no time may be followed by one space of padding too.
- In `-rw-r--r-- 1 jan 20 2048 Mar 5 12:00 a`, "jan 20 2048" is read as the owner, the group and the size.
- A lone owner column is reported as the owner, though `ls -g` puts the group there. All the words after the owner are the group, even if the owner's name has a space. If the third or a later word of the two columns begins with a digit, and another does too, the line is refused, since they may be a size and a date in an unknown form.
- Only a lone `?` right after the mode is an unknown link count. Anywhere else it's an ordinary character. If the date comes straight after it, the line is refused for its size.
- A line is tar's if it's in the Unix style, has no link count, and has a `/` between its mode and its size. One with a link count of `?` isn't tar's. A line of tar's is refused if no path follows its time.
- Size units are powers of 1024, apart from a small `k`, which is 1000. A rounded size fits anything less than one step of its last printed digit away. A size that doesn't fit in an Int is refused.
- A device has no size, and its numbers aren't kept. Nor does a Windows directory or link have one.
- Without `unquote`, a link with several arrows is split at the one that leaves a target as long as the link's size. If none does, the line is refused.

### Quoting
- With `unquote`, a Unix entry's name, a link's target and a heading's path before its colon are each one word of the shell. That goes for a heading such as `.\a:` too. Windows entries and `dir`'s headings aren't unquoted.
- A word is a run of pieces: plain characters, `'...'` or `"..."` taken as they stand, `\'`, and `$'...'`. The last may hold `\a`, `\b`, `\t`, `\n`, `\v`, `\f`, `\r`, and a backslash with three octal digits for one byte. An arrow inside quotes never splits a link.
- A line is refused for bad quoting if a word has an open quote, any other escape or a space outside quotes, or if it comes out empty, with a zero byte or not as UTF-8. Spaces before a name are padding, and are dropped. Those after it, or before a target or a heading's path, are bad quoting.

### Listings
- The input is text, so a caller decodes a listing that isn't UTF-8. A byte order mark in front is dropped.
- Lines end in CR LF if most of those that have an ending do. Otherwise a final CR belongs to the name. An empty line that ends in a bare LF doesn't count either way, and nor does a last line with no ending. That last line loses a final CR if the others end in CR LF, or if it's the only line.
- A heading ends in a colon, and comes first, follows a blank line or begins with `./` or `/`. `dir`'s " Directory of" is a heading too. Its path is kept whole. A message such as "ls: cannot access", whose first word ends in a colon, is a bad line, but doesn't count as coming before a heading.
- A line that ends in a colon is only a Windows entry if it has two spaces in a row, as padded columns do.
- A bad line, even a message, may have been a heading if it's in no known style, comes after some entry or heading that was read, and either follows a blank line or ends in a colon. A heading with bad quoting always counts as one, even if it comes first. The entries after it, up to the next heading or the next such line, are in a section of unknown directory, which has no path. If there are none, there's no such section.
- A bad line counts against the last heading read before it, or else against the first section whose directory is known.

### Trees
- A listing keeps `.` and `..`, and a tree leaves them out. `get` finds the root at `""`, passes over empty steps, and finds nothing at `.` or `./a`.
- A tree reads its headings as Windows paths if some heading begins as `.\`, `C:\` (with any letter) or `\\` does, and every other one does too or is `.`. It also does so if any entry is in a Windows style, or if there are no entries and some heading begins in one of those ways.
- Unless the caller gives one, a tree's root is the deepest directory that holds every heading. If the top section has no heading, the root is the parent of the shallowest heading that the top section lists as anything but a file, provided that the first heading is under it. Otherwise it's `.`.
- A root that the caller gives is read as a heading's path is, so `./proj/` is `proj`, but it isn't unquoted. It becomes the tree's root path. A top section with no heading is the root's.
- Under headings, just the directories and links that have a section are listed, and that goes for the root too. One is complete if it's listed, no bad line counts against it, and it doesn't directly hold a directory that only a heading mentions.
- A name or a directory that's listed twice is refused.

### Names that are paths
- `names_are_paths` only applies to a listing with no headings. The root is then `.` unless the caller gives one, whose steps are taken off the front of each path. An entry keeps its name as it was listed.
- One `./` in front of a path and one `/` at its end are ignored. A line for the root is left out, and so is one named just `..`, as `ls -a` prints. Any other path with a step that's empty, `.` or `..` is unsafe, as `/a`, `a//b` and `a/./b` are.
- No root makes an unsafe path safe. So `tar -c /srv/proj`, which drops the first slash, needs the root `srv/proj`.
- A given root whose line shows a file or a link is refused. tar doesn't follow a link, so leaving that line out would call all of its files removed.
- A safe path that isn't under the root is refused as outside it, even if it's one of the root's parents, such as `./`. Every safe path is outside an absolute root.
- The root is listed, even if it has no line. So is a directory with a line of its own, before or after its contents. One that only other paths mention has no entry and isn't listed, and a link is never listed. What's listed is complete unless the listing has a bad line.
- The error for a path that's given twice has the second entry's listed name. The error for one under a file or a link has that file's or link's.

### Comparing
- The roots themselves aren't compared. Each path under one that's added, removed or unconfirmed gets its own verdict.
- Reasons come in the order of README.md's table. Owners, groups, link counts and how a year was found don't count.
- What only a heading or another path mentions is a directory or a link, with nothing else known.
- A rounded size that a caller makes without saying what it fits only fits its own number of bytes.
- A time with a fraction stands for that nanosecond. If only one of two times shows an offset, that's ignored. The shift is 0 by default, and may be negative.
