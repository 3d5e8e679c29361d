# Notes

## Rules that must always hold
1. A date printed without a year gets the latest year that makes it a real date no later than the listing day plus the slack.
2. With `unquote` off, I get a file's name exactly as it was listed, with all of its spaces, even if it looks like a date or another column.
3. An arrow only gives a link target on an entry that's marked as a link. Anywhere else it's part of the name.
4. A date never says more than the listing did: I can tell its precision, and whether its year was restored.
5. No file goes missing silently. A line that can't be read is reported, with its number.
6. In a tree, every file is in the directory that listed it, or that its path names with `names_are_paths`, and no path leads out of the tree's root, whatever root I give.
7. No listing, however damaged, crashes my program.
8. A link count shown as `?` changes nothing about an entry but its link count.
9. When every line ending in my listing is CR LF, no part of a line ending gets into a name or a link's target, whether or not the last line has one.
10. A file that follows a line that may have been a heading is never placed in the directory before.
11. With `unquote` on, I get the name that the quoting stands for, or the line is reported.
12. However a name or a heading is quoted, no path leads out of a tree's root.
13. Nothing is called added or removed unless the other listing shows that it isn't there.
14. A path in both trees is called changed just when, by the rules for comparing, no one file fits both entries.
15. Swapping the trees and negating the shift swaps added with removed, newer with older, and the two entries, and changes nothing else.
16. One folder, listed whole by paths and by headings, gives two trees with no differences.
17. A path of tar's starts just where it should, or its line is reported.

## Other rules
- The styles are those of the Unix family (`ls -l`, FTP servers that copy it, rsync) and the Windows family (IIS and `dir`), in English.
- The clock slack is in whole days, since the caller gives a day. Its default of 1 covers a server in a time zone ahead of the caller's.
- A year of two digits is the one from 80 before the listing to 19 after it. Rule 1 would make a file dated next week a century old.
- Without `unquote`, a link with several arrows is split at the one that leaves a target as long as the link's size. If none does, the line is refused.
- The input is text, so a caller decodes a listing that isn't UTF-8. The marks of `ls -F` and the codes of `--color` stay in the name, and so do quotes and escapes unless `unquote` is on.
- With `unquote`, a Unix entry's name, a link's target and a heading's path before its colon are each one word of the shell. That goes for a heading such as `.\a:` too. Windows entries and `dir`'s headings aren't unquoted.
- A word is a run of pieces: plain characters, `'...'` or `"..."` taken as they stand, `\'`, and `$'...'`. The last may hold `\a`, `\b`, `\t`, `\n`, `\v`, `\f`, `\r`, and a backslash with three octal digits for one byte. An arrow inside quotes never splits a link.
- A line has bad quoting if a word has an open quote, any other escape or a space outside quotes, or if it comes out empty, with a zero byte or not as UTF-8. Spaces before a name are padding, and are dropped. Those after it, or before a target or a heading's path, are bad quoting. A heading with bad quoting counts as a line that may have been a heading, even if it comes first. So `ls -lR bad` gives no tree.
- Lines end in CR LF if most of those that have an ending do. Otherwise a final CR belongs to the name. An empty line that ends in a bare LF doesn't count either way, and nor does a last line with no ending. That last line loses a final CR if the others end in CR LF, or if it's the only line.
- One space ends a Unix date, and any more begin the name. A year or an ISO date with no time may be followed by one space of padding too.
- A line is tar's if it's in the Unix style, has no link count, and has a `/` between its mode and its size. A link count shown as `?` is still one, by rule 8. A line of tar's never has an offset, and is refused if no path follows its time. Without `unquote`, it's also refused if its path would begin with a space, since that may be padding.
- Only a lone `?` right after the mode is an unknown link count. Anywhere else it's an ordinary character. If the date comes straight after it, the line is refused for its size.
- A lone owner column is reported as the owner, though `ls -g` puts the group there. All the words after the owner are the group, even if the owner's name has a space. If the third or a later word of the two columns begins with a digit, and another does too, the line is refused, since they may be a size and a date in an unknown form.
- A device has no size, and its numbers aren't kept. Nor does a Windows directory or link have one.
- Size units are powers of 1024, apart from a small `k`. A size that doesn't fit in an Int is refused.
- A printed year is kept even if it's in the future. A date or time that doesn't exist is refused.
- A line that ends in a colon is only a Windows entry if it has two spaces in a row, as padded columns do.
- A Windows date with dots has its day first. The extra columns of `dir /q` and `dir /x` can't be told from the name, and become part of it.
- Blank lines, totals and `dir`'s banners are passed over. A heading ends in a colon, and comes first, follows a blank line or begins with `./` or `/`. A message such as "ls: cannot access", whose first word ends in a colon, is a bad line, but doesn't count as coming before a heading. `dir`'s " Directory of" is a heading too.
- A bad line may have been a heading if it's in no known style, comes after some entry or heading that was read, and either follows a blank line or ends in a colon. A message counts too. The entries after it, up to the next heading or the next such line, are in a section of unknown directory. If there are none, there's no such section.
- With `unquote`, a name is what its quoting stands for even where `ls` quoted it wrongly. GNU's 9.1 leaves out the first `$` of a name that has a `'` and both begins and ends with an escaped byte, as `é'é` does in the C locale. Its first escapes then silently stay in the name.
- A listing keeps `.` and `..`, and a tree leaves them out.
- A tree reads its headings as Windows paths if some heading begins as `.\`, `C:\` (with any letter) or `\\` does, and every other one does too or is `.`. It also does so if any entry is in a Windows style, or if there are no entries and some heading begins in one of those ways.
- Unless the caller gives one, a tree's root is the deepest directory that holds every section. If the top section has no heading, the root is the parent of the shallowest heading that the top section lists as a directory or a link, provided that the first heading is under it. Otherwise it's `.`.
- A root that the caller gives is read as a heading's path is, in the style of the listing's own paths, and isn't unquoted. It becomes the tree's root path. A top section with no heading is the root's, and under headings a root with no section isn't listed.
- A tree refuses any step below its root that has a zero byte as an unsafe name, whether it's from an entry, a heading or a path. Parsing keeps such a name, unless `unquote` is on.
- A tree refuses a name or a directory that's listed twice, a section outside the root or under a file, and a name with `\` or `:` if the headings are Windows paths. It refuses a section under a link unless the caller passes `through_links: true`.

### Rules for names that are paths
- A tree's `names_are_paths` is off by default, and only applies to a listing with no headings. A section of unknown directory is refused even then, by rule 10.
- A name is a path with `/` between its steps. One `./` in front and one `/` at the end are ignored. The root is `.` unless the caller gives one, whose steps are then taken off the front of each path. A line for the root is left out, and so is one named just `..`, as `ls -a` prints.
- Any other path with a step that's empty, `.` or `..` is an unsafe name, as `/a`, `a//b` and `a/./b` are. So is one with a zero byte, or with `\` or `:` if any entry is in a Windows style.
- No root makes an unsafe path safe. So `tar -P /srv/proj` gives no tree, and `tar -c /srv/proj`, which drops the first slash, needs the root `srv/proj`.
- A given root whose line shows a file or a link is refused. tar doesn't follow a link, so leaving that line out would call all of its files removed.
- A safe path that isn't under the root is refused as outside it, even if it's one of the root's parents, such as `./`. Every safe path is outside an absolute root.
- The root is listed, even if it has no line. So against `tar -c a/1`, the folder's other top files look removed.
- An entry keeps its name as it was listed. The tree's paths, and the names inside a directory, are made of the steps.
- A directory with a line of its own is listed, whether that comes before or after its contents. One that only other paths mention has no entry and isn't listed. A link is never listed, even with paths under it.
- Every reported line counts against every directory, since it could have named a file in any of them. tar's hard links, and its links with a second arrow, are reported.
- A path that's given twice is refused, and so is one under a file, or under a link without `through_links`. The error has the listed name of the second entry, or of that file or link.

### Rules for comparing
- Paths start at each tree's own root, and match byte for byte. Each directory comes just before its contents, and names within it are in byte order. The roots and unchanged paths are left out.
- A directory, or a link with a section, is complete if it's listed and no reported line counts against it. Under headings, it also mustn't directly hold a directory that only a heading mentions, as the top of `ls -lR *` does. Every reported line counts against the last heading read before it, or else against the first section whose directory is known. So for `ls -lR bad b`, where `bad` has bad quoting, `b` isn't complete once `bad`'s section is dropped.
- A complete link confirms that a path under it is missing, as a complete directory does.
- For a path in one tree only, take the deepest node on the way to it that the other tree has. If that's complete, or is neither a directory nor a link, the path is added or removed. Otherwise it's unconfirmed. Each path under it gets its own verdict.
- A path in both trees is changed for each of these reasons that applies, in this order: kind, size, newer or older, target, permissions. Owners, groups, link counts and how a year was found don't count.
- If the kinds differ, that's the only reason. What only a heading or another path mentions is a directory or a link, with nothing else known.
- Plain files differ in size if no number of bytes fits both sizes. A rounded size fits anything less than one step of its last printed digit away. If a caller makes one without saying what it fits, it fits only its own number of bytes.
- A plain file is newer or older if the new time lies wholly after or before the old. A time stands for the whole day, minute or second that was printed, and one with a fraction for that nanosecond.
- Two times that both show an offset are compared as instants. Otherwise offsets are ignored, and the shift, 0 by default, says how many minutes the new listing's clock is ahead of the old one's.
- Targets and permissions only differ if both entries show them.

### Limits that the owner has accepted
- In `-rw-r--r-- 1 jan 20 2048 Mar 5 12:00 a`, "jan 20 2048" is read as the owner, the group and the size. So if a listing has no link count, owner or group at all, `2048 Mar  5  2019 2020-01-05 trip` is silently read as "trip", of 2019 bytes, and a name that's only a date is refused.
- A damaged heading that's in a known style, or has lost both its colon and the blank line before it, or comes before any entry or heading that was read, leaves its files in the section before, against rule 6. So does a heading with no `./` or `/` in front that reads as a Unix entry, a padded Windows entry or one of `dir`'s banners, as for a directory named " Volume in drive C", and that isn't reported.
- Under `ls -lR -- *`, the heading of a directory whose name begins like a mode, as `---------- old` does, is reported, and its files go in the section before, against rules 6 and 10.
- A server's greeting whose first line ends in a colon is taken for a heading, and so turns `names_are_paths` off.
- If BSD's `ls` prints its message before a locked directory's heading, that directory looks empty, against rule 13.
- An unreadable entry is taken for a heading, against rule 5, if it ends in a colon, has no mode that can be read, and comes first or after a blank line. GNU's `ls` prints a total there, so it doesn't arise unless that was cut out.
- A chosen root can be deeper than the folder, even in an undamaged listing, as for `ls -lR *` of one directory and no files. Untouched files then look removed, against rule 13.
- `ls -lR *` can't confirm what's missing from its top. If its only directory is unreadable and the message is lost, that directory looks removed, against rule 13.
- If no root is given, the top has no heading, and none of its subdirectories' lines could be read, the root is `.`, as for `ls -lR file pub/a`. So a heading `pub/a` puts its files under `pub/a` and not `a`, and an absolute one is refused.
- In `ls -l` of a folder where most names end in a CR, they lose it, against rule 2.
- A name that's printed with a line feed in it is cut there, against rule 2. The rest is a bad line, unless it's blank or reads as another kind of line. If it reads as a heading, the files after it silently go in a made-up directory. A listing with bare CRs for endings is one line, and endings of CR CR LF leave a CR on every name.
- With `names_are_paths`, a directory that the tool didn't enter looks empty, against rule 13. The escapes of rsync and tar stay in a name, against rule 16.
- A link of tar's whose target ends in ` -> ` is silently split at that arrow. `sftp` shows no targets, so a link named `from -> to` is read as `from`.
- A date in another format may stop early or run on, which silently changes the name. Under `ls --time-style=+%F`, `10:30 standup.txt` loses its first word, and under `+%F %T %Z`, every name gains the zone.
- No one shift fits a zone with summer time.
- The escapes of `ls -b` and `-Q` aren't read.
- Only the `k` of `ls --si` can be told from `-h`, so its 1.5G is read as 7% too large.
- A size that's grouped by plain spaces isn't recognized. Of `1 024`, a Windows entry takes 1 and a Unix one may take 24, and the rest silently joins the name or the group.
- A date in seconds since 1970 isn't recognized. Its line is refused, unless the name begins with a date, which is then silently taken for the file's.
- A listing that's cut short or hides dot files makes files look removed, against rule 13. A change too fine for a listing to show is missed.
