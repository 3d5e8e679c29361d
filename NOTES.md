# Notes

## Open questions about the spec
- Which column styles? It names none. This package reads the Unix family (`ls -l`, FTP servers that copy it, rsync) and the Windows family (IIS and `dir`), in English.
- How large is the clock slack? The caller gives a day, so the slack is in whole days too. It defaults to 1, which covers a server in a time zone ahead of the caller's.

## Rules that must always hold
1. A date printed without a year gets the latest year that makes it a real date no later than the listing day plus the slack.
2. I get a file's name exactly as it was listed, with all of its spaces, even if it looks like a date or another column.
3. An arrow only gives a link target on an entry that's marked as a link. Anywhere else it's part of the name.
4. A date never says more than the listing did: I can tell its precision, and whether its year was restored.
5. No file goes missing silently. A line that can't be read is reported, with its number.
6. In a tree, every file is in the directory that listed it, and no path leads out of the tree's root.
7. No listing, however damaged, crashes my program.
