# Reviews

## 2027-01-09, at 0718c22
### What was tried
- 1,200 drawn folders of odd names, listed by real GNU `ls` 9.1 (five forms, and on a terminal) and GNU `tar` 1.34 (five forms) in three time zones, and compared with each other and with the folder's own names. `ls` gave no wrong answer. `tar` gave bugs 1 and 3, and otherwise only known limits.
- Hand-made cases: leap days and the slack's edge, `dir /s` with junctions, messages and greetings, and incremental and partial archives. There's no rsync here, so its lines were imitated.
- 1,500 damaged listings, with no panic. Eleven huge or hostile ones, such as a million paths or a million arrows in a line, each took under 3 s.

### Bugs
Each was seen with demo/compare.stet and `--paths`, comparing `tar`'s listing with `ls -laR` of the same folder.

**1. Under `tar --full-time`, a path that begins like a time zone silently loses its start.** Run `tar -cf a.tar *` on a folder with the file `+1000 recipes.txt`, and list it with `tar --full-time -tvf a.tar`. That's the GNU format, not the pax one that README.md warns of.
```
-rw-r--r-- root/root         5 2027-01-05 12:00:01 +1000 recipes.txt
```
- Right: the name is `+1000 recipes.txt`, with no offset, and there are no differences (rules 2 and 16). `tar` never prints an offset. Failing that, the line is reported.
- Seen: the name is `recipes.txt` and `utc_offset` is 600, with no bad line. With `ls` as the old listing, `+1000 recipes.txt` is removed and `recipes.txt` is added. A directory with such a name takes all of its contents with it. If the folder also has a `recipes.txt`, the tree is refused as a duplicate. `-0500 x` does the same. Paths that begin with `./` are safe.

**2. After one far-off date in `tar -tv`, every later path gains a space.** Here `a` has a time in milliseconds where seconds were meant: `tar -cf a.tar --mtime=@1799150400000 a; tar -rf a.tar b c; tar -tvf a.tar`. There's no `--full-time`.
```
-rw-r--r-- root/root         0 58982-10-22 00:00 a
-rw-r--r-- root/root         0 2027-01-05 12:00  b
-rw-r--r-- root/root         0 2027-01-05 12:00  c
```
- Right: line 1 is reported, and `b` and `c` keep their names or are reported too (rules 2 and 16). Only `a` should be in doubt.
- Seen: `parse_lossy` reports just line 1, and names the others ` b` and ` c`. With `tar` as the old listing, those two, which never existed, are called removed, and the real `b` and `c` are unconfirmed. With `./` paths, the rest of the archive lands in a directory named ` .`.

**3. A link in `tar -tv` whose target ends in an arrow is silently misnamed.** This is unlikely in a real folder. After `ln -s 'x -> ' l`, the line ends in `./l -> x -> `, with a final space, and has a size of 0.
- Right: a bad line, as README.md says of tar's links with ` -> ` in their target. No link has an empty target.
- Seen: a link named `./l -> x` with an empty target, and no bad line. So `l` is removed and `l -> x` is added.

### For the owner to decide
These follow the rules as written, or are known gaps. Each was seen, and could hurt a user.
1. **The commonest backup doesn't match its folder.** `tar -cf a.tar proj` against `ls -lR proj` calls every file removed, and added again under `proj/`, since one root is `.` and the other is `proj`. Nothing compares a subtree, and README.md doesn't say to use `tar -C proj .`. An archive of `proj/.` is refused as unsafe.
2. **Files that are there are called removed, with no report,** for a pax archive under `--full-time`, for any name that isn't ASCII when `tar` lists in the C locale (as under cron), for a directory that `tar` didn't enter, for the top files left out of an archive, and for a listing that's cut short. The first two also invent an added file.
3. **A hard link** makes `parse` fail on `tar`'s listing. With `parse_lossy`, it leaves every file that the backup lacks unconfirmed, and so does the first line of `rsync -v`.
4. **Anyone who can name a file can move its neighbors.** In a piped `ls -lR`, a file named `a`, two line feeds and `b:` puts the files after it in a made-up directory `b`. Nothing is reported, and the root stays complete. NOTES.md only says that the name is cut.
5. **No one shift fits a zone with summer time.** For one folder listed in UTC and in Berlin, with a shift of 60, a July file is newer and a December one is unchanged.
6. **Silent misreadings that NOTES.md accepts:** `ls --si` makes an untouched 1.5 GB file differ in size, `dir`'s `1 024 fr` gives a file `024 fr` of 1 byte, and a greeting before `ls -lR a b` puts `a`'s files in the root.
