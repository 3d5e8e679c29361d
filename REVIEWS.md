# Reviews

## 2027-01-09, at 0718c22
### What was tried
- 1,200 drawn folders of odd names, listed by real GNU `ls` 9.1 (five forms, and on a terminal) and GNU `tar` 1.34 (five forms) in three time zones, and compared with each other and with the folder's own names. `ls` gave no wrong answer. `tar` gave bugs 1 and 3, and otherwise only known limits.
- Hand-made cases: leap days and the slack's edge, `dir /s` with junctions, messages and greetings, and incremental and partial archives. There's no rsync here, so its lines were imitated.
- 1,500 damaged listings, with no panic. Eleven huge or hostile ones, such as a million paths or a million arrows in a line, each took under 3 s.

### Bugs
Each was seen with demo/compare.stet and `--paths`, comparing `tar`'s listing with `ls -laR` of the same folder.

**1. Under `tar --full-time`, a path that begins like a time zone silently loses its start.** Run `tar -cf a.tar *` on a folder with the file `+1000 recipes.txt`, and list it with `tar --full-time -tvf a.tar`. That's the GNU format, not the pax one that README.md warns of.
```
-rw-r--r-- root/root         5 2027-01-05 12:00:01 +1000 recipes.txt
```
- Right: the name is `+1000 recipes.txt`, with no offset, and there are no differences (rules 2 and 16). `tar` never prints an offset. Failing that, the line is reported.
- Seen: the name is `recipes.txt` and `utc_offset` is 600, with no bad line. With `ls` as the old listing, `+1000 recipes.txt` is removed and `recipes.txt` is added. A directory with such a name takes all of its contents with it. If the folder also has a `recipes.txt`, the tree is refused as a duplicate. `-0500 x` does the same. Paths that begin with `./` are safe.

**2. After one far-off date in `tar -tv`, every later path gains a space.** Here `a` has a time in milliseconds where seconds were meant: `tar -cf a.tar --mtime=@1799150400000 a; tar -rf a.tar b c; tar -tvf a.tar`. There's no `--full-time`.
```
-rw-r--r-- root/root         0 58982-10-22 00:00 a
-rw-r--r-- root/root         0 2027-01-05 12:00  b
-rw-r--r-- root/root         0 2027-01-05 12:00  c
```
- Right: line 1 is reported, and `b` and `c` keep their names or are reported too (rules 2 and 16). Only `a` should be in doubt.
- Seen: `parse_lossy` reports just line 1, and names the others ` b` and ` c`. With `tar` as the old listing, those two, which never existed, are called removed, and the real `b` and `c` are unconfirmed. With `./` paths, the rest of the archive lands in a directory named ` .`.

**3. A link in `tar -tv` whose target ends in an arrow is silently misnamed.** This is unlikely in a real folder. After `ln -s 'x -> ' l`, the line ends in `./l -> x -> `, with a final space, and has a size of 0.
- Right: a bad line, as README.md says of tar's links with ` -> ` in their target. No link has an empty target.
- Seen: a link named `./l -> x` with an empty target, and no bad line. So `l` is removed and `l -> x` is added.

### For the owner to decide
These follow the rules as written, or are known gaps. Each was seen, and could hurt a user.
1. **The commonest backup doesn't match its folder.** `tar -cf a.tar proj` against `ls -lR proj` calls every file removed, and added again under `proj/`, since one root is `.` and the other is `proj`. Nothing compares a subtree, and README.md doesn't say to use `tar -C proj .`. An archive of `proj/.` is refused as unsafe.
2. **Files that are there are called removed, with no report,** for a pax archive under `--full-time`, for any name that isn't ASCII when `tar` lists in the C locale (as under cron), for a directory that `tar` didn't enter, for the top files left out of an archive, and for a listing that's cut short. The first two also invent an added file.
3. **A hard link** makes `parse` fail on `tar`'s listing. With `parse_lossy`, it leaves every file that the backup lacks unconfirmed, and so does the first line of `rsync -v`.
4. **Anyone who can name a file can move its neighbors.** In a piped `ls -lR`, a file named `a`, two line feeds and `b:` puts the files after it in a made-up directory `b`. Nothing is reported, and the root stays complete. NOTES.md only says that the name is cut.
5. **No one shift fits a zone with summer time.** For one folder listed in UTC and in Berlin, with a shift of 60, a July file is newer and a December one is unchanged.
6. **Silent misreadings that NOTES.md accepts:** `ls --si` makes an untouched 1.5 GB file differ in size, `dir`'s `1 024 fr` gives a file `024 fr` of 1 byte, and a greeting before `ls -lR a b` puts `a`'s files in the root.

## 2027-01-09, second review, at 3cc7292
The code is the same as in the review above, whose findings still stand and aren't repeated.

### What was tried
- 300 drawn folders with directories that `ls` can't open, each listed in five ways by real GNU `ls`, with and without its messages, and compared with the whole listing. `ls -lR *` gave bug 1, and the other four ways no wrong verdict. A preloaded `opendir` that fails stood in for a lack of permission.
- Real system folders, 72,000 lines in all, in 21 forms of `ls` against `--full-time`, with no bad line and no difference.
- The real OpenSSH `sftp` client, against a small stand-in server: `ls -ln` and `ls -lh` of 3,100 files with odd names, sizes up to 1 TB and dates on both sides of today. Only gap 4 showed.
- README.md's three programs, from a new project after `stet add`, which print what it says. Also listing days in the years 1, 2100 and 9999, the largest slack and shifts, and a comparison inside a visitor, with no panic.
- A million names that are sorted, reversed, interleaved or alike for 240 bytes. Two such listings compare in 1.5 to 4 s, and take 1.1 to 2.2 GB.

### Bugs
Both were seen with demo/compare.stet.

**1. Under `ls -lR *`, a directory that couldn't be read is called removed, with all of its files.** The folder has `notes.txt`, `docs/1` and `locked/2`. The old listing is whole, from `ls -lR` or `ls -lR *`. Then `locked` can't be opened, and `ls -lR * 2>&1` gives the new one:
```
-rw-r--r-- 1 root root    0 Jan  9 01:34 notes.txt

docs:
total 0
-rw-r--r-- 1 root root 0 Jan  9 01:34 1
ls: cannot open directory 'locked': Permission denied
```
- Right: `locked` and `locked/2` are unconfirmed, since nothing shows that they're gone (rule 13). README.md says that a file which is really there is never called removed when its listing has unreadable lines or lost headings. With plain `ls -lR`, `locked/2` is unconfirmed.
- Seen: line 6 is reported, but `locked` and `locked/2` are removed, so a mirror would delete them. Both trees have the `root_path` `.`, so the check that README.md advises passes.
- A lost heading does the same: take the colon off `locked:` in the whole `ls -lR *`. Without `2>&1`, they're removed and nothing is reported. The rules for which directory is complete are followed, so those and rule 13 disagree here.

**2. Minor: a directory whose name begins like a mode gives its files to the directory before.** The folder has `f`, `docs/1` and `---------- old/2`, and `ls -lR -- *` begins:
```
-rw-r--r-- 1 root root    0 Jan  9 01:36 f

---------- old:
total 0
-rw-r--r-- 1 root root 0 Jan  9 01:36 2
```
- Right: `2` is in `---------- old`, or in a section of unknown directory (rules 6 and 10). NOTES.md accepts this for a heading that's damaged or reads as an entry, and this one is neither.
- Seen: line 3 is reported as having no date, and `2` is in the root. Against `ls -lR` of the same folder, a top file `2` that never existed is added.

### For the owner to decide
These follow the rules as written, or are known gaps. Each was seen, and could hurt a user.
1. **Deleting one file can make all the rest look removed.** `ls -lR *` of `notes.txt` and `docs/1` has the root `.`. After `rm notes.txt`, the same command has the root `docs`, so `docs` and `docs/1` are removed and `1` is added, with no report. README.md only warns that a *damaged* listing can have a deeper root.
2. **BSD's `ls` makes a locked directory look empty,** if it prints the heading and its message comes first in the pipe. The message counts against the root, so the locked directory's files are removed. This listing was written by hand, as there's no BSD `ls` here.
3. **Dates that stop early or run on change names, with no report.** Under `ls -l --time-style=+%F`, whose form README.md lists, `10:30 standup.txt` becomes `standup.txt` and ` lead` becomes `lead`. Under `+%F %R %z`, `+%F %T %Z`, `+%F %I:%M %p` and `+%b %e %R %Y`, a file `a` becomes `+0000 a`, `UTC a`, `AM a` and `2027 a`. One line can't settle these, but README.md's list of silent misreadings has none of them.
4. **`sftp` shows no targets, so it loses a link named `from -> to`.** That's read as a link `from` with the target `to`, though its size of 1 doesn't fit. So `from -> to` is removed and `from` is added.
5. **A greeting can turn `names_are_paths` off.** If an rsync server's begins `Welcome. This mirror is run by:`, that's a heading and isn't reported. The tree is then refused for an unsafe name. With two such lines and no subdirectories, the greeting's lines become directories, and the files go in the last. These lines were imitated.
6. **A tree accepts `..` followed by a zero byte as a name,** unless `unquote` is on. A caller that hands that path to C would name the root's parent. README.md tells only Windows callers to check names further.
7. **Line endings of CR CR LF,** as when a transfer converts them twice, leave a CR on every name, with no report.
8. **demo/compare.stet doesn't build in a caller's project,** with its import changed to `local/dirlisting`. There `"{difference.verdict}"` is refused as `not-printable`, and so is a whole `Difference`, though both print inside the package. This may be the toolchain's doing.
