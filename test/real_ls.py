#!/usr/bin/env python3
"""Lists a folder of odd names with the real ls, and compares what the demo reads with stat."""

import contextlib
import os
import pty
import stat
import subprocess
import sys
import tempfile
import time

NAMES = ["a", "two  spaces", " leading", "trailing ", "a -> b", "7 Feb  3  2020 x", "12:30 call",
         "2019 report", "+0100 x", "colon:", "total 5", "back\\slash", "é日本", "Icon\r", "-rw-r--r--"]
# These can only be read back when they're quoted, or need each kind of quoting.
QUOTED_NAMES = ["it's", "it's $5", 'say "a"', "line\nfeed", "\a\b\t\v\f\x1b", "$'a'", "#a", "~"]
TARGETS = ["x", "../a b", "x -> é", " x "]
DAY = 86_400
RECENT = 100 * DAY
AGES = [60, 3 * DAY, 40 * DAY, RECENT - DAY, 400 * DAY, 4000 * DAY, -400 * DAY]

# Each time style, with the precision that it gives a recent file and any other.
STYLES = {
    "locale": ("minute", "day"),
    "iso": ("minute", "day"),
    "long-iso": ("minute", "minute"),
    "full-iso": ("subsecond", "subsecond"),
    "+%F %T %z": ("second", "second"),
    "+%Y/%m/%d %T": ("second", "second"),
    "+%e %b  %Y\n%e %b %H:%M": ("minute", "day"),
    "+%b %e %T %Y": ("second", "second"),
}
FORMATS = {"day": "%F", "minute": "%F %R", "second": "%F %T", "subsecond": "%F %T"}
KINDS = {stat.S_IFREG: "file", stat.S_IFDIR: "directory", stat.S_IFLNK: "link", stat.S_IFIFO: "pipe"}


def make_files(top, names):
    """Fills the folder, and returns each path in it with its age in seconds."""
    for index, name in enumerate(names):
        folder = os.path.join(top, name)
        os.makedirs(f"{folder}/links")
        os.mkfifo(f"{folder}/fifo")
        for size, inner in enumerate(names):
            with open(f"{folder}/{inner}", "wb") as file:
                file.truncate(size * 1001)
            os.symlink(TARGETS[(index + size) % len(TARGETS)], f"{folder}/links/{inner}")
    paths = sorted(os.path.join(at, name) for at, folders, files in os.walk(top)
                   for name in folders + files)
    ages = {path: AGES[index % len(AGES)] for index, path in enumerate(paths)}
    for path, age in ages.items():
        moment = time.time_ns() - age * 10**9
        os.utime(path, ns=(moment, moment), follow_symlinks=False)
    return ages


def expected_line(top, path, precision):
    info = os.lstat(path)
    seconds, nanoseconds = divmod(info.st_mtime_ns, 10**9)
    when = time.strftime(FORMATS[precision], time.gmtime(seconds))
    if precision == "subsecond":
        when += f".{nanoseconds:09}"
    fields = [KINDS[stat.S_IFMT(info.st_mode)], str(info.st_size), when, os.path.relpath(path, top)]
    return "\t".join(fields + ([os.readlink(path)] if os.path.islink(path) else []))


def on_terminal(command, **options):
    """Returns what the command prints on a terminal, where each line ends in CR LF."""
    ours, theirs = pty.openpty()
    output = b""
    with subprocess.Popen(command, stdout=theirs, **options) as process:
        os.close(theirs)
        with contextlib.suppress(OSError):  # Linux ends a terminal's output with an error.
            while chunk := os.read(ours, 65_536):
                output += chunk
    os.close(ours)
    if process.returncode != 0:
        sys.exit(f"{command} failed")
    return output


def compare(demo, top, names, run_ls, locale):
    ages = make_files(top, names)
    env = {"PATH": os.environ["PATH"], "LC_ALL": locale, "TZ": "UTC"}
    for style, (recent, other) in STYLES.items():
        expected = "\n".join(expected_line(top, path, recent if 0 < age < RECENT else other)
                             for path, age in ages.items()).split("\n")
        for flags, start in [("-l", "."), ("-la", top), ("-n", f"../{os.path.basename(top)}/"),
                             ("-g", "."), ("-o", "."), ("-go", "."), ("-lis", ".")]:
            command = ["ls", "-R", flags, f"--time-style={style}", start]
            listing = run_ls(command, cwd=top, env=env)
            found = subprocess.check_output(demo, input=listing).decode().split("\n")[:-1]
            if sorted(found) != sorted(expected):
                sys.exit(f"{command} differs in {sorted(set(found) ^ set(expected))[:6]}")


def main():
    if b"GNU" not in subprocess.run(["ls", "--version"], capture_output=True).stdout:
        with open(os.environ["SKIP_FILE"], "w") as file:
            file.write("needs GNU ls")
        return
    with tempfile.TemporaryDirectory() as work:
        demo = f"{work}/demo"
        subprocess.run(["stet", "build", "demo/main.stet", "--dev", "-o", demo], check=True)
        compare([demo], f"{work}/top", NAMES, subprocess.check_output, "C")
        for locale in ["C", "C.UTF-8"]:
            compare([demo, "--unquote"], f"{work}/in {locale}", NAMES + QUOTED_NAMES, on_terminal,
                    locale)


main()
