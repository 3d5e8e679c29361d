#!/usr/bin/env python3
"""Lists a folder of odd names with the real ls, and compares what the demo reads with stat."""

import os
import stat
import subprocess
import sys
import tempfile
import time

NAMES = ["a", "two  spaces", " leading", "trailing ", "a -> b", "7 Feb  3  2020 x", "12:30 call",
         "2019 report", "+0100 x", "colon:", "total 5", "back\\slash", "é日本", "Icon\r", "-rw-r--r--"]
TARGETS = ["x", "../a b", "x -> é", " x "]
DAY = 86_400
RECENT = 100 * DAY
AGES = [60, 3 * DAY, 40 * DAY, RECENT - DAY, 400 * DAY, 4000 * DAY, -400 * DAY]

# Each time style, with the precision that it gives a recent file and any other.
STYLES = {
    "locale": ("minute", "day"),
    "iso": ("minute", "day"),
    "long-iso": ("minute", "minute"),
    "full-iso": ("subsecond", "subsecond"),
    "+%F %T %z": ("second", "second"),
    "+%Y/%m/%d %T": ("second", "second"),
    "+%e %b  %Y\n%e %b %H:%M": ("minute", "day"),
    "+%b %e %T %Y": ("second", "second"),
}
FORMATS = {"day": "%F", "minute": "%F %R", "second": "%F %T", "subsecond": "%F %T"}
KINDS = {stat.S_IFREG: "file", stat.S_IFDIR: "directory", stat.S_IFLNK: "link", stat.S_IFIFO: "pipe"}


def make_files(top):
    """Fills the folder, and returns each path in it with its age in seconds."""
    for index, name in enumerate(NAMES):
        folder = os.path.join(top, name)
        os.makedirs(f"{folder}/links")
        os.mkfifo(f"{folder}/fifo")
        for size, inner in enumerate(NAMES):
            with open(f"{folder}/{inner}", "wb") as file:
                file.truncate(size * 1001)
            os.symlink(TARGETS[(index + size) % len(TARGETS)], f"{folder}/links/{inner}")
    paths = sorted(os.path.join(at, name) for at, folders, files in os.walk(top)
                   for name in folders + files)
    ages = {path: AGES[index % len(AGES)] for index, path in enumerate(paths)}
    for path, age in ages.items():
        moment = time.time_ns() - age * 10**9
        os.utime(path, ns=(moment, moment), follow_symlinks=False)
    return ages


def expected_line(top, path, precision):
    info = os.lstat(path)
    seconds, nanoseconds = divmod(info.st_mtime_ns, 10**9)
    when = time.strftime(FORMATS[precision], time.gmtime(seconds))
    if precision == "subsecond":
        when += f".{nanoseconds:09}"
    fields = [KINDS[stat.S_IFMT(info.st_mode)], str(info.st_size), when, os.path.relpath(path, top)]
    return "\t".join(fields + ([os.readlink(path)] if os.path.islink(path) else []))


def main():
    if b"GNU" not in subprocess.run(["ls", "--version"], capture_output=True).stdout:
        with open(os.environ["SKIP_FILE"], "w") as file:
            file.write("needs GNU ls")
        return
    with tempfile.TemporaryDirectory() as work:
        demo, top = f"{work}/demo", f"{work}/top"
        subprocess.run(["stet", "build", "demo/main.stet", "--dev", "-o", demo], check=True)
        ages = make_files(top)
        env = {"PATH": os.environ["PATH"], "LC_ALL": "C", "TZ": "UTC"}
        for style, (recent, other) in STYLES.items():
            expected = {expected_line(top, path, recent if 0 < age < RECENT else other)
                        for path, age in ages.items()}
            for flags, start in [("-l", "."), ("-la", top), ("-n", "../top/"), ("-g", "."),
                                 ("-o", "."), ("-go", "."), ("-lis", ".")]:
                command = ["ls", "-R", flags, f"--time-style={style}", start]
                listing = subprocess.check_output(command, cwd=top, env=env)
                found = subprocess.check_output([demo], input=listing).decode().split("\n")[:-1]
                if sorted(found) != sorted(expected):
                    sys.exit(f"{command} differs in {sorted(set(found) ^ expected)[:6]}")


main()
