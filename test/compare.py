#!/usr/bin/env python3
"""Compares listings from the real ls and tar, and of a million entries, with demo/compare.stet."""

import itertools
import os
import random
import subprocess
import sys
import tempfile
import time

FILE = "-rw-r--r-- 1 ann staff {} Jan  5  2020 {}\n"
DIRECTORY = "drwxr-xr-x 2 ann staff 0 Jan  5  2020 {}\n"
FORMS = [["-l"], ["-lh"], ["-l", "--full-time"], ["-goh", "--time-style=long-iso"]]
MILLION = 1_000_000


def expect(work, what, old, new, expected, shift=0, flags=()):
    for name, text in [("old", old), ("new", new)]:
        with open(f"{work}/{name}", "w") as file:
            file.write(text)
    command = [f"{work}/compare", f"{work}/old", f"{work}/new", str(shift), *flags]
    found = subprocess.check_output(command, text=True, timeout=120).splitlines()
    if found != expected:
        wrong = next(pair for pair in itertools.zip_longest(found, expected) if pair[0] != pair[1])
        sys.exit(f"{what}: found and expected {str(wrong)[:400]}")


def run(command, folder, locale="C", zone="UTC0", **options):
    """Returns what a command prints, in an environment that doesn't depend on the machine's."""
    env = {"PATH": os.environ["PATH"], "LC_ALL": locale, "TZ": zone}
    return subprocess.check_output(command, cwd=folder, env=env, **options)


def make_file(path, size, moment):
    with open(path, "wb") as file:
        file.truncate(size)
    os.chmod(path, 0o644)
    os.utime(path, ns=(moment, moment))


def real_listings(work):
    def ls(form, zone="UTC0"):
        return run(["ls", "-R", *form], top, zone=zone).decode()

    top, now, day = f"{work}/top", time.time_ns(), 86_400 * 10**9
    os.makedirs(f"{top}/same")
    drawn = random.Random(1)
    edges = [count * unit + off for unit in [1 << 10, 1 << 20] for count in [1, 9, 10, 1023, 1024]
             for off in [-1, 0, 1]]
    for index, size in enumerate(edges + [int(2 ** drawn.uniform(0, 30)) for _ in range(2000)]):
        make_file(f"{top}/same/{index}", size, now - drawn.randrange(day, 400 * day))
    for name in ["gone", "grown", "runnable", "touched"]:
        make_file(f"{top}/{name}", 2000, now - 9 * day)

    before = [ls(form) for form in FORMS]
    for old, form in itertools.product(before, FORMS):
        expect(work, f"untouched, {form}", old, ls(form), [])
        expect(work, f"another zone, {form}", old, ls(form, "EAST-5:30"), [], shift=330)

    os.rename(f"{top}/gone", f"{top}/moved")
    make_file(f"{top}/grown", 3000, now - 9 * day)
    os.chmod(f"{top}/runnable", 0o755)
    make_file(f"{top}/touched", 2000, now - day)
    changes = ["removed\tgone", "size\tgrown", "added\tmoved", "permissions\trunnable",
               "newer\ttouched"]
    for old, form in itertools.product(before, FORMS):
        expect(work, f"changed, {form}", old, ls(form), changes)


def real_archives(work):
    def ls(*arguments):
        return run(["ls", *arguments], top, "C.UTF-8").decode()

    def tar(*members, form=()):
        archive = run(["tar", "-cf", "-", *members], top, "C.UTF-8")
        return run(["tar", "-tvf", "-", *form], top, "C.UTF-8", input=archive).decode()

    def check(what, archive, expected):
        expect(work, what, archive, ls("-laR"), expected, flags=["--paths"])

    def check_quoted(what, *members, form=()):
        quoted = "--quoting-style=shell-escape"
        expect(work, what, tar(*members, form=[quoted, *form]), ls("-laR", quoted), [],
               flags=["--paths", "--unquote"])

    top, moment = f"{work}/archived", time.time_ns() - 86_400 * 10**9
    names = ["a", ".hidden", " two  spaces ", "a -> b", "7 Feb  3  2020 x", "colon:", "é日本",
             "+1000 recipes"]
    for name in names:
        os.makedirs(f"{top}/{name}/empty")
        os.mkfifo(f"{top}/{name}/fifo")
        if " -> " not in name:
            os.symlink("../a/", f"{top}/{name}/link")
        for size, inner in enumerate(names):
            make_file(f"{top}/{name}/{inner}", size * 1001, moment)
    spaced = [f"unconfirmed\t two  spaces {path}"
              for path in ["", *sorted(f"/{name}" for name in [*names, "empty", "fifo", "link"])]]
    for form in [[], ["--full-time", "--numeric-owner"]]:
        check(f"untouched, {form}", tar("--format=gnu", ".", form=form), [])
        check(f"a top name with a space, {form}", tar("--format=gnu", *names, form=form), spaced)
        check_quoted(f"a quoted top name, {form}", "--format=gnu", *names, form=form)

    # The paths after a longer fraction of a second are padded.
    second = moment - moment % 10**9
    make_file(f"{top}/long", 0, second + 123_456_789)
    make_file(f"{top}/short", 0, second + 500_000_000)
    padded = tar("--format=pax", "long", "short", form=["--full-time"])
    expect(work, "padded", padded, ls("-l", "long", "short"), ["unconfirmed\tshort"],
           flags=["--paths"])
    check_quoted("padded and quoted", "--format=pax", "--sort=name", ".", form=["--full-time"])

    before = tar(".")
    os.rename(f"{top}/a/a", f"{top}/a/empty/a")
    check("moved", before, ["removed\ta/a", "added\ta/empty/a"])

    # tar gives every link a size of 0, so nothing says which arrow begins the target.
    os.symlink("../a/", f"{top}/a -> b/link")
    check("a link with two arrows", tar("."), ["unconfirmed\ta -> b/link"])

    os.remove(f"{top}/a -> b/link")
    os.link(f"{top}/a/empty/a", f"{top}/a/hard")
    check("a hard link", tar("--sort=name", "."), ["unconfirmed\ta/hard"])
    check("a hard link as a file", tar("--hard-dereference", "."), [])

    os.remove(f"{top}/a/hard")
    make_file(f"{top}/b\\c", 0, moment)
    check("an escape", tar("."), ["removed\tb\\\\c", "added\tb\\c"])
    check("no escapes", tar(".", form=["--quoting-style=literal"]), [])


def real_roots(work):
    def sh(command):
        return run(command, work, shell=True).decode()

    os.makedirs(f"{work}/proj/docs")
    for name in ["notes.txt", "docs/1"]:
        make_file(f"{work}/proj/{name}", 5, time.time_ns() - 86_400 * 10**9)
    archive, star = sh("tar -cf - proj | tar -tvf -"), sh("cd proj && ls -lR *")
    flags = ["--paths", "--root=proj"]
    expect(work, "an archive of a folder", archive, sh("ls -lR proj"), [], flags=flags)

    os.remove(f"{work}/proj/notes.txt")
    expect(work, "an older archive", archive, sh("ls -lR proj"), ["removed\tnotes.txt"], flags=flags)
    expect(work, "no loose files", star, sh("cd proj && ls -lR *"), ["unconfirmed\tnotes.txt"],
           flags=["--root=."])


def large_listings(work):
    names = [f"file {number}" for number in range(MILLION)]
    random.Random(1).shuffle(names)
    old, new = ("".join(FILE.format(size, name) for name in names) for size in [1, 2])
    expect(work, "wide", old, new, [f"size\t{name}" for name in sorted(names)])

    top = ".:\n" + "".join(DIRECTORY.format(name) for name in names[:MILLION // 2])
    empty = top + "".join(f"\n./{name}:\n" for name in names[:MILLION // 2])
    full = top + "".join(f"\n./{name}:\n{FILE.format(1, 'x')}" for name in names[:MILLION // 2])
    expect(work, "many directories", empty, full,
           [f"added\t{name}/x" for name in sorted(names[:MILLION // 2])])

    paths = "".join(FILE.format(1, f"./{name}/x") + DIRECTORY.format(f"./{name}/")
                    for name in names[:MILLION // 2])
    expect(work, "many paths", paths + FILE.format(1, "y"), full, ["removed\ty"], flags=["--paths"])

    under = [text.replace(" ./", " ./top/").replace("\n./", "\ntop/") for text in [paths, full[1:]]]
    expect(work, "many paths under a root", under[0] + FILE.format(1, "top/y"), f"top{under[1]}",
           ["removed\ty"], flags=["--paths", "--root=top"])

    deep = f".:\n\n./{'a/' * MILLION}:\n"
    expect(work, "deep", deep + FILE.format(1, "x"), deep, [f"removed\t{'a/' * MILLION}x"])
    expect(work, "a deep path", FILE.format(1, f"{'a/' * MILLION}x"), deep,
           [f"removed\t{'a/' * MILLION}x"], flags=["--paths"])


def main():
    with tempfile.TemporaryDirectory() as work:
        subprocess.run(["stet", "build", "demo/compare.stet", "-o", f"{work}/compare"], check=True)
        large_listings(work)
        for tool, compare in [("ls", real_listings), ("tar", real_archives), ("tar", real_roots)]:
            if b"GNU" in subprocess.run([tool, "--version"], capture_output=True).stdout:
                compare(work)
            else:
                with open(os.environ["SKIP_FILE"], "w") as file:
                    file.write(f"needs GNU {tool}")


main()
