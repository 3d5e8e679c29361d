#!/usr/bin/env python3
"""Builds README.md's examples and the demos in a caller's project, and checks what they print."""

import pathlib
import re
import subprocess
import sys
import tempfile

PACKAGE = pathlib.Path(__file__).resolve().parent.parent
FILE = "-rw-r--r-- 1 ann staff {} Jan  5  2020 {}\n"


def run(command, project, **options):
    done = subprocess.run(command, cwd=project, capture_output=True, text=True, **options)
    if done.returncode != 0:
        sys.exit(f"{command} failed:\n{done.stdout}{done.stderr}")
    return done.stdout


def expect(project, what, source, expected, arguments=(), given=""):
    (project / "src/main.stet").write_text(source)
    run(["stet", "build", "--dev", "src/main.stet", "-o", "program"], project)
    found = run(["./program", *arguments], project, input=given)
    if found != expected:
        sys.exit(f"{what} printed:\n{found}and not:\n{expected}")


def readme_examples(project):
    """Each block of Stet is a whole program, and the block after it is what that prints."""
    readme = (PACKAGE / "README.md").read_text()
    blocks = re.findall(r"^```(\w*)\n(.*?)^```$", readme, re.M | re.S)
    examples = [(code, printed) for (language, code), (_, printed) in zip(blocks, blocks[1:])
                if language == "stet"]
    if not examples:
        sys.exit("README.md has no examples")
    for number, (code, printed) in enumerate(examples, 1):
        expect(project, f"README.md's example {number}", code, printed)


def demos(project):
    def copied(name):
        source = (PACKAGE / "demo" / name).read_text()
        return source.replace("import dirlisting", "import local/dirlisting")

    expect(project, "demo/main.stet", copied("main.stet"), "file\t5\t2020-01-05\ta\n",
           given=FILE.format(5, "a"))

    # This one reads the files that its arguments name, which a caller's project has to allow.
    limits = project / "package.stet"
    limits.write_text(limits.read_text().replace("may run nothing", "may read args"))
    (project / "old").write_text(FILE.format(5, "a") + FILE.format(5, "b"))
    (project / "new").write_text(FILE.format(6, "b") + FILE.format(5, "c"))
    expect(project, "demo/compare.stet", copied("compare.stet"), "removed\ta\nsize\tb\nadded\tc\n",
           arguments=["old", "new"])


with tempfile.TemporaryDirectory() as work:
    project = pathlib.Path(work)
    run(["stet", "new", ".", "tool", "empty"], project)
    run(["stet", "add", str(PACKAGE), "local/dirlisting"], project)
    readme_examples(project)
    demos(project)
