#!/usr/bin/env python3
"""Puts copies over a show that the built program, $PROGRAM, has open. It runs in an empty folder."""
import os
import subprocess
import tempfile
from pathlib import Path

PROGRAM = os.environ["PROGRAM"]

COPIES = [
    "cp review/* film/",
    "cp -p review/* film/",
    'for f in $(ls film); do touch -r film/$f review/$f; done; cp -p review/* film/',
    'for f in $(ls film); do cp review/$f new; mv new film/$f; done',
    "rm -r film; cp -R review film",
    "mv film old; cp -R review film",
]
HARMLESS = 'cat film/*; cp -R film backup; chmod -R g+rX film; "$PROGRAM" film list'


def shell(script):
    return subprocess.run(["sh", "-ec", script], check=True, capture_output=True).stdout


def files(folder):
    return {path.name: path.read_bytes() for path in Path(folder).iterdir()}


def start_session():
    """In a new folder, makes two copies of a show that differ, and has a session change one."""
    os.chdir(tempfile.mkdtemp(dir=top))
    shell('''"$PROGRAM" film init; "$PROGRAM" film add sh010; cp -R film review
             "$PROGRAM" review set sh010 --slope 1.3''')
    session = subprocess.Popen([PROGRAM, "film", "session"], text=True, stdin=subprocess.PIPE,
                               stdout=subprocess.PIPE, stderr=subprocess.PIPE)
    print("set sh010 --slope 1.1", file=session.stdin, flush=True)
    assert session.stdout.readline().startswith("sh010 v2 ")
    return session


def expect_stop(session, lines):
    output, errors = session.communicate(lines, timeout=60)
    assert (session.returncode, output) == (3, "") and "replaced" in errors, (output, errors)
    assert files("film") == files("review")
    assert shell('"$PROGRAM" film show sh010').startswith(b"sh010 v2 slope 1.3,")


top = os.getcwd()
for copy in COPIES:
    for lines in ["adjust sh010 --slope 0.5\n", "show sh010\n", "crash\n", ""]:
        session = start_session()
        shell(copy)
        expect_stop(session, lines)

# The copy lands while an import waits for its file, which has the grades from before.
session = start_session()
exported = shell('"$PROGRAM" film export; mkfifo pipe')
print("import pipe", file=session.stdin, flush=True)
with open("pipe", "wb") as pipe:
    shell(COPIES[0])
    pipe.write(exported)
expect_stop(session, "")

session = start_session()
shell(HARMLESS)
output, errors = session.communicate("show sh010\nadjust sh010 --slope 0.5\n", timeout=60)
assert session.returncode == 0 and "sh010 v3 slope 1.6," in output, (output, errors)
