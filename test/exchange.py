#!/usr/bin/env python3
"""Imports and exports 20,000 corrections with the built program, $PROGRAM, and kills it meanwhile.

Python's own floats and XML parser say what's right. It runs in an empty folder.
"""
import os
import random
import shutil
import struct
import subprocess
import time
from decimal import Decimal
from xml.etree import ElementTree
from xml.sax.saxutils import quoteattr

SHOTS = 20_000
KILLS = 12

rng = random.Random(1)


def run(*words, text=""):
    return subprocess.run([os.environ["PROGRAM"], *words], input=text, encoding="utf-8", check=True,
                          stdout=subprocess.PIPE, timeout=300).stdout


def any_finite():
    return struct.unpack("d", struct.pack("Q", rng.randrange(0x7FF << 52)))[0]


def random_grade():
    slope = [any_finite(), rng.uniform(0, 2), rng.choice([0.0, -0.0, 5e-324, 1e21])]
    offset = [-any_finite(), rng.uniform(-1e-6, 1e-6), rng.choice([0.0, -0.0])]
    return slope + offset + [rng.uniform(0.1, 4) for _ in range(4)]


def write_reel(path, grades):
    values = ("<SOPNode><Slope>{} {} {}</Slope><Offset>{} {} {}</Offset><Power>{} {} {}</Power>"
              "</SOPNode><SatNode><Saturation>{}</Saturation></SatNode>")
    with open(path, "w", encoding="utf-8") as file:
        file.write("<ColorCorrectionCollection>\n")
        for name, grade in grades.items():
            file.write(f"<ColorCorrection id={quoteattr(name)}>{values.format(*grade)}")
            file.write("</ColorCorrection>\n")
        file.write("</ColorCorrectionCollection>\n")


def check_export(show, grades):
    for correction, (name, grade) in zip(ElementTree.fromstring(run(show, "export")),
                                         grades.items(), strict=True):
        numbers = " ".join(value.text for node in correction for value in node).split()
        assert correction.get("id") == name
        assert numbers == [f"{Decimal(repr(value)).normalize():f}" for value in grade], name


def kill_imports(path):
    """Each kill comes soon after the import's record has begun to reach the log."""
    shutil.copytree("film", "whole")
    run("whole", "import", path, "--add")
    allowed = [run("film", "digest"), run("whole", "digest")]
    for _ in range(KILLS):
        shutil.copytree("film", "killed")
        size = os.path.getsize("killed/grades.0")
        child = subprocess.Popen([os.environ["PROGRAM"], "killed", "import", path, "--add"],
                                 stdout=subprocess.DEVNULL)
        while child.poll() is None and os.path.getsize("killed/grades.0") < size + 100_000:
            pass
        time.sleep(rng.choice([0, rng.uniform(0, 0.005)]))
        child.kill()
        child.wait()
        assert run("killed", "digest") in allowed
        run("killed", "import", path, "--add")
        assert run("killed", "digest") == allowed[1]
        shutil.rmtree("killed")
    return allowed


first = {f"<R&D's\"é{at}>": random_grade() for at in range(SHOTS)}
write_reel("first.ccc", first)
run("film", "init")
assert run("film", "import", "first.ccc", "--add").endswith(f"import changed {SHOTS} of {SHOTS}\n")
check_export("film", first)

# An export changes nothing in its own show, and gives another the same grades, even by a pipe.
exported = run("film", "export")
assert run("film", "import", "/dev/stdin", text=exported) == f"import changed 0 of {SHOTS}\n"
run("twin", "init")
run("twin", "import", "/dev/stdin", "--add", text=exported)
assert run("twin", "digest") == run("film", "digest")

# Half of these are new shots, and half of the old ones aren't named.
second = {f"<R&D's\"é{at}>": random_grade() for at in range(SHOTS * 3 // 2, SHOTS // 2, -1)}
write_reel("second.ccc", second)
digests = kill_imports("second.ccc")
drills = run("film", "session", text="crash import second.ccc --add\n").splitlines()
assert all(digest.strip() in line for digest, line in zip(digests, drills, strict=True)), drills
check_export("whole", first | second)

# A file can be anywhere, and have any name.
os.mkdir("work")
write_reel(b"caf\xe9 1", {"a": random_grade()})
os.symlink(b"../caf\xe9 1", "work/link")
os.chdir("work")
assert run("../film", "import", b"../caf\xe9 1", "--add").endswith("import changed 1 of 1\n")
assert run("../film", "session", text="import link\nimport ../work/link\n").count("0 of 1") == 2
assert run("../film", "import", os.path.abspath("link")) == "import changed 0 of 1\n"
