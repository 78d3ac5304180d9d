#!/usr/bin/env python3
"""Grades a feature-length show with the built program, $PROGRAM, killing it again and again.

After each kill, the show's digest has to be the one that Python's own floats give for the changes
that were confirmed, or for those and one more. It runs in an empty folder.
"""
import hashlib
import itertools
import os
import random
import struct
import subprocess
from concurrent.futures import ThreadPoolExecutor

SHOTS = 2000
KILLS = 12
CHANGES_PER_SESSION = 1000
NEUTRAL = [1.0] * 3 + [0.0] * 3 + [1.0] * 4

program = [os.environ["PROGRAM"], "film"]
rng = random.Random(1)
shots = {}  # Each shot's versions by its name, each with its ten values.
cut = []  # The names, in order.
late_numbers = itertools.count()


def run(*words, lines=()):
    text = "".join(line + "\n" for line in lines)
    return subprocess.run(program + list(words), input=text, text=True, check=True,
                          stdout=subprocess.PIPE, timeout=300).stdout


def digest():
    sha = hashlib.sha256()
    for name in cut:
        versions = shots[name]
        sha.update(struct.pack(">Q", len(name)) + name.encode() + struct.pack(">Q", len(versions)))
        for grade in versions:
            sha.update(struct.pack(">10d", *grade))
    return sha.hexdigest()


def random_change():
    """Returns a command, and a function that makes its change in `shots` and `cut`."""
    at = rng.randrange(len(cut))
    first = cut[at]
    kind = rng.choice(["add", "adjust", "adjust", "ripple", "revert"])
    if kind == "add":
        name, side = f"late{next(late_numbers)}", rng.choice(["--after", "--before"])

        def add():
            cut.insert(cut.index(first) + (side == "--after"), name)
            shots[name] = [NEUTRAL]

        return f"add {name} {side} {first}", add

    if kind == "revert":
        version = rng.randint(1, len(shots[first]))
        return f"revert {first} {version}", lambda: shots[first].append(shots[first][version - 1])

    last = cut[min(at + rng.randrange(60), len(cut) - 1)] if kind == "ripple" else first
    delta = [rng.uniform(-0.01, 0.01) for _ in range(10)]  # Too small to reach a bound.

    def apply():
        for name in cut[cut.index(first):cut.index(last) + 1]:
            versions = shots[name]
            versions.append([value + amount for value, amount in zip(versions[-1], delta)])

    names = f"{first} {last}" if kind == "ripple" else first
    options = "--slope {},{},{} --offset {},{},{} --power {},{},{} --saturation {}".format(*delta)
    return f"{kind} {names} {options}", apply


def kill_a_session():
    changes = [random_change() for _ in range(CHANGES_PER_SESSION)]
    with open("input", "w") as file:
        file.writelines(command + "\n" for command, _ in changes)

    with open("input") as file:
        session = subprocess.Popen(program + ["session"], stdin=file, stdout=subprocess.PIPE)
    confirmed = rng.randrange(1, CHANGES_PER_SESSION)
    for _ in range(confirmed):
        assert session.stdout.readline(), "the session ended early"
    session.kill()
    confirmed += session.stdout.read().count(b"\n")
    session.wait()

    for _, apply in changes[:confirmed]:
        apply()
    found = run("digest").strip()
    if found != digest() and confirmed < len(changes):
        changes[confirmed][1]()
    assert found == digest(), f"wrong grades after {confirmed} confirmed changes"


def ask_beside_changes():
    """Questions that overlap other runs' changes are all answered, each from a whole show."""
    changes = [random_change() for _ in range(60)]
    with ThreadPoolExecutor() as pool:
        writer = pool.submit(lambda: [run(*command.split()) for command, _ in changes])
        answers = set()
        while not writer.done():
            answers.add(run("digest").strip())
        writer.result()

    answers.discard(digest())
    for _, apply in changes:
        apply()
        answers.discard(digest())
    assert not answers, "a question was answered with grades that the show never had"


run("init")
cut.extend(f"sh{at}" for at in range(SHOTS))
shots.update((name, [NEUTRAL]) for name in cut)
run("session", lines=[f"add {name}" for name in cut])
for _ in range(KILLS):
    kill_a_session()
ask_beside_changes()

# The decimals that it prints read back as the exact bits.
for line, name in zip(run("list").splitlines(), cut, strict=True):
    values = [float(number) for word in line.split()[3::2] for number in word.split(",")]
    assert struct.pack("10d", *values) == struct.pack("10d", *shots[name][-1]), line

drills = run("session", lines=["crash", f"crash ripple sh0 sh{SHOTS - 1} --slope 0.1"]).splitlines()
assert [digest() in line for line in drills] == [True, True, False], drills
assert run("digest").strip() == digest()
