# Shot Grade Ledger

`grades` is for colorists who grade a film or a series, and whose render farm and client's review
copy have to match exactly. It keeps every version of each shot's slope, offset, power and
saturation. It logs each change before confirming it, so a crash neither loses work nor shifts a
grade by a bit.

Build it with `stet release -o out/grades`, and put out/ on your PATH.

## Grading a show

A show is a folder, here `film`. These examples run in order from an empty folder. The "journal:"
line from `init` is harmless, and only says that the show is new.

```console
$ grades film init --power 0.5,2 --saturation 0,2   # the bounds, which are optional
journal: grades wasn't in film, so a new empty one was created there
$ grades film add sh010
sh010 v1 slope 1,1,1 offset 0,0,0 power 1,1,1 saturation 1
$ grades film add sh020
sh020 v1 slope 1,1,1 offset 0,0,0 power 1,1,1 saturation 1
$ grades film set sh010 --slope 1.1,1,0.9           # red, green and blue
sh010 v2 slope 1.1,1,0.9 offset 0,0,0 power 1,1,1 saturation 1
$ grades film ripple sh010 sh020 --offset 0.02      # adds to each shot in the run
ripple 1 touched 2 shots
$ grades film revert sh010 2
sh010 v4 slope 1.1,1,0.9 offset 0,0,0 power 1,1,1 saturation 1
$ grades film add sh015 --after sh010               # a late shot, which starts neutral
sh015 v1 slope 1,1,1 offset 0,0,0 power 1,1,1 saturation 1
$ grades film show sh020
sh020 v2 slope 1,1,1 offset 0.02,0.02,0.02 power 1,1,1 saturation 1
```

`adjust` adds to one shot's values, and `show sh010 2 --bits` gives an earlier version's exact bits.
The other questions are `list`, `history`, `compare`, `touched` and `digest`, and `grades --help`
describes them all. Copies with the same digest match:

```console
$ cp -R film review
$ test "$(grades film digest)" = "$(grades review digest)" && echo same
same
```

The exit code is 1 for a refused command, and 2 for a malformed one. It's 3 if the disk or the
output failed, if the show is damaged, incomplete, in use or replaced, or if a simulated crash gave
other grades. [NOTES.md](NOTES.md) has the finer rules.

### Sessions

A session takes the same commands from standard input, and replays the log only once. In one,
`crash` simulates a kill, and `crash` before a change simulates power cuts during it. Neither alters
the show.

```console
$ printf 'adjust sh020 --power 0.25\ncrash\n' | grades film session
sh020 v3 slope 1,1,1 offset 0.02,0.02,0.02 power 1.25,1.25,1.25 saturation 1
crash: replayed to the current grades, bit for bit (c92e3fbe97e2f4b12f8ff761b1b5b470bde348262d03393eef7fd6258278613a)
```

A session reports a refused or malformed line, carries on, and exits with 1. In a script, use
`session --strict`, which stops there and keeps the earlier changes. A command that doesn't end with
LF or CR LF is refused. So is any line with a carriage return between its words, even a comment.

Other runs can ask questions during a session, and may see a change that the disk then refuses. The
next change gets that version number, so a grade is only final once its run has confirmed it.

### Exchanging ASC CDL files

```console
$ grades film export sh015 sh020 > reel.ccc         # or every shot, if none is named
$ grades review import reel.ccc
sh020 v3 slope 1,1,1 offset 0.02,0.02,0.02 power 1.25,1.25,1.25 saturation 1
import changed 1 of 2
```

An export is exact, or it's refused and prints nothing. ASC CDL can't hold a slope or saturation
below 0, a power of 0 or less, or a name that XML forbids.

An import reads a .cc, .ccc or .cdl file in UTF-8, and gives each correction to the shot that its id
names. `--add` adds missing shots at the end, and `--as SHOT` names the shot for a file's only
correction. **A missing SOPNode or SatNode means neutral values.** One problem refuses the whole
file, as does any element of a grade inside a description or a MediaRef. The show never needs the
file again.

## Limits and recovery

### Copying a show

**Copy the whole folder, with extent.grades first,** as a tool that goes by name does. That file
says how far the log had got when the last run that changed the show finished. If the log falls
short of that, every command exits with 3 until you copy the folder again.

If there's no better copy, **accept the loss by deleting extent.grades.** Unless its log is damaged
too, the show opens with the changes that are whole, and its next change protects it again. New
changes reuse the lost version numbers, so replace every other copy, and check what was rendered.

The log is in either grades.0 or grades.1. If that file is missing, every command names it and
leaves the folder alone, so that you can put it back. If the other is, questions name it, and the
next change or session replaces it.

Some losses go unnoticed, so compare digests when it matters:

- A folder with no extent.grades is unprotected, and an older one only covers the older changes.
- Changes by an open session, an earlier release, or a run that was killed or exited with 3 are
  unprotected until a later run changes the show and finishes. **Ctrl-C, SIGTERM and a closed
  terminal count as kills,** so end a session by ending its input, with Ctrl-D.

### Copying over an open session

**Close a session before you copy over its folder.** If you don't, its next command says that the
show was "replaced" and exits with 3, leaving the copy alone. A session that has made a change does
the same when its input ends. An identical copy or a `touch` may stop it too, but reading doesn't.
The check has these limits:

- A copy that lands during a command, or while a run is opening or ending, isn't noticed until the
  next command. The one under way may give an old answer, or be confirmed and damage the copy. So if
  the session was busy, copy the folder again.
- It goes by each file's identity, size and times. It can miss such a copy altogether if that brings
  no new extent.grades. On a disk with a coarse clock, it can also miss one that keeps each file's
  size, and lands within a tick of the last write.
- A session whose own user is shut out of the folder can't tell, so it stops with 3.

### Letting the farm in

A show starts out private, and a question has to read all three of its files. If the farm is another
user, in the group `farm`, run `chgrp -R farm film && chmod -R g+rX film`, which doesn't stop a
session. Run it again in these cases:

- A change has replaced a lost grades.0 or grades.1, since the new file is private.
- Someone outside the group has made a change. Their run can't give extent.grades the group of
  grades.0, so it leaves that file private, warns, and exits with 0. Add them to the group.

### Earlier releases

This release opens every earlier one's shows, which get an extent.grades at their next change. But
**upgrade the farm before you use either of these,** since a release from before it then exits with
3, though the show keeps all of its changes:

- An `import` that changes a shot.
- An `add` with `--after` or `--before`, even at the end of the show.

An export, or a change that's refused or only simulated, doesn't have that effect.

### Size

All versions are held in memory. A show with 3,000 shots and a million versions had a 15 MB log, and
opened in 0.2 s and 140 MB. Importing or exporting 20,000 corrections took 0.2 s.

Very many late shots slow every opening, so add a whole reel in order with a plain `add`. With each
shot added at the front, a show of 20,000 opened in 0.6 s, and one of 100,000 in 19 s.

## What's proved

These hold for a show in memory, whatever changes it's given:

- Every value is finite, and every power and saturation is within the show's bounds.
- A ripple adds its change to each shot in its range and to no other, and the show remembers exactly
  those shots.
- A revert adds a version with exactly the bits of the chosen one.
- A new shot starts neutral where it was asked to be, and the other shots keep their order.
- An import gives each shot that it names its correction's bits, with a new version only if they
  differ, and leaves every other shot alone. Any shot that it adds starts neutral.
- No change alters or removes an earlier version, and a refused change alters nothing.
- A change is refused only if it breaks a bound, isn't finite, needs a missing shot or version, has
  a backward range, adds a name that's taken or imports one twice. Otherwise only the log, or the
  look for a copy, can stop it.
- Shows with the same shots and histories, in the same order, have the same digest.

These hold for the log:

- It's given only bounds and changes. A run gives it each change at most once, and makes that change
  if and only if the log accepts it.
- Replaying those records in order gives the same show, bit for bit.
- A run counts a change only once the log has accepted it, and a log with fewer changes than the
  count that it's checked against never passes for complete.

These hold for a command, once its words and any file have been read:

- It makes exactly the change that it asks for, once, and doesn't refuse one that the show allows.
  A question never becomes a change.
- No change is confirmed until the log has accepted it, apart from an import that changes no shot.
- `init` logs the bounds that it's given, and the usual ones for the rest.
- An import adds a shot only with `--add`, and only under a name that `add` would take.
- An export is refused if and only if ASC CDL can't hold one of its shots, and the refusal is about
  the first. A name that `add` takes is never the cause.
- A session never runs a line that lacks its newline, and never runs or skips one with a carriage
  return between its words.
- A session stops once a simulated crash gives other grades, and a strict one after a refusal.
- A session looks for a copy before it answers, saves or confirms a line. It looks at the files
  again before it saves extent.grades.

Checking a change and applying it in memory never panic. Elsewhere, indexes and sums are checked as
the program runs, and a failure would exit with 101.

## What's only tested

The proofs stop at the log's library, and at the text that's read and printed. Tests cover the rest,
and compare the whole program with two independent models.

- **Crashes.** Every confirmed change is replayed, and an interrupted one is whole or absent, after
  simulated power cuts and disk faults, and real kills. A run warns if a failed change may have been
  saved. `crash` tears a write, judges the result rightly and leaves the show alone.
- **Losses.** The right count is saved in extent.grades and checked later, and no crash causes a
  false alarm. A damaged record is noticed. A missing log, or a second `init`, leaves a show alone.
- **Copies.** The look for a copy finds one, and isn't fooled by questions, reading or `chmod`.
- **Other runs.** Two runs at once act as if they took turns, and questions are answered meanwhile.
- **Earlier releases.** The shows in [test/kept](test/kept/README.md) keep their bits.
- **Commands.** Words, lines and `crash` are read rightly, and no command is skipped. The answers,
  their order, the exit codes and the values of a neutral grade are right.
- **Digests.** Different grades give different digests, and the kind of change doesn't matter.
- **ASC CDL.** An export has the right shots and only characters that XML allows, and reads back
  with the same bits. An import adds shots in its file's order, and never passes over a grade.

## The code

| Folder | Layer |
|-|-|
| src/grade | The arithmetic of grades, and their bounds |
| src/ledger | The engine: shots, versions, the log, its extent, the digest and simulated crashes |
| src/session | The commands, what they print, and ASC CDL files |

Tests of the whole program are in src/, by subject, and the scripts in test/ run the built program.
