# Shot Grade Ledger

`grades` keeps every version of every shot's slope, offset, power and saturation for a show. It logs
each change to disk before confirming it, and replaying the log after a crash gives the same grades,
bit for bit.

Build it with `stet release -o out/grades`, and put out/ on your PATH.

## Using it

A show is a folder, here `film`.

```sh
grades film init --power 0.5,2 --saturation 0,2   # declare the bounds, or leave them out
grades film add sh010
grades film add sh020
grades film set sh010 --slope 1.1,1,0.9           # red, green, blue. One number sets all three
grades film adjust sh010 --saturation -0.1        # add to what's there
grades film ripple sh010 sh020 --offset 0.02      # add to every shot from the first to the last
grades film revert sh010 2                        # version 2's grade, as a new version

grades film show sh010                            # its grade now
grades film show sh010 3 --bits                   # at version 3, as bit patterns
grades film list                                  # every shot's grade
grades film history sh010
grades film compare sh010 2 4                     # side by side
grades film touched 1                             # the shots that ripple 1 touched
grades film digest                                # equal on two copies that have the same versions
```

A session takes the same commands from standard input, and replays the log only once. It can also
simulate crashes, which it does on a scratch copy of the log, so the show isn't changed.

```sh
grades film session <<END
adjust sh020 --power 0.1
# A kill between two changes:
crash
# Power cuts halfway through writing this change, and just after:
crash ripple sh010 sh020 --slope 0.05
END
```

Every line has to end with a newline. A last line without one may have been cut short, so it's
refused and not run, unless it's blank or a comment. CR LF will do, but a carriage return alone
won't: a line that has one between two of its words is refused, even if it's a comment.

A session reports a refused or malformed line, carries on, and exits with 1. In a script, use
`session --strict`, which stops at that line, so that no later one works on a version that you
didn't mean. The earlier changes stay saved.

The exit code is 1 if a command was refused, 2 for a malformed command line, and 3 if the disk or
the output failed, the show is damaged, incomplete, in use or replaced, or a simulated crash gave
other grades. [NOTES.md](NOTES.md) has the choices that were made where the spec is silent.

Questions are answered while a session is open, and may see a change that it's still saving. If the
disk then refuses that change, it's taken back, and the next one gets its version number. So a grade
is only final once the run that made it has confirmed it.

## Adding a late shot

```sh
grades film add sh015 --after sh010               # directly after sh010
grades film add sh005 --before sh010              # directly before it, here as the new first shot
```

A plain `add`, and `import --add`, add at the end. `list`, `export`, `digest` and a run of shots
from FIRST to LAST all go by the new order. A late shot starts neutral, even inside the range of an
earlier ripple. The options work in a session and after `crash`, and can't move a shot that the show
already has.

**An earlier release can't open a show once a shot has been added with `--after` or `--before`,**
even at the end, so upgrade the farm first. It exits with 3, and the show keeps all of its changes.
An `add` that's plain, refused or only simulated by `crash` doesn't have that effect.

**Very many late shots slow opening,** and so every command that isn't in a session. Each costs time
in proportion to the number of shots: 3,000 of them added 0.06 s to a show of 3,000. With every shot
added before all of the others, a show of 20,000 opened in 0.6 s, and one of 100,000 in 19 s. So add
a whole reel in order, with a plain `add`.

## Exchanging ASC CDL files

```sh
grades film export > film.ccc                     # every shot's current grade
grades film export sh010 sh020 > reel1.ccc        # or a run of shots
grades film import reel1.ccc                      # each correction, to the shot that its id names
grades film import dailies.cdl --add              # and add the shots that the show lacks
grades film import A001C003.cc --as sh010         # a file's one correction, whatever its id
```

An export is exact, or it's refused and prints nothing. ASC CDL can't hold a slope or saturation
below 0, a power of 0 or less, or a name that XML forbids. `add` refuses such a name, so only a shot
from an earlier release can have one.

An import reads a .cc, .ccc or .cdl file in UTF-8, from anywhere that you can read. A correction
gives all ten values, and **a missing SOPNode or SatNode means neutral ones.** A shot that already
has those bits gains no version. The whole file is one change, so a single problem refuses all of
it, and the show never needs the file again. Both commands work in a session, as does
`crash import FILE`.

Descriptions and MediaRef are ignored, but a file is refused if one of them holds, at any depth, a
ColorCorrection, ColorCorrectionRef, SOPNode, SatNode, SATNode, Slope, Offset, Power or Saturation.

**A release from before `import` can't open a show that has one,** so upgrade the farm first. It
exits with 3, and the show keeps all of its changes. An export, or an import that's refused or
changes no shot, doesn't have that effect. This release opens every earlier one's shows.

## Copying a show

**Copy the whole folder.** The log is in grades.0 and grades.1, and extent.grades says how far it
had got when the last run that changed the show finished. If a copy's log lacks any change up to
there, every command exits with 3 and says that the show is incomplete, or that its log is damaged
or missing. That lasts until you copy the whole folder again. Have extent.grades copied first, as it
is by a tool that goes in order of name.

Only one of grades.0 and grades.1 holds the log at a time. If that one is missing, every command
names it and leaves the folder alone, so that you can put it back. If the other is, questions name
it, and the next change or session replaces it.

These losses still go unnoticed, so compare digests when it matters:

- Any from a folder with no extent.grades, such as a copy that stopped before it got to that file.
  An earlier release's show has none until its next change.
- Changes made since the last run that changed the show and finished: by a session that's still
  open, a run that was killed or exited with 3, or an earlier release. The next such run covers
  them. **A session that's ended by a signal counts as killed,** as with Ctrl-C, SIGTERM or a closed
  terminal. So end one by ending its input, with Ctrl-D at a terminal.
- Those that an older extent.grades doesn't cover, as when the whole folder is an older copy.

If there's no better copy, **accept the loss by deleting extent.grades.** The show then opens with
the changes that are whole, unless its log is damaged too, and is protected again from its next
change. New changes reuse the lost version numbers, so replace every other copy, and check what was
rendered from them.

### Copying over an open session

Once a copy has overwritten or replaced any of the show's files, or its folder, the session's next
command prints nothing, says that the show was "replaced", and exits with 3. A session that has made
a change does the same if its input ends first. The folder keeps the copy's grades and the copy's
extent.grades. A copy with the same contents may stop a session too, and so may `touch`. Other runs'
questions, reading the folder and `chmod` don't.

It's still best to **close a session before you copy over its folder,** because of these limits:

- A copy that lands during a command, or while a run is opening the show or ending, isn't noticed
  until the next command, if there is one. The one under way may give an old answer or be confirmed,
  and what it writes may damage the copy. So if the session was busy, copy the folder again.
- A session goes by each file's identity, size and times. It can miss such a copy altogether if that
  brings no new extent.grades. On a disk with a coarse clock, it can also miss one that keeps each
  file's size, and lands within a tick of that file's last write.
- A session whose own user may no longer look in the folder can't tell, so it stops with 3.

## Letting the farm in

A show's folder and files start out private to their owner. A question has to read grades.0,
grades.1 and extent.grades, so if the farm runs as another user, here in the group `farm`:

```sh
chgrp -R farm film && chmod -R g+rX film
```

That doesn't stop an open session. **Run it again after either of these,** which keep the farm out:

- A change has replaced a lost grades.0 or grades.1. The new file starts out private.
- A run couldn't give extent.grades the group of grades.0, whose permissions it takes each time it's
  saved. It's then private, though the run only warns, and exits with 0. That happens after each
  change by someone who isn't in that group, so add them to it.

## What's proved

These hold for a show, whatever changes it's given:

- No version of any shot has a power or a saturation outside the show's bounds, or a value that
  isn't finite.
- A ripple gives each shot in its range one new version, which is its last grade plus the ripple's
  change, and leaves every other shot as it was. The show's record of which shots it touched has
  exactly those, whatever shots are added later.
- A new shot starts neutral, directly after or before the shot that was named, or else at the end.
  Every other shot is left as it was, and no change alters their order among themselves.
- Two shows have the same digest if they have the same shots in the same order, with the same
  histories, whichever way those shots were added. **That different grades give different digests is
  only tested,** and so is that a digest ignores which kind of change made a version.
- A revert adds a version with exactly the bits of the chosen one.
- An import leaves each shot that it names with exactly its correction's bits, and every other shot
  as it was. A shot gains one version if its bits differ, and none if they don't. The only shots
  that it adds are ones that it names, and each starts neutral.
- No change alters or removes an earlier version, and a refused change alters nothing.
- A change is refused only for one of these reasons:
  - It would break a bound, or make a value that isn't finite.
  - It needs a shot or a version that doesn't exist, or its range runs backward.
  - It adds a name that's taken, or imports one twice.
  - The log can't save it, or the run can't be sure that its show hasn't been replaced.
- A run makes a change if and only if the log accepts it, and gives it to the log at most once. If
  the disk fails, the log may keep a change without accepting it, and the run then warns of that.
  The warning is only tested.
- Only changes and bounds are added to the log.
- Replaying the records of a show's bounds and changes, in order, gives that same show, bit for bit.
- A log with fewer changes than extent.grades counts never passes for complete, and a run counts a
  change only once the log has accepted it. That the right count is saved in that file, and is the
  one that a later run checks, is only tested.

These hold for a command, once its words and any file that it names have been read:

- It makes the change that it asks for, once: on the shots that it names, with the values that it
  gives, and with a shot's other values left alone. If the show allows that change, the command's
  own checks don't refuse it. A question never becomes a change.
- An import adds a shot only with `--add`, and only under a name that `add` would take.
- Nothing is printed to confirm a change until the log has accepted it, apart from an import that
  changes no shot, which needn't be logged.
- An export is refused if and only if ASC CDL can't hold one of its shots, and the refusal is about
  the first such shot. A name that `add` takes is never the cause. Finding the shots in its range,
  and which characters XML forbids, are only tested.
- `init` logs the bounds that it's given, and the usual ones for any that are left out.
- A session doesn't go on to its next line once a simulated crash has reported other grades.
- A strict session doesn't go on to its next line once one has been refused.
- A line with no newline is never run.
- A line with a carriage return between two of its words is never run, or skipped as a comment.
- A session doesn't answer, save or confirm a line until it has looked for a copy over its show, and
  found none. It looks at the files again before it saves extent.grades. **That looking finds a copy
  is only tested,** and the other proofs are about the show as a run holds it in memory.

The proofs stop at the log's library, at the words that are typed, at the XML that's read and at the
text that's printed. Checking a change and applying it in memory are proved not to panic. Elsewhere,
indexes and sums are checked as the program runs, and one that failed would stop it with exit code
101.

## What's only tested

- That opening a show replays every confirmed record in order after a crash. The tests try kills,
  power cuts, torn writes and failing disks in simulation, and kill the real program in long
  sessions.
- That a show from an earlier release keeps its bits. The proof of replay is about one release, so
  the logs in [test/kept](test/kept/README.md) are replayed by each new one.
- That a damaged record is noticed. One of those logs has a bit flipped in every byte of its
  changes.
- That a show that has lost a change from a finished run is refused, and that no crash, failed write
  or question beside a writer causes that refusal.
- That a session notices a copy over its show, however it's made, and leaves it as it is. Also that
  questions, reading and `chmod` don't stop one.
- That `init` leaves an existing show alone, and so does any command if the log's file is missing.
- Reading commands, and that a session reads a line as the command line reads the same words.
- That a session splits its input into the right lines and skips no command, and that it simulates
  a change, instead of making it, just when the line starts with `crash`.
- That a neutral grade has a slope, power and saturation of 1, and an offset of 0.
- That a question is answered about the right shot, version or ripple, and all that's printed,
  including the digest and the order of a list or an export. The tests compare the whole program
  with two independent models.
- Reading and writing ASC CDL, and so that an export reads back with the same bits. The tests try
  floats of every size, and check 20,000 exported grades with Python's XML parser.
- That an import never passes over a grade's element, wherever an ignored one starts and ends.
- That an import adds shots in its file's order, and is there whole or not at all after a crash.
- That a simulated crash tears a write, judges the result rightly and leaves the show's files alone.
- The exit codes.
- Two runs at once, and that questions are answered while other runs make changes.

## The code

| Folder | Layer |
|-|-|
| src/grade | The arithmetic of grades, and their bounds |
| src/ledger | The engine: shots, versions, the log, its extent, the digest and simulated crashes |
| src/session | The commands, what they print, and ASC CDL files |

All versions are held in memory. A show with 3,000 shots, 100,000 changes and a million versions
had a 15 MB log, and opened in 0.2 s and 140 MB. Importing or exporting 20,000 corrections took
0.2 s at most.
