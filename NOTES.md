# Notes

## Open questions about the spec
There are none.

## Rules that must always hold
1. After any crash the show opens, and every change that I was told is saved has the bits that it
   had before. A change that the crash interrupted, even an import, is there whole or not at all.
2. A ripple makes the same change to every shot in its range, and none to any other shot.
3. A revert gives me exactly the grade that the version had.
4. No change alters or removes an earlier version, and a refused change alters nothing.
5. No version of any shot has its power or saturation outside the show's bounds.
6. A new shot is exactly where I put it, and the other shots keep their order among themselves.
7. Two shows with the same shots in the same order, and the same versions, have the same digest,
   whichever way their shots were added.
8. A show that an earlier release wrote replays to the same bits and digest in every later one.
9. An export is exact or refused: any show that accepts it gets the same bits, and importing it
   into its own show changes nothing. Every name that `add` takes can be exported.
10. An import alters no shot that it doesn't name, and never passes over a grade's element: that's
    applied, or the file is refused.
11. A session never runs part of a line, and a strict one runs nothing after a refused line.
12. A show that has lost a change from a finished run is refused, within README.md's limits.
13. A session never confirms or answers anything from a show that a finished copy has changed, and
    never harms that copy, within README.md's limits.

## Other rules

### Grades and shots
- A shot starts at version 1, with a slope, power and saturation of 1 and an offset of 0.
- A show keeps its bounds for good, and they have to include 1. The defaults are 0.1 to 4 for power
  and 0 to 4 for saturation. Slope and offset have no bounds. Slopes and bounds may be negative.
- A change that would pass a bound is refused, and a ripple is refused whole. That holds even if it
  only passes by rounding: from a power of 1, `adjust --power -0.9` is refused at a bound of 0.1.
  `set` reaches a bound exactly.
- Values are 64-bit floats, and are printed with the fewest digits that read back exactly. A
  relative change adds, for all ten values. Sums round, so the opposite adjustment may not undo one.
- Versions are numbered for each shot, and ripples for the whole show. Every accepted change but an
  import adds a version, even if no value moves.
- A run of shots, in a ripple or an export, includes both ends, and goes by the order that `list`
  gives at the time. Shots can't be moved, renamed or removed.
- A plain `add` adds at the end. A shot that's added inside an earlier ripple's range doesn't get
  that ripple, and `touched` doesn't list it.
- A new shot's name is one printable word that doesn't start with a dash. It has no invisible
  characters, apart from the joiners inside Persian and Indic words, and none that XML forbids. A
  shot that got another name from an earlier release can still be graded, even by an import.
- Names are compared by their bytes. So `café` with its accent typed as one character, and as two,
  are two shots.
- If an `add` has both a name that's taken and an OTHER that's missing, its refusal names OTHER.

### Sessions
- One run at a time can change a show, and a second is turned away. A question is turned away only
  if writers spoil ten reads in a row.
- A session reads a line as the command line reads the same words, with no quoting. In both, giving
  an option two values is malformed.
- A session skips blank lines and those that start with `#`, even with no newline. It stops at once
  for anything that exits with 3. A carriage return at either end of a line counts as a space.
- A copy's first file is enough to stop a session, and so is removing one of the show's files. It
  stops at its next line that isn't skipped, even one that would be refused. If it has made no
  change and its input ends first, it ends as usual.
- A show counts as replaced when another folder takes its name. If its folder is only moved, a
  session still answers questions, but a change or a `crash` stops it. Either way, if the input ends
  first, the moved show gets its extent.grades.
- A `chmod` stops a session, with 3, only if it shuts the session's own user out of the folder.
- A simulated crash copies the log to $TMPDIR, or /tmp. If it can't, the session stops. A session
  that's killed during one leaves the copy there.

### The show's files
- A run is finished if it exits with 0, or with 1 for refused lines. If it changed the show, as
  `init` does, it first saves extent.grades, once, which needs permission to write in the folder. If
  it can't, it exits with 3 and its changes stand.
- A show doesn't open if a damaged record has a whole one after it. One whose extent.grades is
  damaged is refused as incomplete, even if its log is whole.
- A command that would change an incomplete show may repair the log's torn end before it refuses.
- A change replaces a lost grades.0 or grades.1 only if a copy of the other, in $TMPDIR or /tmp,
  replays to the whole show. Otherwise it names the lost file, and leaves the folder as it was. An
  empty file with no extent.grades beside it is no show, since an interrupted `init` can leave one.

### ASC CDL files
- Giving an export only one end of a run is malformed. A show with no shots exports an empty
  collection. A slope or saturation of -0 isn't below 0, so it's exported.
- FILE can be anywhere that the user can read, and is found from the working folder. In a session
  its name can't have a space. It's read as UTF-8, whatever encoding it declares.
- Description, InputDescription, ViewingDescription and MediaRef are ignored anywhere inside the
  root, and so is an element's prefix, even if it isn't declared. Any other text that isn't in a
  value is refused.
- A grade's elements, which are refused at any depth in an ignored one, are ColorCorrection,
  ColorCorrectionRef, SOPNode, SatNode, SATNode, Slope, Offset, Power and Saturation.
- A correction's nodes, and a node's values, can come in any order. A ColorDecision can hold any
  number of corrections. An empty id counts as missing.
- An import compares bits, so a shot with an offset of 0 gains a version from one of -0.
- With `--add`, a new id or an `--as` that `add` wouldn't take is refused with 1.
- An import that changes no shot isn't logged, and its run doesn't count as changing the show.
  Simulating a crash during one gives the current grades both times. If the disk has no room to
  repair the log after a crash, it fails as any change does, since those grades may not be safe.
