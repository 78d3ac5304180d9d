# Notes

## Open questions about the spec
- Does a show count as replaced if its folder is moved away, and another takes the name? It does for
  now, as the farm would read the other. The session exits with 3, but if its input ends first, the
  moved show still gets its extent.grades.
- Should a `chmod` that shuts a session's own user out of the folder stop it? It does for now, with
  3, since it could no longer keep rule 16. One that only shuts it out of the files doesn't.

## Rules that must always hold
1. A change that I was told is saved survives any crash, and a change that the crash interrupted is
   there completely or not at all.
2. After a crash, every version of every shot has the same bits that it had before.
3. A ripple makes the same change to every shot in its range, and none to any other shot.
4. A revert gives me exactly the grade that the version had.
5. No change alters or removes an earlier version, and a refused change alters nothing.
6. No version of any shot has its power or saturation outside the show's bounds.
7. A show that an earlier release wrote replays to the same bits and the same digest in every
   later one.
8. A session never runs part of a line, and a strict one runs nothing after a refused line.
9. A show that has lost a change from a finished run is refused, within the limits that README.md
   gives, and one that only crashed always opens.
10. An export is exact or refused: any show that accepts it gets the same bits, and importing it
    into its own show changes nothing.
11. An import is there whole or not at all, through any crash, and alters no shot that it doesn't
    name.
12. A new shot is exactly where I put it, and the other shots keep their order among themselves.
13. Two shows with the same shots in the same order, and the same versions, have the same digest,
    whichever way their shots were added.
14. An import never passes over a grade's element: it's applied, or the file is refused.
15. Every name that `add` takes can be exported.
16. A session never confirms or answers anything from a show that a finished copy has changed, and
    never harms that copy, within the limits that README.md gives.

## Other rules
- Each show declares its bounds when it's created, and keeps them for good. The defaults are 0.1 to
  4 for power and 0 to 4 for saturation. Negative slopes and bounds are stored as given.
- A change that would pass a bound is refused, and a ripple is refused whole. That holds even if it
  only passes by rounding: from a power of 1, `adjust --power -0.9` is refused at a bound of 0.1.
  `set` reaches a bound exactly.
- A relative change adds, for all ten values.
- A run of shots goes from one to another, both included, in the order that `list` gives at the
  time. Shots can't be moved, renamed or removed.
- A shot that's added inside an earlier ripple's range doesn't get that ripple, and `touched`
  doesn't list it.
- If an `add` has both a name that's taken and an OTHER that's missing, its refusal names OTHER.
- Names are compared by their bytes. So `café` with its accent typed as one character, and as two,
  are two shots.
- A shot starts at version 1, with a slope, power and saturation of 1 and an offset of 0. So
  declared bounds have to include 1.
- Versions are numbered for each shot, and ripples for the whole show. Every accepted change but an
  import adds a version, even if no value moves.
- Slope and offset have no bounds, but have to stay finite.
- Values are 64-bit floats, and are printed with the fewest digits that read back exactly. Sums
  round, so the opposite adjustment may not undo a change to the last bit. `revert` does.
- A new shot's name is one printable word that doesn't start with a dash. It has no invisible
  characters, apart from the joiners inside Persian and Indic words, and none that XML forbids. A
  shot that got another name from an earlier release can still be graded.
- One run at a time can change a show, and a second is turned away. Questions are answered while a
  session is open, and one is turned away only if writers spoil ten reads in a row.
- A question may see a change that's still being saved, since the farm needs answers during a
  session. If the disk then refuses that change, its version number goes to the next one.
- A session reports a refused or malformed line, carries on, and exits with 1. With `--strict` it
  stops at that line, and the earlier changes stay saved.
- A session reads a line as the command line reads the same words, with no quoting. In both, giving
  an option two values is malformed.
- A session skips blank lines and those that start with `#`. It stops at once for anything that
  exits with 3. A carriage return before a line's first word, or after its last, counts as a space.
- Removing one of an open show's files stops a session as a copy does, and so does a copy's first
  file. It stops at its next line that isn't skipped, even one that would be refused. If it has made
  no change and its input ends first, it ends as usual.
- A session whose folder is moved, with nothing put in its place, still answers questions and saves
  its extent.grades there. A change or a `crash` stops it.
- A simulated crash copies the log to $TMPDIR, or /tmp. If it can't, the session stops. A session
  that's killed during one leaves the copy there.
- Damage to a record that has a whole one after it is reported, and the show doesn't open.
- A run is finished if it exits with 0, or with 1 for refused lines. If it changed the show, as
  `init` does, it first saves extent.grades, once. If it can't, it exits with 3 and its changes
  stand.
- A show whose extent.grades is damaged is refused as incomplete, even if its log is whole.
- A command that would change an incomplete show may repair the log's torn end before it refuses.
- Only one of grades.0 and grades.1 holds the log at a time. If that one is lost, every command
  names it, and leaves the folder as it was. If the other is, questions name it and fail until a
  change or a session has replaced it.
- To tell which of the two was lost, a change replays a copy of the other in $TMPDIR, or /tmp. If it
  can't, or that isn't the whole show, it names the lost file and stops. An empty file with no
  extent.grades beside it is no show, since an interrupted `init` can leave one.
- Saving extent.grades needs permission to write in the folder.
- An export's range follows a ripple's rules, and giving only one end is malformed. A show with no
  shots exports an empty collection. A slope or saturation of -0 isn't below 0, so it's exported.
- An import reads its file as UTF-8, whatever encoding it declares. An element's prefix is
  ignored, even if it isn't declared.
- Description, InputDescription, ViewingDescription and MediaRef are ignored anywhere inside the
  root, with all that they hold, unless that includes a grade's element. Any other text that isn't
  in a value is refused.
- A correction's nodes, and a node's values, can come in any order. A ColorDecision can hold any
  number of corrections. An empty id counts as missing.
- An import compares bits, so a shot with an offset of 0 gains a version from one of -0.
- With `--add`, an id or an `--as` that `add` wouldn't take is refused with 1, unless the show
  already has that shot.
- An import that changes no shot isn't logged, and its run doesn't count as changing the show.
  Simulating a crash during one gives the current grades both times. If the disk has no room to
  repair the log after a crash, it fails as any change does, since those grades may not be safe.
- FILE is found from the working folder. In a session its name can't have a space.
