# Reviews

## 2027-01-07, at 4442eda

One bug, and a narrow one. No confirmed change was lost to a crash, and no grade shifted by a bit.

### Bug: a session confirms an import that the show doesn't have, after a copy over its folder

```sh
grades film init
grades film add sh010
grades film export > old.ccc                      # a slope of 1
cp -r film newer
grades newer set sh010 --slope 2

(sleep 2; echo "import old.ccc") | grades film session --strict &
sleep 1
cp newer/* film/                                  # while the session is open
wait $!
grades film show sh010
```

- **The right answer:** either sh010 ends with the file's slope of 1, or the session stops with 3.
  README.md says that an import leaves each shot that it names with its correction's bits, and
  NOTES.md has even an import that changes nothing fail when its grades may not be safe. A `set` in
  the import's place does stop with 3. Before this review, README.md didn't warn of this case.
- **What it did:** the session printed `import changed 0 of 1`, gave no warning, and exited with 0.
  `show` then printed `sh010 v2 slope 2,2,2 …`, so the farm would render the grade that the import
  was meant to replace. `rm -r film; cp -r newer film` in place of the `cp` does the same.

### For the owner to decide

Each of these was tried. All but the first are as README.md or NOTES.md says.

1. **Should a session's questions notice a copy over its folder?** In the case above, `show sh010`
   in the session answers v1 with exit code 0, while the command line answers v2. A farm that keeps
   a session open for questions would go on getting old grades after each new copy.
2. **Should a session that's ended by Ctrl-C, SIGTERM or a closed terminal protect its changes?**
   It counts as killed. After 100 adjustments and SIGINT, a copy with grades.0 cut to 8,192 bytes
   answered v56 for a shot at v101, with exit code 0. A later session that only asked questions
   didn't protect them either. A copy made beside a busy writer can lack such changes too.
3. **Should a grade inside an ignored element be refused?** With a `</Description>` misplaced after
   the SOPNode, a correction with a slope of 3 took its shot from 2 to a neutral 1, and the import
   exited with 0.
4. **Should a replaced log file keep the show's permissions?** In a show whose files had mode 644,
   a change replaced the lost grades.1 with one of mode 600. That would keep out a farm that runs as
   another user, though no other user was tried.
5. **Is the time to open a show with very many late shots acceptable?** With each shot added at the
   front, every command takes 0.5 s for 20,000 shots, and 23 s for 100,000.

### What else was tried

- 36,000 random lines against a new model in Python, comparing digests, `touched` and exports. They
  mixed late shots, ripples, reverts, imports and `crash`, with odd names, -0 and extreme floats.
- About 1,000 kills of real sessions, with two writers, two readers and a copier at once. No
  question failed, or saw an old grade or half an import.
- Logs that were cut, zeroed or had a bit flipped, with and without extent.grades. Also missing,
  empty and foreign files, a damaged extent, a limit on file size, and two `init`s at once.
- Shows reached through links or moved during a session, closed and full outputs, and `export`
  piped into `import`.
- 30,000 mutated XML files against Python's parser, an import of 700,000 corrections (3 s), XML a
  million levels deep, and a show of nine million versions (1 s to open).
- Three earlier releases, built from their commits. Their shows keep their digests, and each leaves
  a show with a late shot alone, and exits with 3.

Real power cuts weren't tried.

## 2027-01-07, a second review, at 5c5464b

The code is as it was for the first review, so that one's bug and questions stand. There's one more
bug. It has the same setup, a copy over an open session, and does more harm.

### Bug: after a copy over its folder, a session confirms one grade and the show replays another

```sh
grades film init
grades film add sh010
cp -r film review
grades film set sh010 --slope 1.1                 # each copy gets a change of its own
grades review set sh010 --slope 1.3

(sleep 2; echo "adjust sh010 --slope 0.5"; sleep 2) | grades film session --strict &
sleep 1
cp review/* film/                                 # while the session is open
sleep 2
grades film show sh010
wait $!
grades film show sh010
```

- **The right answer:** the session stops with 3 and saves nothing, as it does with 1.7 in place of
  1.3. By rules 1 and 2 in NOTES.md, a confirmed change survives with the same bits. README.md does
  say to close a session first, but warns only of old answers and of an import that changes nothing.
- **What it did:** the session confirmed v3 with a slope of 1.6, gave no warning, and exited with 0.
  The first `show` gave v3 a slope of 1.8, which nobody had made, with exit code 0. The second
  exited with 3, as the show was "incomplete".
- **With `kill -9 $!` in place of the `wait`,** nothing is ever refused. The show replays v3 as 1.8
  from then on, with exit code 0.
- **With 1.2 in place of 1.3,** the session confirms 1.6 and exits with 0, but the show no longer
  opens: "the journal is damaged". Deleting extent.grades doesn't help.
- **With another show as the copy,** a confirmed `set sh010` went to that show's sh020.
- **How often:** in 100 tries where each copy had one random change of slope, the session confirmed
  its change in 63, and left a show that didn't open in 61. In all 63, the two logs' records ended
  within a byte of each other. A copy that was simply newer or older stopped it in 200 of 200.

### For the owner to decide

1. **Should a session that's ending replace the extent.grades of a newer copy?** A session made one
   change. A copy with that change and 100 more, from a finished run, was put over its folder. The
   session then exited with 0, and took extent.grades back from 103 records to 3. With grades.0 cut
   to 8,192 bytes, that folder answered v56 for a shot at v102, with exit code 0, where the newer
   copy itself was refused. README.md names the gap of an older extent.grades, but not this cause.
2. **Should a change fail if extent.grades can't take the group of grades.0?** With files of mode
   660, and the change of group made to fail, as it would for a colorist who isn't in the farm's
   group, `add` exited with 0 and left extent.grades with mode 600. Its warning names no file. Every
   question has to read that file, so the farm would be kept out, though no other user was tried.
3. **Should a comment with a carriage return inside it be refused?** A script whose lines end in CR
   alone, and whose first line is a comment, counts as one comment. `session --strict` ran none of
   it, printed nothing, and exited with 0.

### What else was tried

- 4,458 runs of the built program with a system call made to fail, once or from then on, or with a
  kill at that call. They covered `init`, changes, an import, questions and `crash`, on whole, torn
  and recovered logs. Each left the show with all of the change or none, and it took the next one.
- 2,380 runs in which a question or a change was paused at one of its system calls, while other
  runs changed, recovered or read the show. None failed, lost a change or gave an old grade.
- 1,500 rounds of `crash` in one session, which leaked no open files and kept its lock, 2,100 more
  simulated crashes as a log grew, and 14 settings of $TMPDIR.
- 45,000 numbers at or just beside the midpoint of two floats, some of 1,500 digits or more. Each
  had Python's bits after an import, and kept them through `list` and an export.
- Folders and files with odd or non-UTF-8 names, shared folders, hard and symbolic links, and
  imports from pipes. `chmod`, `touch` and `tar` during a session, odd spaces in its lines, and the
  largest version numbers.
- Shows inside shows. All worked, but `init` exits with 3 in a folder that has a show named `from`.
- A show of 23,000 shots, 20,000 of them from one file each, with a shot of 125,000 versions. It
  opened in 0.25 s, and no question failed beside 150 changes in a row.

Real power cuts, network disks and other users still haven't been tried.
