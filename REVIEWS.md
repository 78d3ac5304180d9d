# Reviews

## 2027-01-07, at 4442eda

One bug, and a narrow one. No confirmed change was lost to a crash, and no grade shifted by a bit.

### Bug: a session confirms an import that the show doesn't have, after a copy over its folder

```sh
grades film init
grades film add sh010
grades film export > old.ccc                      # a slope of 1
cp -r film newer
grades newer set sh010 --slope 2

(sleep 2; echo "import old.ccc") | grades film session --strict &
sleep 1
cp newer/* film/                                  # while the session is open
wait $!
grades film show sh010
```

- **The right answer:** either sh010 ends with the file's slope of 1, or the session stops with 3.
  README.md says that an import leaves each shot that it names with its correction's bits, and
  NOTES.md has even an import that changes nothing fail when its grades may not be safe. A `set` in
  the import's place does stop with 3. Before this review, README.md didn't warn of this case.
- **What it did:** the session printed `import changed 0 of 1`, gave no warning, and exited with 0.
  `show` then printed `sh010 v2 slope 2,2,2 …`, so the farm would render the grade that the import
  was meant to replace. `rm -r film; cp -r newer film` in place of the `cp` does the same.

### For the owner to decide

Each of these was tried. All but the first are as README.md or NOTES.md says.

1. **Should a session's questions notice a copy over its folder?** In the case above, `show sh010`
   in the session answers v1 with exit code 0, while the command line answers v2. A farm that keeps
   a session open for questions would go on getting old grades after each new copy.
2. **Should a session that's ended by Ctrl-C, SIGTERM or a closed terminal protect its changes?**
   It counts as killed. After 100 adjustments and SIGINT, a copy with grades.0 cut to 8,192 bytes
   answered v56 for a shot at v101, with exit code 0. A later session that only asked questions
   didn't protect them either. A copy made beside a busy writer can lack such changes too.
3. **Should a grade inside an ignored element be refused?** With a `</Description>` misplaced after
   the SOPNode, a correction with a slope of 3 took its shot from 2 to a neutral 1, and the import
   exited with 0.
4. **Should a replaced log file keep the show's permissions?** In a show whose files had mode 644,
   a change replaced the lost grades.1 with one of mode 600. That would keep out a farm that runs as
   another user, though no other user was tried.
5. **Is the time to open a show with very many late shots acceptable?** With each shot added at the
   front, every command takes 0.5 s for 20,000 shots, and 23 s for 100,000.

### What else was tried

- 36,000 random lines against a new model in Python, comparing digests, `touched` and exports. They
  mixed late shots, ripples, reverts, imports and `crash`, with odd names, -0 and extreme floats.
- About 1,000 kills of real sessions, with two writers, two readers and a copier at once. No
  question failed, or saw an old grade or half an import.
- Logs that were cut, zeroed or had a bit flipped, with and without extent.grades. Also missing,
  empty and foreign files, a damaged extent, a limit on file size, and two `init`s at once.
- Shows reached through links or moved during a session, closed and full outputs, and `export`
  piped into `import`.
- 30,000 mutated XML files against Python's parser, an import of 700,000 corrections (3 s), XML a
  million levels deep, and a show of nine million versions (1 s to open).
- Three earlier releases, built from their commits. Their shows keep their digests, and each leaves
  a show with a late shot alone, and exits with 3.

Real power cuts weren't tried.
