# Kept shows

Earlier releases wrote these logs, and every later one has to replay them to the same bits. Never
write them again, or change what the tests expect of them. For a new kind of record, add a new show.

- closed/ was given changes.txt, and its session ended normally.
- crashed/ was given the same, and then had a write torn, so the log moved to its other file. Next
  it got shots s0 to s149, `ripple d s149 --slope 0.1`, `adjust s140 --power 0.7` and
  `revert s149 1`. It ends with another torn write, which nothing has repaired.
- imported/ is closed/ after `import reel.ccc --add`, by the first release that could import.
- inserted/ is closed/ after late_shots.txt, by the first release that had `--after` and `--before`.
- bits.txt is `history --bits` for each of closed/'s shots.

Python's floats gave the same digests as those in src/kept.tests and test/kept_shows.sh.
