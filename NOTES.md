# Notes

## Open questions about the spec
- **Is a change that would pass a bound refused, or cut short at the bound?** It's refused, and a
  ripple is refused as a whole. Cutting it short would give some shots of a ripple a different
  change from the rest, and the spec says that they all get one.
- **Who declares the bounds?** The spec gives no numbers, so each show declares its own when it's
  created, and keeps them for good. The defaults are 0.1 to 4 for power and 0 to 4 for saturation.
- **Does a relative change add or multiply?** It adds, for all ten values.
- **What's a run of shots?** Those from one shot to another, both included, in the order that they
  were added. The spec has no editing of the cut, so shots can't be moved, renamed or removed.

## Rules that must always hold
1. A change that I was told is saved survives any crash, and a change that the crash interrupted is
   there completely or not at all.
2. After a crash, every version of every shot has the same bits that it had before.
3. A ripple makes the same change to every shot in its range, and none to any other shot.
4. A revert gives me exactly the grade that the version had.
5. No change alters or removes an earlier version, and a refused change alters nothing.
6. No version of any shot has its power or saturation outside the show's bounds.
