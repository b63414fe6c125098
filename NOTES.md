# Notes

## Rules that must always hold
1. A parent is a hole (NaN) exactly when all of its children are holes.
2. A parent's coverage is the number of real cells of the original raster beneath it.
3. A parent is never below the smallest of its present children, or above the largest.
4. A parent is the mean of its children, each weighted by its coverage, rounded to 16 bits once.
5. Each level's width and height are the previous level's halved and rounded up, down to 1 by 1.
6. My raster is never changed, and a run that fails never leaves me half a pyramid.
7. Every byte of a saved pyramid was written by its build, once.
8. A build never replaces anything of mine but an empty file or a pyramid.
9. A build succeeds only if its raster has no infinite cell, so every cell that it saves is finite or
   a hole.
10. Each exported mean or count is exactly the pyramid's. An export has one nodata value, which is the
    one in its header, and no reading can be mistaken for it.
11. An export has exactly the cells over its window, each placed on the ground that it was pooled from.
12. A pyramid that today's build writes is never called bad.
13. An export changes no file. One that's refused prints nothing on standard output, and one whose
    output is lost never exits with 0.
14. Clearing up never removes a running build's hidden file, or a file that I made, with one exception.
    A file that has exactly a hidden file's name, and is empty or begins with zeros or `NDP1`, is taken
    for a killed build's, and removed.

## Other rules
- Any NaN in a raster is a hole, whatever its sign and payload.
- A mean that's halfway between two half floats is rounded to the even one.
- A raster with a side of 0 is refused.
- A raster and a pyramid have to be regular files, and not pipes.
- An output that's the build's own raster is refused as such, whatever it holds.
- A link at the output is followed once, as the build starts. If it's then pointed elsewhere, it stays
  so, and the pyramid still goes where it first led.
- If the earlier pyramid is removed or moved away during a build, the new one gets the permissions of
  any new file. Extended attributes, other than the access control list, are those from the start.
- An output that can't be read fails the build with 1, even if it's empty.
- A build sets the whole pyramid's space aside first, so a disk that's too full fails it at once,
  before any infinite cell is found. On a file system that can't set space aside, the build fails when
  the disk fills.
- Ctrl-C, SIGTERM or SIGHUP stops a build, which removes what it had written and ends by that signal.
  A second Ctrl-C doesn't wait for that. It, a crash or any other signal can leave a hidden file.
- A build may remove hidden files even if it then fails. If a disk error stops it from removing one, it
  fails with 1. On a disk without locks it can't tell whose they are, and leaves them.
- An export takes a negative level for one that the pyramid lacks, and a negative column or row for a
  window that isn't inside the raster. A whole number that doesn't fit in 64 bits is malformed.
