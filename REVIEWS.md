# Reviews

## 2027-01-07, at 2c2a39d
I found no wrong cell, count or position, and no lost file. There are four small bugs, of which the
first two waste disk space.

### What I tried
- About 1,200 drawn rasters and 20,000 exports, against my own model in exact integers, on 1, 3 and 4
  cores. They mixed all the export's options, and had ties, subnormals, odd NaNs, damaged cells, and
  readings that equal the nodata value.
- Malformed and repeated options, 64-bit extremes, and level 32 with the largest `--place`.
- A pyramid and a raster cut at every byte, and a pyramid doubled, or with bits flipped in each byte.
- Odd file names, links, pipes, output appended to the input, and a full, closed or slow output.
- A pyramid rebuilt, overwritten or cut during its export, two builds to one name, signals and kills.
- Time, memory and estimates on 14 shapes, from 1 x 200,000,000 through 40,000 x 40,000 to
  200,000,000 x 1. Memory was as README.md says, and each estimate was within a factor of 3.

I didn't try a disk that's really full, or a user who isn't root.

### Bugs, worst first
The first two use a sparse mosaic of zeros, whose pyramid takes 3.9 GB, and an empty folder `out`:

    python3 -c "import struct; f = open('big.ndr', 'wb'); f.write(struct.pack('<4sII', b'NDR1', 86400, 43200)); f.truncate(12 + 2 * 86400 * 43200)"

1. **A killed build's hidden file can outlast later builds.**
   - Input: start `pyramid build big.ndr out/o`. Start the same again 0.3 s later, and `kill -9` that
     second one after another 0.3 s. Let the first finish, and then build to `out/o` again.
   - Right: `out` holds only `o`. NOTES.md says "The next build to that name removes it."
   - Seen, 3 times of 3: `out/.o.af63e24c8601f6be-2.saving~` stays, takes 3.9 GB, and is never
     mentioned. With a smaller raster, such a file outlasted five more builds, the last after I had
     dated it 40 days back.
   - One build at a time can do it too. `kill -9` a build after 1 s, and start the next at once, without
     waiting for the first to end. That one succeeds, and the hidden file is still there (4 of 4).
2. **A second Ctrl-C leaves half a pyramid behind.**
   - Input: `pyramid build big.ndr out/o`, with Ctrl-C after 1.5 s, and again 0.25 s or 0.5 s later.
     One Ctrl-C took up to 1.6 s to stop this build, and 2.9 s on a 200,000,000 x 1 raster, in silence,
     so a user may well press it twice.
   - Right: `out` is empty. NOTES.md says that after Ctrl-C a build "removes what it had written", and
     that only a crash or another signal can leave a file. README.md says that Ctrl-C leaves none.
   - Seen, 14 times of 16: it ends by SIGINT, and leaves a hidden file of 3.9 GB with no message. The
     next build to that name removed it. A comment in main.stet means the second Ctrl-C not to wait,
     but nothing that a user reads says so.
3. **A report that can't be written gives exit code 101.**
   - Input: `pyramid build sea.ndr sea.ndp > /dev/full`, or `pyramid estimate sea.ndr > /dev/full`,
     as when a log is on a full disk. `sea.ndr` is README.md's example.
   - Right: exit 1, which README.md gives for a file that can't be written, and which an export gives.
   - Seen: exit 101, and "The program couldn't write its standard output." The build had saved its
     pyramid.
4. **`--counts` may be given twice.** This harms nothing.
   - Input: `pyramid export sea.ndp --level 1 --counts --counts`.
   - Right: exit 2 and no output. NOTES.md says "An export's option that's given twice is malformed."
   - Seen: exit 0, and the counts.

### For the owner to decide
Each of these is as README.md or NOTES.md has it, and I saw each happen.
- **Should one real 0 stop an export with `--nodata 0`?** This is NOTES.md's open question. A cell at sea
  level refuses the whole export with 2, and so does a block of 1, -1, 2 and -2, whose raster has no 0
  at all. So the ticket's viewer may get no export of a coast, or of water near freezing. The ticket
  lists no such refusal, and there's no way to force it. But printing the cell would blank a reading.
- **Should a pyramid have a checksum?** Damage that leaves a possible value isn't noticed. With byte 25
  of the example's pyramid changed from 0x49 to 0x4a, level 1 exports 12 for 10, and exits with 0.
- **Is size and time enough to notice a change during an export?** I copied another pyramid of the same
  shape over one that was being exported, and put its time back. The export mixed the two, and exited
  with 0. A build does the same with a raster that's written through a memory map, as you've accepted.
- **Are four bytes enough to know a pyramid?** A text file that begins "NDP1 is the format of my
  pyramids" is replaced by a build to its name. That's the rule that you asked for.

## 2027-01-07, at 1d68580, a second look
The code is as it was for the review above, so its bugs and questions stand. I looked where it didn't,
and again found no wrong cell, count or position, and no lost data. There are three more small bugs.
Each needs the user to do something while a build runs.

### What I tried
- The output's name, mode and folder, the hidden file and the raster, each changed during a build. Also
  40 builds at once to one name, and outputs with hard links, owners, attributes and 255-byte names.
- About 40 faults injected into the built program's reads, writes, syncs, rename and threads. Low limits
  on open files, file size, stack and memory, and a memory disk that's too small. Each build left the
  old pyramid or the whole new one, and no export that was cut short exited with 0.
- Rasters and pyramids that were out of the cache or partly in it, and a processor without AVX-512, as
  valgrind plays one. Exports to a terminal, a socket and a non-blocking pipe.
- The tallest raster, 1 x 4,294,967,295, and one of 2,147,483,651 x 1: their last cells, their top
  counts, and an infinite last cell.
- 300 exports against my own exact model, at the widths where an export changes how it reads or cuts a
  row, and about 40 other spellings of the options.
- Estimates against builds for 30 shapes and kinds of readings, and times on a busy machine.
- The gap that README.md names, of rounding at each level. On made-up sea temperatures in kelvin and a
  high plateau, levels 4, 6 and 10 were at most about one half-float step from the true mean.

I didn't try a user who isn't root, a network disk, or the widest raster, which needs too much memory.

### Bugs, worst first
They use a sparse raster of zeros, which takes about a second to build, and an empty folder `out`:

    python3 -c "import struct; f = open('z.ndr', 'wb'); f.write(struct.pack('<4sII', b'NDR1', 40000, 40000)); f.truncate(12 + 2 * 40000 * 40000)"

1. **A pyramid that's made private during its rebuild is made public again.**
   - Input: with an earlier pyramid of mode 644 at `out/o`,
     `pyramid build z.ndr out/o & sleep 0.2; chmod 600 out/o; wait`.
   - Right: `out/o` has mode 600, as it does if the `chmod` comes just before the build or just after.
     Its owner has shut other users out.
   - Seen, 3 times of 3: exit 0, no message, and mode 644, so everyone can read the new pyramid.
2. **A link or a pipe that takes the output's name during a build is destroyed.**
   - Input: `echo notes > out/notes; pyramid build z.ndr out/o & sleep 0.2; ln -s notes out/o; wait`.
   - Right: exit 2, and the link stays, as when it's made before the build. Rule 8 lets a build replace
     only an empty file or a pyramid. README.md says that only a file that comes between the last look
     and the rename can be lost, and this one came long before. A plain file that comes then is kept.
   - Seen, 3 times of 3: exit 0, no message, and a pyramid in place of the link. `out/notes` is unharmed.
     `mkfifo out/o` in place of the `ln` loses the pipe in the same way.
   - A likelier way to meet it is to move the earlier pyramid elsewhere during a build, and leave a link
     to it. The link is replaced, and the moved pyramid stays stale (3 of 3). A link that's there from
     the start is followed.
3. **Time spent suspended is reported as a level's core time.**
   - Input: `pyramid build z.ndr out/o`, with Ctrl-Z (SIGTSTP) after 0.3 s, and SIGCONT 5 s later.
   - Right: about 500, 140 and 35 ms for levels 1 to 3, as without the pause. README.md says that core
     time "is spent pooling" the level, and SPEC.md has users size jobs by it.
   - Seen, 8 times of 10: 5 s is added to one or two levels. One report had 5,039 ms for level 3, and
     another a total of 10.8 s, where the whole process had used 2.7 s of processor time.
   - Waiting for a core counts too. Beside 12 busy processes on four cores, a 30,000 x 30,000 build's
     total went from about 0.5 s to about 1.4 s, though it used no more processor time.
