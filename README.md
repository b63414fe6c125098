# Nodata Raster Pyramid

`pyramid` makes zoomed-out copies of a large grid of readings, such as sea temperatures or elevations,
that has holes where clouds or sensors left no data. The grid is called a raster. Its cells are 16-bit
floats, and NaN marks a hole.

Each copy, or level, is half as wide and half as high as the one before, down to a single cell, and
together they make a pyramid. A level's cell is the parent of a 2 x 2 block of children. It holds their
mean, in which each child counts for as many real cells as lie beneath it, so one lonely reading can't
outweigh a well-covered neighbor. It also holds that count, its coverage, so that a viewer can fade
thinly sampled areas. A parent is only a hole if all of its children are.

    pyramid build RASTER PYRAMID    write the pyramid, and report each level's time
    pyramid estimate RASTER         predict those times from a sample, and write nothing
    pyramid export PYRAMID OPTIONS  print a level for a GIS, as an Esri ASCII grid

## Try it
In the project's folder, compile the program, and make a 3 x 3 raster that has four 10s, a lonely 60
and four holes:

```sh
stet build -o tmp/pyramid && cd tmp
python3 - <<'END'
import struct
from math import nan
cells = [10, 10, 60,  10, 10, nan,  nan, nan, nan]
open("sea.ndr", "wb").write(struct.pack("<4sII9e", b"NDR1", 3, 3, *cells))
END
```

Build its pyramid. Your times will differ.

```sh
./pyramid build sea.ndr sea.ndp
```

    level      width     height      core time
        1          2          2       0.009 ms
        2          1          1       0.003 ms
    built in 2.618 ms, with reading and writing

A level's "core time" is what the cores really spent pooling it, added up. It leaves out any time for
which they were suspended or waiting, which "built in" includes.

Export level 1. The four 10s have become one cell, and the holes are printed as -99999.

```sh
./pyramid export sea.ndp --level 1
```

    ncols 2
    nrows 2
    xllcorner 0
    yllcorner -4
    cellsize 2
    NODATA_value -99999
    10 60
    -99999 -99999

Export the level that fits in one cell, and say where the raster lies on the map. That cell is 20, and
not the 35 of an unweighted mean.

```sh
./pyramid export sea.ndp --fit 1 --place -4.5 48.25 0.125
```

    ncols 1
    nrows 1
    xllcorner -4.5
    yllcorner 47.75
    cellsize 0.5
    NODATA_value -99999
    20

## Exporting
    pyramid export PYRAMID (--level N | --fit N) [--counts] [--nodata VALUE]
        [--window COLUMN ROW WIDTH HEIGHT] [--place WEST NORTH SIZE] [--min-cover PERCENT]

An export changes no file, and prints the top row first. Every number is exact, in plain decimals,
with no exponent, needless zero or minus on zero. A hole, which is any NaN, is the nodata value.

- `--level N` picks a level, numbered as in a build's report.
- `--fit N`, at least 1, picks the finest level whose export has at most N columns and N rows.
- `--window` is in the raster's own cells, from 0 at the top left, and is the whole raster by default.
  The export has each cell that has any of the window beneath it, with that whole cell's mean or count.
- `--place` gives the map coordinates of the raster's top left corner, and its cells' side, which is
  above 0. The default is 0 0 1. Each has an optional minus, 1 to 9 digits, and optionally a point and
  1 to 18 more. Columns run east, and rows south. A cell of level N has a side of SIZE times 2^N, even
  where it overhangs the raster's edge.
- `--min-cover`, a whole number from 0 (the default) to 100, prints a cell as the nodata value if
  its count is less than that percentage of the raster's cells beneath it. An overhanging cell has
  fewer of those.
- `--counts` prints counts in place of means. A hole's is 0, unless it's hidden.
- `--nodata`, an optional minus and 1 to 9 digits, is the value on the `NODATA_value` line, in each hole
  and in each hidden cell. The default is -99999. It's printed as other numbers are, so `-0` is 0.

An export is refused for the first of these reasons that applies, and then prints nothing on standard
output.
1. An option is malformed or repeated, the window is empty, or both or neither of `--level` and `--fit`
   are given (exit 2).
2. The file can't be read, or its size or any header isn't that of a pyramid (exit 1).
3. The pyramid lacks the level (exit 2). That of a 1 x 1 raster has no levels.
4. The window isn't wholly inside the raster (exit 2).
5. A cell to be exported is damaged, hidden or not (exit 1). The first in the file's order is named, by
   the level's own columns and rows. A cell is damaged if it's infinite, is NaN with a count, is a
   reading with none, or has a count above the raster's cells beneath it. Damage elsewhere is ignored.
6. A cell has readings and isn't hidden, but would be printed as the nodata value (exit 2). A GIS would
   take it for a hole. The first is named. A mean can be 0 or -32768, but never -9999 or beyond 65504
   either way. With `--counts`, only a value above 0 can be refused.

An export also exits with 1, perhaps after printing a part, if a read or a write fails, as it does
after `| head`, or if the pyramid's size or modification time changes meanwhile. A build may replace
the pyramid during an export, which goes on with the old one.

On four cores, a million cells from a 4 GB pyramid in the cache took 0.03 s as a square, and 0.25 s as
one column. That column is spread over the whole level, so it takes 0.75 s on one core, and from the
disk, as long as reading the level does. Memory stayed under 14 MB, up to 933 million cells.

## What a build refuses, and what it keeps
A build that's refused keeps any earlier pyramid, and leaves no new file.

**The raster.** An infinity is no reading, and only NaN marks a hole. A build refuses a raster that has
an infinite cell as a bad one, and names the first in the file's order by its column and row, which
count from 0. An estimate refuses no infinity.

A raster must not be written during its build. Only a change of its size or modification time is
noticed, and fails the build. After any other, such as a write through a memory map, the pyramid may
mix old and new cells.

**An existing output.** A build replaces a file only if that's empty or begins with `NDP1`, whatever its
name. Any other file is left as it was, and the build exits with 2 before it looks at the raster. It
takes a last look at the output once the new pyramid is on the disk, so only a file that takes the name
in the moment between that and the rename can be lost. Builds to one name may overlap, and the last to
finish wins.

**Links.** A symbolic link that's at the output from the start is followed. One that takes the pyramid's
name during the build is neither followed nor replaced, and the build exits with 2. A folder, a pipe, a
socket or a device stays whenever it came, and the build exits with 1.

**Permissions.** A rebuilt pyramid keeps the earlier one's mode, group and access control list, and its
owner if root builds it. They're taken at the last look, so a change during the build counts as if it
had come just before. If they can't be kept, or the earlier pyramid may not be written, the build exits
with 1.

**Hidden files.** A pyramid is written to a hidden file beside it, such as `.sea.ndp.HASH.saving~`, which
stays if the build is killed. A build that succeeds has removed those of the builds to the same name
that had ended by its last look, unless it isn't allowed to. This has two limits:
- The program may not list the folder, so it can miss one if more than 257 builds ran at once.
- A file that has exactly a hidden file's name, and is empty or begins with zeros or `NDP1`, is taken
  for a killed build's, and removed, even if you made it. Any other file of yours stays.

## Exit codes
The program exits with 0 if it succeeds. It exits with 1 for a bad raster or pyramid, or a file that
can't be read or written, and with 2 for a bad command line. The sections above give the code of each
other refusal.

`build`, `estimate` and `--help` exit with 101 if standard output is full, and end by SIGPIPE if its
reader has gone. A build's pyramid is saved by then.

## The files
Numbers are little-endian, cells are IEEE 754 binary16, and rows go from top to bottom with no padding.

- **A raster** is `NDR1`, its width and height as u32s, and then exactly width x height cells.
- **A pyramid** is `NDP1`, the raster's width and height as u32s, and then each level, finest first.
  The raster itself isn't repeated.
- **A level** is its width, height and count size as u32s, and then its rows. A row is `width` cells
  followed by `width` unsigned counts. The count size is 1 byte in levels 1 to 3, and 8 after that.

## Sizing a job
The raster is read a few rows at a time, on every core, and the pyramid goes to the disk as it's
made, so the disk usually sets the pace. A pyramid takes about half as much disk as its raster.
Memory depends on the width, and hardly on the height: each core needs up to 15 bytes for each
column, and a megabyte or two besides.

On four cores, an 86,400 x 43,200 mosaic (7.5 GB, in the cache) took 2.1 s and 9 MB, which is as fast
as that disk could write its 3.9 GB. It took 5 s when the raster had to be read from the disk too,
and replacing an earlier pyramid added 1 s. The pyramid of a raster that's only a few cells wide
or high takes up to twice the raster's size on disk. An earlier pyramid keeps its space until the new
one is whole.

## What's proved
`stet prove` shows that the rules in this section hold for every input, whenever the functions return.
None rests on a tested claim. Nothing says that the program never panics, though the pooling doesn't
when its output is the right size.

**The pooling.** A build makes every level with `Level.halve`, which computes in 32-bit or 64-bit
floats. Either way, when a raster is halved again and again, every parent keeps these rules:
- It's NaN exactly when all of its children are, and is then 0x7e00.
- Its coverage is the number of real original cells beneath it. In levels 1 to 3, that fits its byte.
- It lies between its smallest and largest present children.
- If no child is infinite, it's their weighted mean, to within about one rounding. The bound is 1 part
  in 2,048, plus 3.1e-8, plus a millionth of the same mean of their absolute values. That doesn't
  always settle the last bit.
- It's finite or a hole, if the raster has no infinite cell.

A level is pooled from the rounded means of the one before, so a coarse cell can be further than that
from the mean of the original cells. The top of the row 2048, 2050, -2048, -2048 is 0, and not 0.5.

In 64-bit floats, the last bit is proved too: a parent of finite children is exactly their 64-bit mean,
rounded once. The fast loop over pairs of columns gives the same bits as the plain loop, which takes
one cell at a time.

These proofs are about whole levels, and a build halves a strip of a few rows at a time. That it reads
the right rows, and that the bytes it then writes are theirs, is only tested.

**Infinite cells.** A build never pools an infinite cell of its raster. When it refuses a strip, the
cell that it names is the first infinite one in that strip. That this is the first in the whole
raster, and that an infinite 1 x 1 raster is refused, is only tested.

**An export** uses no file operation but reading. These rules are proved of its numbers, and not of the
text that it prints:
- It takes the level that's asked for, or the finest that fits, and exactly the cells of it that have
  some of the window beneath them. It refuses a level or a window exactly when the pyramid lacks it.
- The corner and the cell size put every cell's edges on those of the ground that it was pooled from.
- A cell gives its own mean or count. It gives the nodata value instead exactly when `--min-cover`
  hides it, or it's a hole in an export of means.
- The check for damage finds the first damaged cell of those that it's given, and passes them if
  there's none. It finds none in a level that's pooled as above from a raster with no infinite cell.
  "Damaged" is as in refusal 5, so a cell that was changed to another possible value passes.
- No mean or count that it gives equals the nodata value, except a hole's count of 0. That's checked
  on every export, which refuses such a cell. The check finds the first of those that it's given,
  passes them if there's none, and always passes for -99999.
- A pyramid's first header and its size are accepted if they're a build's, and no others are.

The rest of an export is only tested:
- It reads the options and passes them to these rules, reads the right bytes, and checks each level's
  header.
- It applies the rules to every cell in order, so the cell that's named is the first in the export, and
  a refusal comes before anything is printed.
- It writes the numbers in decimals, and the same nodata value in the header, the holes and the hidden
  cells.

**The file.**
- Each level's sides are the previous level's halved and rounded up, and the levels end at 1 x 1.
- The headers hold what's described above, and they and the levels fill the file, with no gap or
  overlap.
- A build cuts the raster into bands of rows, which the cores share. Each band writes just its own rows
  of each level. If every band is run once, a build that succeeds has written each byte of the file
  exactly once.
- Nothing is written until the whole file's space has been asked for.
- A raster's header is accepted exactly when it's well formed and matches the size of its file.
- An output's first bytes allow it to be replaced exactly when there are none, or they begin with
  `NDP1`. A build only renames its pyramid if its last look found nothing at that name, or a regular
  file that passed this check. That the check is given the file's own first bytes is only tested.

## What's checked on every build
No proof follows the bands across the cores. The build checks that each job finished exactly once, and
panics before it saves anything if not. That a job runs the band with its number is only tested.

## What's only tested
`stet test --scripts` tries the rules in this section on examples, on inputs that are drawn at random,
on a simulated machine that fails, and on the real one.
- Most means in levels 1 to 3 are computed in 32-bit floats, and their last bit is that of the 64-bit
  mean. Whole levels are also compared with a model in exact integers.
- A built file holds the right bytes. Whole files are compared with models, up to a 70,001 x 70,001
  raster, whose pyramid is over 4 GiB and has counts over 2^32. That test is skipped on a disk with
  under 6 GB free.
- An export prints the right text. It's compared with a model for drawn rasters and options, and with
  another at each level of that large pyramid. Every finite half float is written exactly, and none as
  -99999.
- The first cell that's infinite, damaged or equal to the nodata value is the one that's named, however
  the work is cut up, and on 1 to 64 real threads.
- An export fails if its output is full or closed, or its pyramid is written meanwhile. Its memory was
  measured by hand. The other commands end as "Exit codes" says if their output is lost.
- Only an empty file or a pyramid is replaced. That's tried for drawn contents, through a link, and for
  a file, a link, a pipe, a socket or a folder that comes during the build.
- The new pyramid gets the right mode, owner and group, for drawn changes during a build. Access control
  lists are tried on a real disk.
- The right hidden files are removed, for drawn orders of builds that start, finish and are killed, and
  for builds that clear up at once. Files with similar names stay.
- A kill, a power cut or a failing disk leaves the old output or the new one, and a build whose output
  is its own raster is refused. One Ctrl-C, SIGTERM or SIGHUP leaves no other file behind.
- A build fails if its raster's size or modification time changes while it's read. A disk that's too
  full fails it before any cell is read. Both are tried on a simulated disk.
- What a build keeps of its finished bands takes at most 2 of each core's 15 bytes for each column.
  The rest of that figure was measured by hand.
- Each level's time is added up over its strips and bands, and printed beside that level. On real
  cores, the total is within a factor of 3 of the processor time that's used. Time spent suspended adds
  nothing to a build's or an estimate's.
- An estimate of the total and of levels 1 to 4 is within a factor of 3 of a build's, on three rasters.
  It times up to 16 patches from all over the raster, so it can be further out if they aren't typical:
  readings that span many powers of ten take about five times as long as others. It tends to be low
  on a very wide raster, whose rows don't fit in the processor's cache.
