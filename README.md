# terrain-paint

Paints an open world's ground from artists' rules, such as snow on high, gentle ground. It keeps
what was painted by hand, holds each tile to its limit of materials, and writes the weights, a
preview and a report that lists the rules that never showed.

    stet build -o tmp/terrain-paint
    python3 demo/make_world.py tmp/valley
    tmp/terrain-paint tmp/valley tmp/painted

That prints `256 tiles painted, 41 cut down to the limit, 1 rule never showed, 0 conflicts`. The exit
code is 0, or 1 if the files were written but hand-painted materials conflict, 2 for a bad input,
and 3 if the output can't be written.

`make_world.py --studio FOLDER 16094` makes a studio's world of 100 square miles at a meter a cell,
with 12 materials, six noises and 30 rules. On four cores with AVX-512, painting it takes about 1.2
seconds, in 35 MB with tiles of 64 and 55 MB with tiles of 128. With only AVX2 it takes about 1.5
seconds. Writing its gigabyte of weights needs a disk that keeps up.

Memory grows with the tile size and the number of cores, and hardly with the world's size. Cells are
painted in blocks of 32 by 8, so a tile or a world that's narrower than that costs more for each cell.

## A world's folder
| File | What it holds |
|-|-|
| `rules.txt` | The grids, materials and rules |
| `NAME.pgm` | A grid, such as height, slope, wetness or distance from roads, in 8 or 16 bits |
| `strokes/MATERIAL.pgm` | Optional, in 8 bits: that material's hand-painted weight in each cell |

The pictures are binary PGM (P5) with a maximum of 255 or 65535, and all have the same size.

## The rule file
    // What black and white stand for in height.pgm and slope.pgm
    grid height 0 400
    grid slope 0 90
    noise drifts size 48 octaves 5

    material grass #55873b
    material rock #77706a
    material snow #f4f7fc
    base grass

    rule cliffs paints rock
      where slope above 36 fade 14

    rule snowfields paints snow
      where height above 235 fade 24 wobble 50 by drifts
      where slope below 42 fade 14

| Line | Meaning |
|-|-|
| `grid NAME BLACK WHITE` | Reads NAME.pgm. There has to be at least one. |
| `noise NAME size CELLS [octaves N]` | Repeatable noise from 0 to 100, with features of up to 65,536 cells. Each octave adds detail of half the size. |
| `material NAME #RRGGBB` | A material, and its color in the preview |
| `base MATERIAL` | What lies beneath all the rules. This is required. |
| `rule NAME paints MATERIAL [strength PERCENT]` | Paints over the earlier rules, wherever all its conditions hold |
| `where FIELD above\|below VALUE [fade WIDTH] [wobble AMOUNT by NOISE]` | A condition on a grid or a noise. The fade is centered on VALUE, and the wobble moves the edge by up to AMOUNT either way. |
| `tile CELLS` | A tile's side, 64 by default |
| `limit N [from COLUMN ROW to COLUMN ROW]` | The most materials in a tile, 4 by default, or a different limit for a rectangle of tiles, which are counted from 0 |
| `seed N` | Changes every noise, 0 by default |

A name has to be declared before it's used. [demo/rules.txt](demo/rules.txt) is a fuller example.

## How a tile is painted
Strokes keep their exact weights, and the rules share what's left of each cell's 255. If the tile
then has too many materials, the least-used automatic ones are dropped, and what they covered shows
through. That can leave a visible seam, so the report lists each such tile.

These are reported as conflicts:
- Strokes add up to more than 255 in a cell. They're scaled down in proportion.
- A tile has more hand-painted materials than its limit. Those with the least hand paint are dropped.
- Hand-painted materials take all of a tile's slots, so that one has to fill its unpainted ground.

## What's written
- `report.txt`: each material's share, the rules that never showed and why, the conflicts, and what
  was dropped.
- `preview.png`: the materials' colors, scaled down to at most 2,048 pixels on a side.
- `weights.bin`, in which each number is 32 bits and little-endian:

      "TPW1", width, height, tile size, number of materials
      for each material: the length of its name, and the name
      for each tile, row by row from the top left:
        how many materials it has, and each one's number, in rising order from 0
        for each of those: a byte of weight for each cell, row by row

  Tiles at the right and the bottom stop at the world's edge.

## What's proved and what's tested
Proved:
- In every tile that the painter returns, each cell's weights add up to exactly 255.
- Given how much a tile uses each material, the choice keeps as many as the limit allows and no
  more, drops automatic materials before hand-painted ones, and drops the least used first.
- Given the lowest and highest samples and noise in a block of cells, skipping a condition there
  doesn't change what it covers.
- No PGM header can crash its reader, and one is only accepted if it matches the file's size.

Checked on every tile as the program runs: it has no more materials than its limit.

Only tested:
- The SIMD weights match a plain version exactly, for generated tiles, and for generated worlds as
  they're written to weights.bin. That also covers measuring each material's use, finding a tile's
  limit and each block's range of samples, the edges' 16-bit arithmetic, and which rules never showed.
- Hand paint is never lost without a conflict.
- The rule file's parser, the preview and the report's wording.
- A failing disk, or two runs at once, never leaves half a file or a mix of two runs' files.
- The built program writes exactly the files that it did before it was tuned, for a world with the
  studio's rules in four sizes of tile.
- A script paints 100 square miles with the built program, and adds up every cell that it wrote.
