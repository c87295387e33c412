# terrain-paint

Paints an open world's ground from artists' rules, such as snow on high, gentle ground. It keeps
what was painted by hand, holds each tile to its limit of materials, and writes the weights, a
preview and a report that lists the rules that never showed.

    stet build -o tmp/terrain-paint
    python3 demo/make_world.py tmp/valley
    tmp/terrain-paint tmp/valley tmp/painted

That prints `256 tiles painted, 41 cut down to the limit, 1 rule never showed, 0 conflicts`. The exit
code is 0, or 1 if the files were written but there are conflicts, 2 for a bad input, and 3 if
the output can't be written.

`make_world.py --studio FOLDER 16094` makes a studio's world of 100 square miles at a meter a cell,
with 12 materials, six noises and 30 rules. On four cores with AVX-512, painting it takes about 1.2
seconds, in 35 MB with tiles of 64 and 55 MB with tiles of 128. With only AVX2 it takes about 1.5
seconds. Writing its gigabyte of weights needs a disk that keeps up. Blending goes over the world
twice, and takes two to two and a half times as long, in about 40 MB with tiles of 64.

Memory grows with the tile size, to about 2 GB with tiles of 4,096, and with the number of cores,
the `limit` lines, the conflicts and the seams, but hardly with the world's size. Cells are painted
in blocks of 32 by 8, so a tile or a world that's narrower than that costs more for each cell.

## A world's folder
| File | What it holds |
|-|-|
| `rules.txt` | The grids, materials and rules |
| `NAME.pgm` | A grid, such as height, slope, wetness or distance from roads, in 8 or 16 bits |
| `strokes/MATERIAL.pgm` | Optional, in 8 bits: that material's hand-painted weight in each cell |

The pictures are binary PGM (P5) with a maximum of 255 or 65535, and all have the same size.
Anything that's named `strokes` with capitals, such as `Strokes`, is bad input. Everything else in
the folder is passed over.

## The rule file
    // What black and white stand for in height.pgm and slope.pgm
    grid height 0 400
    grid slope 0 90
    noise drifts size 48 octaves 5

    material grass #55873b
    material rock #77706a
    material snow #f4f7fc

    // Rock stands in for grass in a tile that doesn't keep grass.
    base grass else rock

    // A tile that's over its limit drops grass or rock before snow, however little snow it has.
    keep snow

    // A material fades out over 16 cells towards a tile that dropped it.
    limit 2
    blend 16

    rule cliffs paints rock
      where slope above 36 fade 14

    rule snowfields paints snow
      where height above 235 fade 24 wobble 50 by drifts
      where slope below 42 fade 14

| Line | Meaning |
|-|-|
| `grid NAME BLACK WHITE` | Reads NAME.pgm. There has to be at least one. |
| `noise NAME size CELLS [octaves N]` | Repeatable noise from 0 to 100, with features of up to 65,536 cells. Each octave adds detail of half the size. |
| `material NAME #RRGGBB` | A material, and its color in the preview |
| `base MATERIAL [else MATERIAL ...]` | What lies beneath all the rules, which is required, and any number of stand-ins for it |
| `keep MATERIAL` | Marks a material for the whole world, so that tiles drop unmarked automatic ones first. Any number of materials can be marked, each once. |
| `rule NAME paints MATERIAL [strength PERCENT]` | Paints over the earlier rules, wherever all its conditions hold |
| `where FIELD above\|below VALUE [fade WIDTH] [wobble AMOUNT by NOISE]` | A condition on a grid or a noise. The fade is centered on VALUE, and the wobble moves the edge by up to AMOUNT either way. |
| `tile CELLS` | A tile's side, 64 by default |
| `limit N [from COLUMN ROW to COLUMN ROW]` | The most materials in a tile, 4 by default, or a different limit for a rectangle of tiles, which are counted from 0 |
| `blend CELLS` | How many cells a material fades over, from 0 to the tile size. The default, 0, is off. |
| `seed N` | Changes every noise, 0 by default |

A name has to be declared before it's used. [demo/rules.txt](demo/rules.txt) is a fuller example.

A fade follows the curve 3t² − 2t³. Call 1/65,535 of a grid's or a noise's range a *sample*.
- For a fade of one sample or more, with no wobble, the cover is within 4 of that curve, out of 255,
  for the numbers as written. At the fade's ends and beyond, it's exactly all or nothing.
- A wobble moves that same curve, by whole samples.
- A fade of under one sample is a hard edge, and VALUE itself counts as above it.
- For a fade of 256 samples or more, VALUE and WIDTH are rounded to whole samples. A narrow fade, from
  one sample up to 256, has its ends placed to 1/256 of a sample.

## How a tile is painted
Strokes keep their exact weights, and the rules share what's left of each cell's 255. If the tile
then has too many materials, the unmarked automatic ones are dropped, least used first, and what they
covered shows through. That can leave a visible seam, so the report lists each such tile.

If that isn't enough, the marked automatic ones go next, least used first. So hand paint outranks a
mark. A mark earns no slot in a tile that wouldn't use the material with no limit.

Where a tile doesn't keep the base, bare ground goes to the first stand-in that it keeps. If it keeps
none, that goes to the kept material that the rules use most. An unmarked base can give way to a
thin marked material, which may then fill the tile, so mark the base too where limits are tight.

These are reported as conflicts:
- Strokes add up to more than 255 in a cell. They're scaled down in proportion.
- A tile has more hand-painted materials than its limit. Those with the least hand paint are dropped.
- Hand-painted materials take all of a tile's slots, so that one has to fill its unpainted ground in
  place of the base, although it's no stand-in and the rules wouldn't choose it.
- A marked material takes a slot, so that the tile keeps neither the base nor a stand-in, and its
  bare ground goes to a material that the rules use less than a dropped one. A tie isn't a conflict.

## Blending
Blending softens the seams, and never changes which materials a tile keeps or drops.
- A cell's *gap* to another tile is the number of cells between them, across or down, whichever is
  more. It's 0 if they touch, even by a corner.
- A material's *reach* in a cell is 255 × gap ÷ CELLS, for the nearest tile that dropped it. It's at
  most 255, and is 255 if no tile did.
- Each rule's cover is multiplied by its material's reach ÷ 255. What lies beneath shows through, if
  the tile keeps it. Strokes never fade.
- Bare ground is offered to the base and then to each stand-in that the tile keeps, and each takes
  reach ÷ 255 of what's left. Here reach is for the nearest cut-down tile that doesn't keep the
  material, even if it never used it. The remainder goes to the material that would have the ground
  without blending.
- Each reach and each product is rounded to the nearest whole number, with halves up.

So only hand paint and that remainder can be left in a cell that touches a tile which dropped their
material. The report ends with these seams, heaviest first, in lines such as
`tile 3 4: grass, weight 1,020 in 4 cells`, and the summary counts them. They don't change the exit
code.

The list only has materials that the tile next door dropped, so it can miss these visible steps:
- A material that the other tile never used, and so didn't drop. It may be what shows through where
  a rule was dropped or faded, or a stand-in or another material that was given the bare ground.
- A material that both tiles keep, in different amounts, as when each gives its bare ground to a
  different one.
- A step inside a tile, where the blend is too narrow to hide it.
- A hard edge in the strokes, the grids or the rules themselves.

## What's written
- `report.txt`: each material's share, the rules that never showed and why, the conflicts, what was
  dropped and, with blending, the seams that are left.
- `preview.png`: the materials' colors, scaled down to at most 2,048 pixels on a side.
- `weights.bin`, in which each number is 32 bits and little-endian:

      "TPW1", width, height, tile size, number of materials
      for each material: the length of its name, and the name
      for each tile, row by row from the top left:
        how many materials it has, and each one's number, in rising order from 0
        for each of those: a byte of weight for each cell, row by row

  Tiles at the right and the bottom stop at the world's edge.

Runs into one folder take turns, and each paints the world as it stands when its turn comes. So you
can start a run on every save. If the folder is renamed, removed or replaced meanwhile, a run either
finishes all three files in the folder that it started with, or exits with 3.

Ctrl-C leaves the unfinished files in the output folder. They're hidden, can be as large as the
weights, and stay until the next run into that folder.

## What's proved and what's tested
These are proved of every tile that the painter returns. They take its rules, samples, strokes, limit
and neighbors as given, since getting those from the files is only tested.
- Each cell's weights add up to exactly 255.
- The tile has no more materials than its limit, each only once, and none that it dropped.
- The SIMD weights are exactly those of a plain model that works a cell at a time, in
  [src/model.stet](src/model.stet), whichever tiles were painted before. That covers the noise, the
  edges, the layering and the blending.
- The tile keeps as many materials as its limit allows, out of those that it would use with no limit
  and no blending. One that an overlap or blending then thins to nothing isn't written.
- It drops unmarked automatic materials first, then marked automatic ones, each starting with the
  least used. Hand-painted ones go last, starting with the one that has the least hand paint.
- So if it dropped a marked material, each one that it has is marked too, or painted by hand.
- A material has at least its hand paint in every cell, unless a conflict names it. Strokes are only
  said to overlap if they add up to more than 255 somewhere, and only said to be dropped if the tile
  has more hand-painted materials than its limit.
- If the tile doesn't keep the base, the first stand-in that it keeps takes the base's place, which
  is never a conflict.
- If it keeps no stand-in either, bare ground goes to the kept material that the rules use most. If
  there is any, and they use a dropped material more, that's always a conflict. A mark is blamed just
  if the tile also keeps an automatic material, and that conflict comes last.
- With blending on, a cell that touches a tile which dropped a material has none of it, except hand
  paint and the ground's remainder. The tile's seams give all such weight, and its number of cells.
- Blending changes no cell whose gap to every other cut-down tile is the blend's width or more.
- A rule counts as showing in the tile exactly when it gives some cell some weight.

The model shares two formulas with the painter: how an edge fades and wobbles, and the noise's hash.
A slip in one would be in both, so tests check them. The proofs don't say that painting never panics.

Also proved:
- Blending's first pass chooses what a tile keeps and drops by the same rules as the painter.
- Rounding to whole samples gives the first sample that reaches a threshold, and the nearest number of
  samples to a fade or a wobble. That a fade which isn't narrow is rounded so is only tested. An edge
  covers all or nothing of a sample that's further outside its fade than its wobble.
- A narrow fade with no wobble is exactly all or nothing at its ends and beyond, for the numbers as
  written, and its width is right to within 1/128 of a sample.
- Gathering the tiles into a report loses no conflict or seam, and a rule counts as showing there
  exactly if it did in some tile.
- A run saves in this order: it finishes painting, passes its check for changed pictures, removes the
  old report, replaces the other two files, and saves the new report. It opens its output folder once,
  and saves and removes files only through that, never by the folder's name. What the check notices,
  that runs take turns, and where a link named weights.bin leads are only tested.
- No PGM header can crash its reader, and one is only accepted if it matches the file's size.

Only tested:
- The way from the files to the painter, and from there to weights.bin: parsing the rules, their
  strengths and the marks, reading the pictures, and handing each tile its samples, strokes, limit
  and neighbors. Generated tiles and worlds are compared with a second plain version, which reads the
  rule file for itself, and blends towards every cut-down tile in the world.
- That comparison also covers why a rule never showed, an overlap's place and size, that hand paint
  is only said to fill a tile when it has to, the report's lines on conflicts, drops and seams, their
  order, and the exit code.
- For a fade of a sample or more, the cover is within 4 of the real curve, and exact at its ends.
- The preview, and the rest of the report's wording.
- A failing disk, or two runs at once, never leaves half a file or a mix of two runs' files. Before
  each of a run's file operations, a report is only there with its own weights and preview.
- Moving the output folder before any of a run's file operations leaves only whole sets of files.
- A run that waits its turn ends as a fresh one would, whatever was saved meanwhile.
- A picture that's written to while it's being read fails the run, and leaves the old files, even if
  its date is put back. The disk's times don't show every write: one through a memory mapping, or
  within a clock tick of the one before, can be missed. So can one whose date is put back, if the
  file also gains or loses a name.
- The built program writes exactly the weights and the preview that it did before it was tuned, for
  a world with the studio's rules in four sizes of tile.
- A `limit` line for every tile, or for many areas that overlap, doesn't slow a run much.
- A script paints 100 square miles with the built program, and adds up every cell that it wrote. It
  does so again with blending, and works out the list of seams from the weights. Then it marks a
  material, checks in the report that no tile drops it, and works out the conflicts that follow.
