# terrain-paint

No art team can paint a hundred square miles of ground by hand. This command paints an open world's
ground from the artists' rules, such as snow on high, gentle slopes. It keeps what they did paint by
hand, and holds each tile of the world to the number of materials that the game can afford there.

## Running it
    terrain-paint WORLD OUT

WORLD is a folder with the rules and the terrain. OUT is the folder to write the weights, a preview
and a report to, and is made if it's missing. From the top of this project, these commands build the
program, make a small valley and paint it:

    stet build -o tmp/terrain-paint
    python3 demo/make_world.py tmp/valley
    tmp/terrain-paint tmp/valley tmp/painted

The last prints `256 tiles painted, 41 cut down to the limit, 1 rule never showed, 0 conflicts`, and
tmp/painted/preview.png shows the result. The exit code is 0 if all went well, 1 if the files were
written but there are conflicts, 2 for a bad input, and 3 if the output can't be written.

## Terms
- The world is made of *cells*, which are grouped into square *tiles*. A tile's *limit* is the most
  materials that it may have, and a tile that has to drop some is *cut down*.
- A material's *weight* is its share of a cell. A cell's weights add up to 255.
- A *stroke* is weight that an artist painted by hand. A material is *hand-painted* in a tile where
  it has any stroke, and *automatic* in a tile where it has none.
- A rule's *cover* is how strongly it paints a cell, from 0 to 255. It's the rule's strength,
  multiplied by how well the cell meets each of its conditions.
- *Bare ground* is the weight that's left in a cell after the strokes and the rules. It normally goes
  to the *base* material, or else to one of the base's *stand-ins*.
- A material is *marked* if a `keep` line names it.
- A *conflict* is a place where hand paint was lost, or where bare ground went to a material that the
  rules wouldn't choose.
- A *sample* is the unit that a grid or a noise is measured in, which is 1/65,535 of its range.
  That's so even for a grid of 8 bits.

## A world's folder
| File | What it holds |
|-|-|
| `rules.txt` | It declares the grids, the materials and the rules. |
| `NAME.pgm` | Each is a grid, such as height, slope, wetness or distance from roads, in 8 or 16 bits. |
| `strokes/MATERIAL.pgm` | Each has that material's hand-painted weights, in 8 bits. These are optional. |

The pictures are binary PGM (P5) with a maximum of 255 or 65535, and all have the same size.
Anything that's named `strokes` with capitals, such as `Strokes`, is bad input. Everything else in
the folder is passed over.

## The rule file
    // What black and white stand for in height.pgm and slope.pgm
    grid height 0 400
    grid slope 0 90
    noise drifts size 48 octaves 5

    material grass #55873b
    material rock #77706a
    material snow #f4f7fc

    // Rock stands in for grass in a tile that doesn't keep grass.
    base grass else rock

    // A tile that's over its limit drops grass or rock before snow, however little snow it has.
    keep snow

    // A material fades out over 16 cells towards a tile that dropped it.
    limit 2
    blend 16

    rule cliffs paints rock
      where slope above 36 fade 14

    rule snowfields paints snow
      where height above 235 fade 24 wobble 50 by drifts
      where slope below 42 fade 14

| Line | What it does |
|-|-|
| `grid NAME BLACK WHITE` | It reads NAME.pgm. There has to be at least one grid. |
| `noise NAME size CELLS [octaves N]` | It makes repeatable noise from 0 to 100, with features of up to 65,536 cells. Each octave adds detail of half the size. |
| `material NAME #RRGGBB` | It declares a material, and its color in the preview. |
| `base MATERIAL [else MATERIAL ...]` | It names the base, which is required, and any number of stand-ins for it. |
| `keep MATERIAL` | It marks a material for the whole world. Any number of materials can be marked, each once. |
| `rule NAME paints MATERIAL [strength PERCENT]` | It paints over the earlier rules, wherever all its conditions hold. |
| `where FIELD above\|below VALUE [fade WIDTH] [wobble AMOUNT by NOISE]` | It gives the latest rule a condition on a grid or a noise. The fade is centered on VALUE, and the wobble moves the edge by up to AMOUNT either way. |
| `tile CELLS` | It sets a tile's side, which is 64 by default. |
| `limit N [from COLUMN ROW to COLUMN ROW]` | It sets the limit, which is 4 by default, or a different one for a rectangle of tiles. Tiles are counted from 0. |
| `blend CELLS` | It sets how many cells a material fades over, from 0 to the tile size. The default, 0, is off. |
| `seed N` | It changes every noise, and is 0 by default. |

A name has to be declared before it's used. [demo/rules.txt](demo/rules.txt) is a fuller example.

A comment runs from `//` to the end of its line, and a lone CR doesn't end it. If you comment out
only a `rule` line, its `where` lines go to the rule before it, so comment those out too.

A fade follows the curve 3t² − 2t³.
- For a fade of one sample or more, with no wobble, the cover is within 4 of that curve, out of 255,
  for the numbers as written. At the fade's ends and beyond, it's exactly all or nothing.
- A wobble moves that same curve, by whole samples.
- With no fade, or one of under one sample, the edge is hard, and VALUE itself counts as above it.
- For a fade of 256 samples or more, VALUE and WIDTH are rounded to whole samples. A *narrow* fade,
  from one sample up to 256, has its ends placed to 1/256 of a sample.

## How a tile is painted
Strokes keep their exact weights, and the rules share what's left of each cell's 255. A tile only
keeps materials that it would use with no limit, so being the base, a stand-in or marked earns no
slot. One that an overlap or blending thins to nothing isn't written.

If the tile has too many materials, it drops the unmarked automatic ones, least used first. If that
isn't enough, the marked automatic ones go next, and the hand-painted ones go last. A dropped
material's rules are switched off there, so what they covered shows through if the tile keeps it.
That can leave a visible seam, so the report lists each such tile.

The base can be dropped like any other material. Bare ground then goes to the first stand-in that
the tile keeps, which is never a conflict. If it keeps none, the ground goes to the kept material
that the rules use most.

So an unmarked base can give way to a thin marked material, which may then fill the tile. Marking the
base too can prevent that, but doesn't always help. In the studio's 1,024-cell valley with `limit 2`,
gravel is over half of 45 tiles with `keep gravel`, and of 83 with `keep grass` too.

There are four kinds of conflict. The last two are called *takeovers*, and only happen in a tile that
has bare ground but keeps neither the base nor a stand-in.
- Strokes add up to more than 255 in a cell. They're scaled down in proportion.
- A tile has more hand-painted materials than its limit. Those with the least hand paint are dropped.
- Hand-painted materials take all of a tile's slots, and the rules use a material that isn't kept at
  least as much as the one that gets the bare ground. Here a tie is a conflict.
- A marked material takes a slot, and the rules use a dropped material more than the one that gets
  the bare ground. Here a tie isn't a conflict.

## Blending
Blending softens the seams, and never changes which materials a tile keeps or drops.
- A cell's *gap* to another tile is the number of cells between them, across or down, whichever is
  more. It's 0 if they touch, even by a corner.
- A material's *reach* in a cell is 255 × gap ÷ CELLS, for the nearest tile that dropped it. It's at
  most 255, and is 255 if no tile did.
- Each rule's cover is multiplied by its material's reach ÷ 255. What lies beneath shows through, if
  the tile keeps it. Strokes never fade.
- Bare ground is offered to the base and then to each stand-in that the tile keeps, and each takes
  reach ÷ 255 of what's left. Here reach is for the nearest cut-down tile that doesn't keep the
  material, even if it never used it. The *remainder* goes to the material that would have the ground
  without blending.
- Each reach and each product is rounded to the nearest whole number, with halves up.

So only hand paint and that remainder can be left in a cell that touches a tile which dropped their
material. The report ends with these seams, heaviest first, in lines such as
`tile 3 4: grass, weight 1,020 in 4 cells`, and the summary counts them. They don't change the exit
code.

The list only has materials that the tile next door dropped, so it can miss these visible changes:
- The other tile never used a material, and so didn't drop it. That may be what shows through where
  a rule was dropped or faded, or a stand-in or another material that was given the bare ground.
- Both tiles keep a material, but in different amounts, as when each gives its bare ground to a
  different one.
- The blend is too short to hide a change inside a tile.
- The strokes, the grids or the rules have a hard edge of their own.

## What's written
- `report.txt` gives each material's share, the rules that never showed and why, the conflicts, what
  was dropped and, with blending, the seams that are left.
- `preview.png` shows the materials' colors, scaled down to at most 2,048 pixels on a side.
- `weights.bin` has the weights. Each of its numbers is 32 bits and little-endian:

      "TPW1", width, height, tile size, number of materials
      for each material: the length of its name, and the name
      for each tile, row by row from the top left:
        how many materials it has, and each one's number, in rising order from 0
        for each of those: a byte of weight for each cell, row by row

  Tiles at the right and the bottom stop at the world's edge.

Runs into one folder take turns, and each paints the world as it stands when its turn comes. So you
can start a run on every save. If the folder is renamed, removed or replaced meanwhile, a run either
finishes all three files in the folder that it started with, or exits with 3.

A stroke file that's added while a run is painting is left out. A picture that's written to while
it's being read fails the run and leaves the old files, even if its date is put back. But the disk's
times don't show every write. One through a memory mapping, or within a clock tick of the one before,
can be missed. So can one whose date is put back, if the file also gains or loses a name.

Ctrl-C leaves the unfinished files in the output folder. They're hidden, can be as large as the
weights, and stay until the next run into that folder.

## Time and memory
`python3 demo/make_world.py --studio FOLDER 16094` makes the studio's world, which is 100 square
miles at a meter a cell, with 12 materials, six noises and 30 rules. Without the number, it makes
the studio's 1,024-cell valley.

On four cores with AVX-512, painting the large one takes about 1.2 seconds, in 35 MB with tiles of 64
and 55 MB with tiles of 128. With only AVX2 it takes about 1.5 seconds. Writing its gigabyte of
weights needs a disk that keeps up. Blending goes over the world twice, and takes two to two and a
half times as long, in about 40 MB with tiles of 64. Cells are painted in blocks of 32 by 8, so a
tile or a world that's narrower than that costs more for each cell.

Memory grows with the tile size and the number of rules. With `tile 4096`, the studio's world takes
about 2 GB, and over 8 GB with 100 more rules that cover it. It also grows with the number of cores,
the `limit` lines, the conflicts and the seams, but hardly with the world's size.

## What's proved
`stet prove --thorough` checks the proofs. These hold for every tile that the painter returns, given
the rules, samples, strokes, limit and neighbors that it was handed:
- Each cell's weights add up to exactly 255, and the tile has no more materials than its limit.
- The SIMD weights are exactly those of a plain model that works a cell at a time, in
  [src/model.stet](src/model.stet). A rule counts as showing just if it gives some cell some weight.
- The tile keeps as many materials as it can, drops the others in the order given above, and gives
  its bare ground to the right one. Blending's first pass chooses by the same rules.
- Hand paint is never lost without a conflict that names its material. Strokes are only said to
  overlap if they add up to more than 255, and to be dropped if they're too many for the limit.
- A takeover is reported exactly when it's due, ties included.
- Blending leaves nothing of a material beside a tile that dropped it, except hand paint and the
  remainder, and the tile's seams have all of that. It changes no cell whose gap to every other
  cut-down tile is the blend's width or more.

These are proved of the rest of the program:
- A narrow fade with no wobble is exactly all or nothing at its ends and beyond, and its width is
  right to within 1/128 of a sample.
- Gathering the tiles into a report loses no conflict, no seam and no rule that showed.
- A run replaces no file until its check for changed pictures has passed and the old report is gone,
  and it saves the new report last. It only changes files through the one folder that it opened.
- No PGM header can crash its reader, and one is only accepted if it matches the file's size.

The model shares two formulas with the painter: how an edge fades and wobbles, and the noise's hash.
A slip in one would be in both, so tests check them. The proofs don't say that painting never panics.

## What's only tested
`stet test --thorough --scripts` runs the tests. Those in [src/command/](src/command/) run the whole
command on a simulated machine, and the scripts in [test/](test/) run the built program.
- The way from the files to the painter, and from there to weights.bin and the exit code, is compared
  on generated worlds with a second plain version, which reads the rule file for itself. So are most
  of the report's lines, and the reason that a rule never showed.
- Generated fades show that the cover is within 4 of the real curve, and that a fade which isn't
  narrow is rounded as described.
- The preview, and the rest of the report's wording, are checked on small worlds.
- Simulated runs meet failing disks, other runs, links, moved folders and pictures that change, and
  have to leave whole files that belong together.
- The scripts paint 100 square miles and add up every cell, compare a world's files with known
  digests, and check that many `limit` lines don't slow a run much.
