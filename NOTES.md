# Notes

## Open questions
None.

## Rules that must always hold
1. Every cell's weights add up to exactly 255.
2. No tile has more materials than its limit.
3. A tile over its limit loses its unmarked automatic materials first, and then those that `keep`
   marks, so a marked material never loses its slot to an unmarked automatic one. Of each kind the
   least used goes first, and the tile loses no more than it has to.
4. What an artist painted by hand is never lost or thinned without a conflict in the report.
5. A mark never hands a tile's bare ground to a lesser-used material, other than the base or a
   stand-in, without a conflict.
6. Neither stand-ins nor blending changes which materials a tile keeps or drops.
7. With blending on, a cell that touches a tile which dropped a material has none of it, except hand
   paint and the ground's remainder, and the report lists all of that.
8. Blending changes no cell whose gap to every other cut-down tile is the blend's width or more.
9. For a fade of one sample or more, with no wobble, a condition's cover is within 4 of the real
   curve, and is exactly all or nothing at the fade's ends and beyond.
10. The SIMD code gives exactly the weights that the plain version does, and the same world always
    gives the same files.
11. A rule is listed as never showing exactly when it adds no weight to any cell of the output.
12. A run never leaves half a file under an output's name, or a mix of two runs' files, and a report
    always sits beside its own run's weights and preview. If the folder is renamed, removed or
    replaced, a run finishes all three files in one folder or exits with 3, and never spoils another
    run's set.
13. Waiting never makes a run outdated: it paints the rules, grids and strokes as they stand when its
    turn comes.

## Other rules

### Choosing a tile's materials
- A material's use is the sum of its weights over the tile, measured once, before any is dropped.
- Hand-painted materials are ranked by their hand paint and then by their automatic use, whether or
  not they're marked.
- Of two materials that tie in full, the one that's declared later is dropped. Of two that tie for
  the bare ground, the earlier gets it.
- A stroke counts towards the limit even if an overlap thins it to nothing. So strokes of 255, 255
  and 1 in one cell can cost a tile a material that it turns out to have room for.
- A material that a tile keeps still counts as kept if blending leaves it no weight.
- A rule may add to a hand-painted material's weight, where the strokes leave room.

### Conflicts and blending
- Dropping a marked automatic material is no conflict in itself.
- It's no conflict if the base is hand-painted, and fills a tile whose slots all go to hand paint. So
  with a limit of 1, a dab of grass turns a snowfield to grass, the report lists snow as dropped, and
  the command exits with 0.
- Blending can cause a conflict, in one way. Where a tile keeps neither the base nor a stand-in,
  ground that a faded rule leaves bare counts like any other. So a hand-painted or lesser-used
  material that has to fill it is reported, and the command exits with 1, though the same world gives
  0 without blending.
- For blending, a tile that dropped a hand-painted or marked material counts as dropping it, like any
  other.
- A cell counts once in a seam, however many of the tiles that it touches dropped the material.

### Rules that never show
- A rule that never shows is said to be faded out if, with no limit, it would show in any tile that
  keeps its material, even if other tiles dropped it.
- A rule counts as showing even if it only paints a material over the same material.
- A rule whose cover rounds to nothing everywhere, as with a strength of 0, is said to match no cell.

### The rule file
- The base can't be its own stand-in.
- Numbers in rules have at most six decimal places. A threshold may lie outside its grid's range,
  but a fade or a wobble can't be wider than that range.
- A noise depends on the seed, its name, its size and its octaves, and not on where it's declared.
  Its finest octave has to be at least a cell wide.
- Where two rectangles with limits overlap, the later line counts. Any part that's outside the world
  is ignored.

### The world's folder
- Any file in strokes/ that isn't a material's PGM is refused, unless its name starts with a dot.
- A link in the world's folder can't lead outside it.
- A run fails with 2 if a picture is written to while it's being read. That's judged by its size
  and its times, so setting its date or its permissions, or moving it, fails the run too. If a new
  file is saved in its place, the run finishes with the old one.
- A world that's bad from the start exits with 2 at once, without waiting or making the output
  folder. One that has gone bad by the run's turn exits with 2 then, and leaves the old files.

### The output folder
- Runs take their turns in no set order. One that fails may leave the weights with no preview or
  report. Other files in the folder are left alone.
- A run whose output folder is renamed after its turn has come finishes there, under the new name. If
  that happens while it's still waiting, it exits with 3 and changes nothing.
- If weights.bin is a link, it's followed, unless it leads outside the output folder, or to or
  through one of the other two files, which exits with 3.
- A link named preview.png or report.txt is replaced by the file. If weights.bin is a link too, the
  old report and preview are removed before the painting starts.
- If the summary can't be printed, as into a closed pipe, the files are kept and the exit code is 3.
