# Notes

## Open questions
- **What if a tile's hand-painted materials alone are over its limit?** The spec says that this is
  reported, but not which promise gives way. Here the limit wins, since an engine can't draw the
  tile otherwise: the material with the least hand paint in that tile is dropped. The files are
  still written, and the command exits with 1.
- **Are strokes that overlap a conflict?** Here they are once they add up to more than 255 in a
  cell. They're scaled down in proportion, and the command exits with 1.
- **Where does a dropped material's weight go?** Here its rules are switched off in that tile, so
  whatever they covered shows through, if the tile keeps that material.
- **Is it a conflict if the base is hand-painted, and fills a tile whose slots all go to hand
  paint?** Here it isn't, since the base lies under everything. So with a limit of 1, a dab of grass
  turns a snowfield to grass, the report lists snow as dropped, and the command exits with 0.
- **Should a stroke that an overlap thins to nothing take a slot?** Here it does, since materials
  are chosen by the paint that the artists gave them. Strokes of 255, 255 and 1 in one cell can cost
  a tile a material that it turns out to have room for. The overlap is reported. The alternative is
  to count that stroke as dropped.
- **Should Ctrl-C remove the unfinished files?** Here it doesn't. They're hidden, can be as large as
  the weights, and stay in the output folder until the next run into it.

## Rules that must always hold
1. Every cell's weights add up to exactly 255.
2. No tile has more materials than its limit.
3. A tile over its limit loses its least-used automatic material first, and loses no more than it
   has to. A stroke counts towards the limit even if an overlap thins it to nothing.
4. What an artist painted by hand is never lost or thinned without a conflict in the report.
5. The SIMD code gives exactly the weights that the plain version does, and the same world always
   gives the same files.
6. A rule is listed as never showing exactly when it adds no weight to any cell of the output.
7. A run that fails never leaves half a file under an output's name, or a mix of two runs'
   files.

## Other rules
- A material's use is the sum of its weights over the tile, measured once, before any is dropped.
  Any hand paint in the tile makes it hand-painted there. Those are ranked by their hand paint, and
  then by their automatic use. A full tie drops the material that's declared later.
- The base can be dropped like any automatic material. The kept material that the rules use most
  then takes its place, or on a tie the earliest. That's a conflict only if every kept material is
  hand-painted, and the rules use a material that isn't kept at least as much as that one.
- A rule may add to a hand-painted material's weight, where the strokes leave room.
- A rule counts as showing even if it only paints a material over the same material.
- A rule whose cover rounds to nothing everywhere, as with a strength of 0, is said to match no cell.
- With no fade, a value that equals the threshold counts as above it.
- Numbers in rules have at most six decimal places. A threshold may lie outside its grid's range,
  but a fade or a wobble can't be wider than that range.
- A noise depends on the seed, its name, its size and its octaves, and not on where it's declared.
  Its finest octave has to be at least a cell wide.
- Where two rectangles with limits overlap, the later line counts. Any part that's outside the world
  is ignored.
- Any file in strokes/ that isn't a material's PGM is refused, unless its name starts with a dot.
- A link in the world's folder can't lead outside it. If weights.bin is a link, it's followed, unless
  it leads outside the output folder or to one of the other two files, which exits with 3. A link
  named preview.png or report.txt is replaced by the file.
- A run fails with 2 if a picture is written to while it's being read. That's judged by its size
  and its times, so setting its date or its permissions, or moving it, fails the run too. If a new
  file is saved in its place, the run finishes with the old one.
- If the summary can't be printed, as into a closed pipe, the files are kept and the exit code is 3.
- Runs into one folder take turns. One that fails may leave the weights with no preview or report,
  so report.txt being there means that the set is complete. Other files in that folder are left alone.
