# Notes

## Open questions
None.

## Rules that must always hold
1. Every cell's weights add up to exactly 255.
2. No tile has more materials than its limit.
3. A tile over its limit loses its unmarked automatic materials first, and then those that `keep`
   marks. Of each kind the least used goes first, and it loses no more than it has to. A stroke
   counts towards the limit even if an overlap thins it to nothing.
4. What an artist painted by hand is never lost or thinned without a conflict in the report.
5. The SIMD code gives exactly the weights that the plain version does, and the same world always
   gives the same files.
6. A rule is listed as never showing exactly when it adds no weight to any cell of the output.
7. A run that fails never leaves half a file under an output's name, or a mix of two runs'
   files.
8. Neither stand-ins nor blending changes which materials a tile keeps or drops.
9. With blending on, a cell that touches a tile which dropped a material has none of it, except hand
   paint and the ground's remainder, and the report lists all of that.
10. Blending changes no cell whose gap to every other cut-down tile is the blend's width or more.
11. A marked material never loses its slot to an unmarked automatic one.
12. A world with no `keep` line gives the same files as it did before there were marks, as fast,
    except for the conflicts' heading and narrow fades.
13. A mark never hands a tile's bare ground to a lesser-used material, other than the base or a
    stand-in, without a conflict.
14. Waiting never makes a run outdated: it paints the rules, grids and strokes as they stand when its
    turn comes.
15. A folder's report always sits beside its own run's weights and preview. If the folder is renamed,
    removed or replaced, a run finishes all three files in one folder or exits with 3, and never
    spoils another run's set.
16. For a fade of one step or more, with no wobble, a condition's cover is within 4 of the real
    curve, and is exactly all or nothing at the fade's ends and beyond.

## Other rules
- If a tile's hand-painted materials alone are over its limit, the limit wins: the one with the least
  hand paint there is dropped. The files are still written, and the command exits with 1.
- Strokes that overlap are a conflict once they add up to more than 255 in a cell. They're scaled
  down in proportion, and the command exits with 1.
- Materials are chosen by the paint that the artists gave them. So strokes of 255, 255 and 1 in one
  cell can cost a tile a material that it turns out to have room for.
- A dropped material's rules are switched off in that tile, so whatever they covered shows through,
  if the tile keeps that material.
- A material's use is the sum of its weights over the tile, measured once, before any is dropped.
  Any hand paint in the tile makes it hand-painted there. Those are ranked by their hand paint, and
  then by their automatic use. A full tie drops the material that's declared later.
- Marks don't change the order among hand-painted materials, and dropping a marked automatic
  material is no conflict in itself.
- A tile only keeps materials that it would use with no limit, so being the base, a stand-in or
  marked earns no slot. One that it keeps still counts as kept if blending leaves it no weight, but
  isn't written.
- The base can be dropped like any automatic material. The first stand-in that the tile keeps then
  takes its place, which is never a conflict. If it keeps none, the kept material that the rules use
  most does, or on a tie the earliest. If every kept material is hand-painted, that's a conflict when
  the rules use a material that isn't kept at least as much as that one. Otherwise they have to use
  it more.
- It's no conflict if the base is hand-painted, and fills a tile whose slots all go to hand paint. So
  with a limit of 1, a dab of grass turns a snowfield to grass, the report lists snow as dropped, and
  the command exits with 0.
- Blending can cause a conflict, in one way. Where a tile keeps neither the base nor a stand-in,
  ground that a faded rule leaves bare counts like any other. So a hand-painted or lesser-used
  material that has to fill it is reported, and the command exits with 1, though the same world gives
  0 without blending.
- The base can't be its own stand-in.
- With blending, a rule's cover fades towards the nearest tile that dropped its material. The base's
  and each stand-in's share of bare ground fades towards the nearest cut-down tile that doesn't keep
  it. What they leave goes to the material that would have the ground without blending.
- A tile that dropped a hand-painted or marked material counts as dropping it, like any other.
- A cell counts once in a seam, however many of the tiles that it touches dropped the material.
- A rule that never shows is said to be faded out if, with no limit, it would show in any tile that
  keeps its material, even if other tiles dropped it.
- A rule may add to a hand-painted material's weight, where the strokes leave room.
- A rule counts as showing even if it only paints a material over the same material.
- A rule whose cover rounds to nothing everywhere, as with a strength of 0, is said to match no cell.
- With no fade, a value that equals the threshold counts as above it.
- Numbers in rules have at most six decimal places. A threshold may lie outside its grid's range,
  but a fade or a wobble can't be wider than that range.
- A noise depends on the seed, its name, its size and its octaves, and not on where it's declared.
  Its finest octave has to be at least a cell wide.
- Where two rectangles with limits overlap, the later line counts. Any part that's outside the world
  is ignored.
- Any file in strokes/ that isn't a material's PGM is refused, unless its name starts with a dot.
- A link in the world's folder can't lead outside it. If weights.bin is a link, it's followed, unless
  it leads outside the output folder, or to or through one of the other two files, which exits with
  3. A link named preview.png or report.txt is replaced by the file. If weights.bin is a link too,
  the old report and preview are removed before the painting starts.
- A run fails with 2 if a picture is written to while it's being read. That's judged by its size
  and its times, so setting its date or its permissions, or moving it, fails the run too. If a new
  file is saved in its place, the run finishes with the old one.
- Ctrl-C doesn't remove the unfinished files. The next run into that folder does.
- If the summary can't be printed, as into a closed pipe, the files are kept and the exit code is 3.
- Runs into one folder take turns, in no set order. One that fails may leave the weights with no
  preview or report, so report.txt being there means that the set is complete. Other files in that
  folder are left alone.
- A world that's bad from the start exits with 2 at once, without waiting or making the output
  folder. One that has gone bad by the run's turn exits with 2 then, and leaves the old files.
- A run whose output folder is renamed after its turn has come finishes there, under the new name. If
  that happens while it's still waiting, it exits with 3 and changes nothing.
