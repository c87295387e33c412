# Reviews

## 2027-01-08, of c6b9ff0
Three bugs, all in the handling of files, and each needs an unusual setup. I found none in the
painting, the marks, the blending or the report's contents.

### What I tried
- About 4,500 generated worlds against a separate model in Python, with marks, stand-ins, blending,
  strokes, areas with limits, ties, tiles from 1 cell to the largest, and sides of up to 9,000 cells.
  The weights, the preview's pixels, the report and the exit code all matched, except that the model
  rounded three shares such as 3.125% down and the program up.
- Odd rule files, such as bad `keep` lines, keywords as names, CR LF and extreme numbers. Pictures
  that were cut short or had odd headers. Odd paths, OUT inside WORLD, and links, pipes and folders
  in the place of inputs and outputs.
- 100 square miles with tiles from 8 cells (32 s, blended) to the whole world (10 s, 6.4 GB), and with
  strokes in every cell (3.1 GB where four overlap, in tiles of 4,096). Worlds one cell wide or high,
  256 materials and 5,000 rules. Nothing panicked or took minutes.
- Four signals, a limit on file size, six runs at once, a run paused for two minutes, and changing
  the pictures and the output folder during a run.

### Bugs, worst first
Here `big` is from `demo/make_world.py --studio big 16094`, and `valley` from
`demo/make_world.py valley`.

**1. If the output folder is renamed during a run, that run damages the next one's files.**

    terrain-paint big out &
    sleep 0.3; mv out out.old
    terrain-paint valley out
    wait

- Right: any folder with a report.txt has that run's weights and preview, and the first run either
  finishes a whole set or exits with 3. NOTES.md says that "report.txt being there means that the set
  is complete", and rule 7 forbids a mix of two runs' files even when a run fails.
- Seen, four times out of four: both runs print their summaries, and neither reports an error. `out`
  has the valley's weights.bin (1,024 cells wide) beside big's report.txt ("63,504 tiles painted").
  The valley's own report and preview are gone. `out.old` has big's weights and preview, with no
  report. Three of those tries had `tile 16` in big's rules, which gives several seconds to do it in.
- With `mkdir out` in place of the second run, `out` ends up with a report and nothing else.

**2. weights.bin can end up as the preview or the report, with exit code 0.** With any good world:

    mkdir out; echo old > out/kept
    ln -s kept out/preview.png; ln -s preview.png out/weights.bin
    terrain-paint world out

- Right: exit with 3, as NOTES.md says of a weights.bin link that leads to one of the other two files.
- Seen: exit 0, and reading out/weights.bin gives the PNG. With report.txt in place of preview.png,
  it gives the report. The weights are in out/kept, which no output's name leads to any more.

**3. A write to a picture is missed if its date is put back and it also gains or loses a name.**

    terrain-paint big out &
    sleep 0.3; touch -r big/slope.pgm date
    for at in 1 200; do dd if=/dev/zero of=big/slope.pgm bs=1M seek=$at count=20 conv=notrunc; done
    touch -r date big/slope.pgm; ln big/slope.pgm backup
    wait

- Right: exit with 2 and leave the old files, as it does without the `ln`. README.md promises that
  "even if its date is put back", and this is neither of the exceptions that it gives.
- Seen: the files are replaced, with no error, by weights from part of each version of the picture.
  63,303 tiles are cut down, where the old picture gives 63,426 and the new one 63,153. The same
  happens if a new file is saved in the picture's place, instead of the `ln`.

### For the owner to decide
These follow README.md or NOTES.md, but could hurt an artist.
1. **A mark can pave a whole tile, with exit code 0.** This is the open question in NOTES.md. Take a
   meadow of 8 cells with `limit 2`, a road in one cell and a rock stroke of weight 1 in another.
   `keep road` makes all 8 cells road. If a rule also paints two cells rock, the hand-painted rock
   fills 7 instead. The report only says that grass was dropped.
2. **README.md's advice to mark the base too doesn't always help.** In that meadow it brings the
   grass back, but loses the road. In a snowfield that hides the base, the road still fills the tile.
   In the studio's valley at 1,024 cells with `limit 2`, gravel is over half of 12 tiles with no
   mark, 45 with `keep gravel`, and 83 with `keep grass` too. At the studio's own limit of 4, it's
   one tile with or without `keep gravel`.
3. **The faintest stroke can break a marked road, with exit code 0.** That's the meadow with both
   marks. Hand paint outranks a mark, which the ticket doesn't settle, and the report's line on a
   dropped road looks like any other. Should a dropped marked material be called out?
4. **A write through a memory mapping is missed,** as README.md warns. With the mapping written to
   both before and during the run, the weights matched neither version of the picture, with no error.
5. **A folder named `Strokes` is passed over in silence,** where names are case-sensitive, so all its
   hand paint is left out with exit code 0. A misnamed file inside `strokes` is refused.

I also tried two gaps that are already accepted as rules, and they act as described. With `limit 1`, a
dab of grass turns a snowfield to grass with exit code 0. And the list of seams doesn't name a road
that fills its tile beside one that never used it.
