# Reviews

## 2027-01-08, of c6b9ff0
Three bugs, all in the handling of files, and each needs an unusual setup. I found none in the
painting, the marks, the blending or the report's contents.

### What I tried
- About 4,500 generated worlds against a separate model in Python, with marks, stand-ins, blending,
  strokes, areas with limits, ties, tiles from 1 cell to the largest, and sides of up to 9,000 cells.
  The weights, the preview's pixels, the report and the exit code all matched, except that the model
  rounded three shares such as 3.125% down and the program up.
- Odd rule files, such as bad `keep` lines, keywords as names, CR LF and extreme numbers. Pictures
  that were cut short or had odd headers. Odd paths, OUT inside WORLD, and links, pipes and folders
  in the place of inputs and outputs.
- 100 square miles with tiles from 8 cells (32 s, blended) to the whole world (10 s, 6.4 GB), and with
  strokes in every cell (3.1 GB where four overlap, in tiles of 4,096). Worlds one cell wide or high,
  256 materials and 5,000 rules. Nothing panicked or took minutes.
- Four signals, a limit on file size, six runs at once, a run paused for two minutes, and changing
  the pictures and the output folder during a run.

### Bugs, worst first
Here `big` is from `demo/make_world.py --studio big 16094`, and `valley` from
`demo/make_world.py valley`.

**1. If the output folder is renamed during a run, that run damages the next one's files.**

    terrain-paint big out &
    sleep 0.3; mv out out.old
    terrain-paint valley out
    wait

- Right: any folder with a report.txt has that run's weights and preview, and the first run either
  finishes a whole set or exits with 3. NOTES.md says that "report.txt being there means that the set
  is complete", and rule 7 forbids a mix of two runs' files even when a run fails.
- Seen, four times out of four: both runs print their summaries, and neither reports an error. `out`
  has the valley's weights.bin (1,024 cells wide) beside big's report.txt ("63,504 tiles painted").
  The valley's own report and preview are gone. `out.old` has big's weights and preview, with no
  report. Three of those tries had `tile 16` in big's rules, which gives several seconds to do it in.
- With `mkdir out` in place of the second run, `out` ends up with a report and nothing else.

**2. weights.bin can end up as the preview or the report, with exit code 0.** With any good world:

    mkdir out; echo old > out/kept
    ln -s kept out/preview.png; ln -s preview.png out/weights.bin
    terrain-paint world out

- Right: exit with 3, as NOTES.md says of a weights.bin link that leads to one of the other two files.
- Seen: exit 0, and reading out/weights.bin gives the PNG. With report.txt in place of preview.png,
  it gives the report. The weights are in out/kept, which no output's name leads to any more.

**3. A write to a picture is missed if its date is put back and it also gains or loses a name.**

    terrain-paint big out &
    sleep 0.3; touch -r big/slope.pgm date
    for at in 1 200; do dd if=/dev/zero of=big/slope.pgm bs=1M seek=$at count=20 conv=notrunc; done
    touch -r date big/slope.pgm; ln big/slope.pgm backup
    wait

- Right: exit with 2 and leave the old files, as it does without the `ln`. README.md promises that
  "even if its date is put back", and this is neither of the exceptions that it gives.
- Seen: the files are replaced, with no error, by weights from part of each version of the picture.
  63,303 tiles are cut down, where the old picture gives 63,426 and the new one 63,153. The same
  happens if a new file is saved in the picture's place, instead of the `ln`.

### For the owner to decide
These follow README.md or NOTES.md, but could hurt an artist.
1. **A mark can pave a whole tile, with exit code 0.** This is the open question in NOTES.md. Take a
   meadow of 8 cells with `limit 2`, a road in one cell and a rock stroke of weight 1 in another.
   `keep road` makes all 8 cells road. If a rule also paints two cells rock, the hand-painted rock
   fills 7 instead. The report only says that grass was dropped.
2. **README.md's advice to mark the base too doesn't always help.** In that meadow it brings the
   grass back, but loses the road. In a snowfield that hides the base, the road still fills the tile.
   In the studio's valley at 1,024 cells with `limit 2`, gravel is over half of 12 tiles with no
   mark, 45 with `keep gravel`, and 83 with `keep grass` too. At the studio's own limit of 4, it's
   one tile with or without `keep gravel`.
3. **The faintest stroke can break a marked road, with exit code 0.** That's the meadow with both
   marks. Hand paint outranks a mark, which the ticket doesn't settle, and the report's line on a
   dropped road looks like any other. Should a dropped marked material be called out?
4. **A write through a memory mapping is missed,** as README.md warns. With the mapping written to
   both before and during the run, the weights matched neither version of the picture, with no error.
5. **A folder named `Strokes` is passed over in silence,** where names are case-sensitive, so all its
   hand paint is left out with exit code 0. A misnamed file inside `strokes` is refused.

I also tried two gaps that are already accepted as rules, and they act as described. With `limit 1`, a
dab of grass turns a snowfield to grass with exit code 0. And the list of seams doesn't name a road
that fills its tile beside one that never used it.

## 2027-01-08, a second look, of 48abbee
Two more bugs: one in runs that wait their turn, and one in narrow fades. The code hasn't changed
since the review above, so its three bugs are still open.

### What I tried
- Queued runs with edits between them, removing the world or the output folder during a run, and
  adding a stroke during one. Ctrl-C during the weights and the report, closed standard streams,
  folder names that aren't UTF-8, and 5,000 random chains of links from weights.bin.
- About 2,000 runs of the built program with one system call failed or killed by strace. None left
  half a file, a mix of two runs' files, or exit code 0 with a wrong file.
- Fades and thresholds against the real curve, at both depths. Odd numbers, line ends and encodings.
- Noises with other names, seeds and tile sizes, and previews of worlds over 500,000 cells long.
- A picture of 9.8 GB, weights of 4.9 GB, and a single tile of over 2 GB. Nothing panicked.
- One core, and no AVX-512 (under valgrind), give the same files. The program from before marks
  (f1f6317) gives the same files for 100 square miles, in the same time.

### Bugs, worst first
**1. A run that waited its turn can overwrite a later run's files with those of older rules.** This
is what painting on every save would do. `big` is as above.

    for n in 4 3 2; do
      sed -i "s/^limit .*/limit $n/" big/rules.txt
      terrain-paint big out & sleep 0.4
    done
    wait; tail -1 out/report.txt

- Right: `out` ends up painted with `limit 2`, which rules.txt says and the last run was given. Or
  else the outdated run says so. NOTES.md promises no order for the turns, but an owner wouldn't want
  the newest result to be lost in silence.
- Seen, 7 times out of 14: the report ends "to fit a limit of 3", so its tiles are over the limit in
  rules.txt. Each run prints its usual summary, and none reports an error.

**2. A narrow fade on a 16-bit grid isn't centered on its value.** Here road.pgm is in whole meters,
and its cells are 2, 3, 4, 5 and 6 meters from a road.

    mkdir world; printf 'P5 5 1 65535\n\0\2\0\3\0\4\0\5\0\6' > world/road.pgm
    printf '%s\n' 'grid road 0 65535' 'material grass #55873b' 'material gravel #9b958a' \
      'base grass' 'rule lane paints gravel' 'where road below 4 fade 3' > world/rules.txt
    terrain-paint world out; tail -c 5 out/weights.bin | od -An -tu1

- Right: gravel is about 255, 237, 127, 19, 0. README.md says that "the fade is centered on VALUE",
  and that its cover is close to the real curve. The same distances in 8 bits, with
  `grid road 0 255`, give just those weights. The 4 and the 3 are both whole numbers of samples.
- Seen: 255, 189, 67, 0, 0, with exit code 0, so the road is half a meter narrower on each side.
  `fade 1` gives a hard edge, with 0 at 4 meters instead of 127.
- It can also err the other way. `below 3.1 fade 2` gives 127 at 4 meters, where 2 is right. With
  `grid road 0 16094`, which spans 100 square miles, `below 3 fade 1` is out by up to 70 of 255.
  With the studio's `grid road 0 51`, `below 5 fade 4` is within 2.
- The test of this curve lets an edge move by three samples, so some of this may be accepted. But
  README.md gives no such allowance, and only says that the value and the fade are rounded.

### For the owner to decide
1. **Memory also grows with the number of rules,** which README.md doesn't say. With `tile 4096`,
   `big` takes 2.1 GB, and 8.8 GB with 100 more rules that each cover much of the world.
2. **A comment can change another rule, with exit code 0.** If a `rule` line is commented out, its
   `where` lines join the rule before it, even across a blank line. And a comment that ends in a lone
   CR or U+2028, which some editors show as a line's end, hides the `where` line after it.
3. **A stroke file that's added during a run is left out,** with no warning, though writing to one
   that's already there fails the run.
