# Notes

## Open questions
- **What if a tile's hand-painted materials alone are over its limit?** The spec says that this is
  reported, but not which promise gives way. Here the limit wins, since an engine can't draw the
  tile otherwise: the material with the least hand paint in that tile is dropped. The files are
  still written, and the command exits with 1.
- **Are strokes that overlap a conflict?** Here they are once they add up to more than 255 in a
  cell. They're scaled down in proportion, and reported in the same way.
- **Where does a dropped material's weight go?** Here its rules are switched off in that tile, so
  whatever they covered shows through.

## Rules that must always hold
1. Every cell's weights add up to exactly 255.
2. No tile has more materials than its limit.
3. A tile over its limit loses its least-used automatic material first, and loses no more than it
   has to.
4. What an artist painted by hand is never lost or thinned without a conflict in the report.
5. The SIMD code gives exactly the weights that the plain version does, and the same world always
   gives the same files.
6. A rule is listed as never showing exactly when it adds no weight to any cell of the output.
7. A run that fails never leaves half a file, or a mix of two runs' files.
