import ./blend { Neighbor }
import ./canvas { Layer }
import ./recipe { Limit }
import ./region { Region }
import ./rows { Rows }

// What's supplied for a tile. `grids` are in the recipe's order, and `strokes` in their materials'.
// `neighbors` are the cut-down tiles that it blends towards.
pub data Ground {
  region: Region,
  limit: Limit,
  grids: [Rows],
  strokes: [Layer],
  neighbors: [Neighbor],
}
