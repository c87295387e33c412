// Works out the tiles' limits, a row of tiles at a time from the top. There may be an area for each
// tile, so a row only looks at those that cross it.
import ./recipe { Limit, Recipe }

// The lists have positions among the recipe's areas. `waiting` has those that haven't begun above
// `row`, with the next to begin last.
pub type Limits { row: Size = 0, waiting: List<Size>, begun: List<Size> = [] }

pub fn Limits.new(recipe: Recipe) -> Limits {
  areas = recipe.area_limits
  var waiting = List<Size>.filled_by(areas.size, number => number)
  waiting.sort_by_int(number => -areas[number].first.row)
  Limits { waiting }
}

// Where areas overlap, the last one counts.
pub fn Limits.next_row(edit self, recipe: Recipe, columns: Size) -> List<Limit> {
  areas = recipe.area_limits
  starting = @waiting.partition_point(number => areas[number].first.row > @row)
  @begun.append(@waiting.split_off(starting))
  @begun.retain(number => areas[number].last.row >= @row)
  @begun.sort()
  @row += 1

  var limits = List.filled(columns, recipe.limit)
  for number in @begun {
    area = areas[number]
    limits[min(area.first.column, columns)..min(area.last.column + 1, columns)].fill(area.limit)
  }

  limits
}
