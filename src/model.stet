// What the rules paint in one cell, in whole numbers and with no shortcuts. The SIMD code is proved
// to give these answers. `x` and `y` are always a place in the world.
import ./noise_model
import ./recipe { Condition, Field, Recipe }
import ./rows { Rows }

pub spec data Scene { recipe: Recipe, grids: List<Rows> }

pub spec fn Scene.sample_at(self, field: Field, x: Int, y: Int) -> u16 {
  u16.wrap(match field {
    :grid(number) => if @grids.get(number) is some(rows) { rows.sample_at(x, y) } else { 0 }
    :noise(number) => if @recipe.noises.get(number) is some(pattern) {
      noise_model.value_at(pattern, x, y)
    } else {
      0
    }
  })
}

pub spec fn Scene.edge_at(self, condition: Condition, x: Int, y: Int) -> u8 {
  noise = if condition.wobble_by is some(number) { @sample_at(:noise(number), x, y) } else { 0 }
  condition.edge.cover_at(@sample_at(condition.field, x, y), noise)
}

// A rule's strength, times the cover of each condition in turn.
pub spec fn Scene.faded(self, strength: u8, conditions: [Condition], x: Int, y: Int) -> Int {
  claim 0 <= result <= 255

  last = conditions.last() else return strength
  portion(@faded(strength, conditions[..conditions.size - 1], x, y), @edge_at(last, x, y))
}

pub spec fn Scene.cover_at(self, rule: Int, x: Int, y: Int) -> Int {
  if @recipe.rules.get(rule) is some(each) {
    @faded(each.strength, each.conditions, x, y)
  } else {
    0
  }
}

// It's amount * fraction / 255, to the nearest whole number.
pub spec fn portion(amount: Int, fraction: Int) -> Int { (amount * fraction + 127) / 255 }
