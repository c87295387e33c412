// What a rule file says, with its names resolved to positions and its numbers in samples.
import ./edge { Edge }
import ./noise { Pattern }

pub type TileSize = Int where 1 <= it <= u32.max_value()
pub type Limit = Int where it >= 1

// `rules` go from the bottom layer to the top, and `base` is the material beneath them all.
// In a tile that doesn't keep the base, the first of `stand_ins` that it does keep takes its place.
// `blend` is how many cells a material fades over. It's at most `tile_size`, and 0 is off.
pub data Recipe {
  tile_size: TileSize,
  blend: Size,
  limit: Limit,
  area_limits: List<AreaLimit>,
  grids: List<Text>,
  noises: List<Pattern>,
  materials: List<Material>,
  base: Size,
  stand_ins: List<Size>,
  rules: List<Rule>,
}
  where every rule in rules {
    every condition in rule.conditions {
      if condition.field is :grid(number) { number < grids.size }
    }
  }

pub fn Recipe.is_base_or_stand_in(self, material: Size) -> Bool {
  material == @base or @stand_ins.has(material)
}

// A tile's place among the tiles. The top left one is at 0, 0.
pub data Place { column: Size, row: Size }

// A limit for the tiles from `first` to `last`, with both included.
pub data AreaLimit { limit: Limit, first: Place, last: Place }

// `is_marked` is whether a `keep` line names it.
pub data Material { name: Text, color: [u8; 3], is_marked: Bool = false }

// A rule's cover is its strength, out of 255, times that of each of its conditions.
pub data Rule { name: Text, line: Size, material: Size, strength: u8, conditions: List<Condition> }

// `wobble_by` is the noise that the edge's wobble follows.
pub data Condition { field: Field, edge: Edge, wobble_by: Size? = none }
  where wobble_by is not none or edge.wobble == 0

pub type Field = grid(Size) | noise(Size)
