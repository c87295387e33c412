import random
import ./edge { Edge }
import ./generated { any_rule_file }
import ./limits { Limits }
import ./plain_rules

const opening = """
  grid height -100 2400
  noise drifts size 48 octaves 3
  material grass #5a8c3a
  material snow #F0F4ff
  base grass

  """

const whole_file = opening + """
  tile 32  // cells on a side
  limit 3
  limit 2 from 1 0 to 4 2
  limit 1 from 4 2 to 5 5
  seed 9
  rule caps paints snow strength 80
    where height above 1150 fade 250 wobble 25.5 by drifts
    where drifts below 25
  keep grass
  """

test "a file with every kind of line" {
  recipe = parse(whole_file)
  expect recipe.tile_size == 32 and recipe.grids == ["height"] and recipe.base == 0
  expect recipe.materials[1] == Material { name: "snow", color: [0xf0, 0xf4, 0xff] }
  expect recipe.noises.map(pattern => (pattern.spacing, pattern.octaves)) == [(48, 3)]
  conditions = [
    Condition { field: :grid(0), edge: Edge(:above, 32768, 6554, 668), wobble_by: 0 },
    Condition { field: :noise(0), edge: Edge(:below, 16384) },
  ]

  expect recipe.rules == [Rule { name: "caps", line: 11, material: 1, strength: 204, conditions }]
}

test "a tile has the limit of the last area that it's in" {
  recipe = parse(whole_file)
  var sweep = Limits(recipe)
  rows = List.filled_by(7, _ => sweep.next_row(recipe, 6))
  limits = [(0, 0), (1, 0), (4, 1), (4, 2), (5, 5), (3, 3), (5, 6)].map(
    ((column, row)) => rows[row][column]
  )
  expect limits == [3, 2, 2, 1, 1, 3, 3]
}

test "the defaults, in a file saved on Windows" {
  recipe = parse("\u{feff}" + opening.replace("\n", "\r\n"))
  expect recipe.tile_size == 64 and recipe.limit == 4
  expect recipe == parse(opening + "seed 0")
}

test "a noise changes with the seed and with its name, but not with its position" {
  seed = parse(opening).noises[0].seed
  expect parse(opening + "seed 1").noises[0].seed != seed
  noises = parse("noise other size 48 octaves 3\n" + opening).noises
  expect noises[0].seed != seed and noises[1].seed == seed
}

test "every number is the one that the plain version reads" (seed: u32) {
  var rng = random.new(seed)
  text = any_rule_file(edit rng)
  (recipe, plain) = (parse(text), plain_rules.read(text))
  expect recipe.rules == plain.rules and recipe.noises == plain.noises and recipe.base == plain.base
  expect recipe.stand_ins == plain.stand_ins
}

test "every strength is the nearest weight to its percentage" {
  percent = each(0..=100)
  strength = parse("{opening}rule r paints snow strength {percent}").rules[0].strength
  expect -50 < 100 * Int(strength) - 255 * percent <= 50
}

table Bad       | line: Str                                 | message: Str {
  keyword       | "paint snow"                              | "a line can't start with `paint`"
  twice         | "base snow"                               | "`base` is already set"
  zero          | "limit 0"                                 | "expected a limit from 1 to 4294967295, but found `0`"
  area          | "limit 1 from 2 2 to 1 2"                 | "an area goes from its top left tile to its bottom right one"
  short         | "grid slope 0"                            | "expected a number for the value of white at the end of the line"
  flat          | "grid slope 5 5"                          | "the value of white has to be above that of black"
  path          | "grid ../x 0 1"                           | "a name can only have ASCII letters, digits, _ and -, unlike `../x`"
  same_field    | "noise height size 4"                     | "there's already a grid or a noise named `height`"
  octaves       | "noise n size 7 octaves 4"                | "expected a number of octaves from 1 to 3, but found `4`"
  color         | "material mud #123"                       | "expected a color such as #5a8c3a, but found `#123`"
  same_material | "material snow #ffffff"                   | "there's already a material named `snow`"
  same_rule     | "rule caps paints grass"                  | "there's already a rule named `caps`"
  material      | "rule r paints mud"                       | "no material named `mud` comes before this line"
  field         | "where slope above 1"                     | "no grid or noise named `slope` comes before this line"
  side          | "where height over 1"                     | "expected `above` or `below`, but found `over`"
  fade          | "where height above 1 fade -1"            | "a fade or a wobble has to be from 0 to the whole range of its grid or noise"
  wobble        | "where height above 1 wobble 2 by height" | "a wobble has to be by a noise"
  extra         | "where height above 1 fdae 2"             | "didn't expect `fdae`"
}

test "a mistake is refused with its line" {
  bad = each(Bad.all)
  expect parse("{whole_file}\n{bad.line}") fails Mistake { line: 15, message }
    and message == bad.message
}

fn with_base(materials: Str) -> Recipe {
  parse(opening.replace("base grass", "material else #000000\nbase {materials}"))
}

test "the base can have stand-ins, which are declared and all differ" {
  expect with_base("grass").stand_ins == []
  expect with_base("snow else else else grass").stand_ins == [2, 0]
  (materials, reason) = each(
    ("grass else mud", "no material named `mud` comes before this line"),
    ("grass else grass", "`grass` is already in this line"),
    ("grass else snow else else else snow", "`snow` is already in this line"),
    ("grass else", "expected a material at the end of the line"),
    ("grass snow", "didn't expect `snow`"),
  )

  expect with_base(materials) fails Mistake { line: 6, message } and message == reason
}

test "a blend is from 0 to the tile size, whichever line comes first" {
  expect parse(opening).blend == 0 and parse(opening + "blend 64").blend == 64
  expect parse(opening + each("blend 100\ntile 100", "tile 100\nblend 100")).blend == 100
  (lines, at, reason) = each(
    ("blend 65", 6, "a blend can't be wider than a tile, which is 64"),
    ("blend 5\ntile 4", 6, "a blend can't be wider than a tile, which is 4"),
    ("tile 4\nblend 5", 7, "a blend can't be wider than a tile, which is 4"),
    ("blend 0\nblend 0", 7, "`blend` is already set"),
    ("blend -1", 6, "expected a blend's width from 0 to 4294967295, but found `-1`"),
    ("blend 1.5", 6, "expected a blend's width from 0 to 4294967295, but found `1.5`"),
    ("blend", 6, "expected a blend's width from 0 to 4294967295 at the end of the line"),
    ("blend 1 2", 6, "didn't expect `2`"),
  )

  expect parse(opening + lines) fails Mistake { line, message } and line == at and message == reason
}

fn marks(lines: Str) -> List<Bool> {
  parse(opening + lines).materials.map(material => material.is_marked)
}

test "`keep` marks any material, and the lines' order means nothing" {
  expect marks("") == [false, false] and marks("keep snow") == [false, true]
  expect marks("keep grass  // the base") == [true, false]
  expect marks("material keep #000000\nkeep keep") == [false, false, true]
  expect marks(each("keep snow\nkeep grass", "keep grass\nkeep snow")) == [true, true]
}

test "`keep` can come before the base's line, or between a rule and its condition" {
  early = opening.replace("base grass", "keep snow\nbase grass else snow")
  expect parse(early).materials[1].is_marked
  recipe = parse(opening + "rule caps paints snow\nkeep snow\nwhere height above 1")
  expect recipe.materials[1].is_marked and recipe.rules[0].conditions.size == 1
}

test "`keep` takes one material, which is declared and isn't marked yet" {
  (lines, at, reason) = each(
    ("keep", 6, "expected a material at the end of the line"),
    ("keep snow grass", 6, "didn't expect `grass`"),
    (
      "keep snow,grass",
      6,
      "a name can only have ASCII letters, digits, _ and -, unlike `snow,grass`",
    ),
    ("keep height", 6, "no material named `height` comes before this line"),
    ("keep mud\nmaterial mud #000000", 6, "no material named `mud` comes before this line"),
    ("keep snow\nkeep grass\nkeep snow", 8, "`snow` already has a `keep` line"),
  )

  expect parse(opening + lines) fails Mistake { line, message } and line == at and message == reason
}

test "a file needs a grid and a base, and a condition needs a rule" {
  expect parse("") fails Mistake { line: none, message: "there's no `grid` line" }
  expect parse("grid g 0 1") fails Mistake { line: none, message: "there's no `base` line" }
  expect parse(opening + "where height above 1") fails Mistake {
    line: 6,
    message: "`where` has to follow a rule",
  }
}

test "no word, wherever it's put, makes the parser panic" (at: u16, word: Text, number: Int) {
  var words = whole_file.split(' ').map(each => Text(each))
  words[Int(at) % words.size] = each(word, "{number}", "{Number.units(number)}")
  _ = parse(words.join(" ")) catch Mistake(_) { return }
}
