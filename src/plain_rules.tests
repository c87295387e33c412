// The plain version's own reading of a valid rule file, from README.md. It calls none of the real
// parser's code, so that a slip between a rule's numbers and its edge shows up in the weights.
// It takes for granted that no name is also a keyword.
import fnv
import ./edge { Edge, Side }
import ./noise { Pattern }
import ./recipe { Condition, Field, Rule }

pub data PlainRecipe {
  materials: List<Text> = [],
  blend: Size = 0,
  base: Size = 0,
  stand_ins: List<Size> = [],
  marked: List<Int> = [],
  noises: List<Pattern> = [],
  rules: List<Rule> = [],
}

// Its numbers are in millionths.
data Span { field: Field, black: Int, white: Int }

pub fn read(text: Str) -> PlainRecipe {
  lines = text.lines().map(line => line.cut_text("//").0.words().map(word => Text(word)))
  seed = u32(whole(word_after(lines.flat_map(words => words), "seed") else "0"))
  var recipe = PlainRecipe {}, spans = Map<Text, Span>()
  for index, words in lines {
    [keyword, name, ..] = words else continue
    match keyword {
      "grid" => {
        field = Field.grid(spans.size - recipe.noises.size)
        spans[name] = Span { field, black: millionths(words[2]), white: millionths(words[3]) }
      }
      "noise" => {
        spans[name] = Span { field: :noise(recipe.noises.size), black: 0, white: 100_000_000 }
        recipe.noises.push(Pattern {
          seed: fnv.hash_32(concat([name, seed.le_bytes()])),
          spacing: whole(words[3]),
          octaves: whole(word_after(words, "octaves") else "1"),
        })
      }
      "blend" => recipe.blend = whole(name)
      "material" => recipe.materials.push(name)
      "base" => {
        recipe.base = number_of(recipe, name)
        recipe.stand_ins = words[2..].chunks(2).map(pair => number_of(recipe, pair[1]))
      }
      "keep" => recipe.marked.push(number_of(recipe, name))
      "rule" => recipe.rules.push(Rule {
        name,
        line: index + 1,
        material: number_of(recipe, words[3]),
        strength: u8(rounded(255 * whole(word_after(words, "strength") else "100"), 100)),
        conditions: [],
      })
      "where" => recipe.rules[recipe.rules.size - 1].conditions.push(condition(words, spans))
      else => {}
    }
  }

  recipe
}

fn condition(words: [Text], spans: Map<Text, Span>) -> Condition {
  Span { field, black, white } = spans[words[1]]
  (value, range) = (millionths(words[3]) - black, white - black)
  fade = millionths(word_after(words, "fade") else "0")
  side: Side = if words[2] == "above" { :above } else { :below }
  wobble = u16(rounded(millionths(word_after(words, "wobble") else "0") * 65535, range))
  edge = if 1 <= fade * 65535 / range < 256 {
    // Its ends are the first and the last 256th of a sample that are within the fade.
    first = ((2 * value - fade) * 65535 * 256).ceil_div(2 * range)
    last = ((2 * value + fade) * 65535 * 256).floor_div(2 * range)
    Edge { side, fade: :narrow(i32(first), u16(last - first)), wobble }
  } else {
    // A hard edge rises between one sample and the next.
    (first_above, samples) = ((value * 65535).ceil_div(range), rounded(fade * 65535, range))
    (end, width) = if samples == 0 {
      (first_above, 1)
    } else {
      (first_above + samples / 2, samples)
    }

    Edge { side, fade: :whole(i32(end - width), u16(width)), wobble }
  }

  Condition {
    field,
    edge,
    wobble_by: if word_after(words, "by") is some(name) and spans[name].field is :noise(number) {
      number
    } else {
      none
    },
  }
}

fn number_of(recipe: PlainRecipe, material: Str) -> Size {
  recipe.materials.find_where(name => name == material) else panic("the material is declared")
}

fn word_after(words: [Text], keyword: Str) -> Text? {
  words[1 + try words.find_where(word => word == keyword)]
}

fn whole(word: Str) -> Int { word.to_int() else panic("it's a number") }

fn millionths(word: Str) -> Int {
  (units, places) = word.cut('.')
  whole("{units}{(places else "").pad_end(6, '0')}")
}

pub fn rounded(numerator: Int, denominator: Int) -> Int {
  (2 * numerator + denominator) / (2 * denominator)
}
