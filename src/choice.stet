// What a tile settles on after its trial: which materials it keeps, and which gets its bare ground.
part proofs/choice

import ./blend { Cut }
import ./budget { Usage }
import ./canvas { Layer, has_material, weight_of }
import ./coats { Laid }
import ./model { PlainTile }
import ./recipe { Limit, Recipe }

// `filler` gets whatever weight the other materials leave.
pub data Choice { usages: List<Usage>, is_kept: List<Bool>, filler: Size }

pub fn Choice.new(take usages: List<Usage>, limit: Limit, recipe: Recipe) -> Choice {
  claim result.usages == old usages and budget.is_fair(result.is_kept, result.usages, limit)
  claim result.has_right_filler(recipe)

  is_kept = budget.choose(usages, limit)
  if is_kept[recipe.base] { return Choice { usages, is_kept, filler: recipe.base } }
  filler =
    recipe.stand_ins.first_where(material => is_kept[material]) else most_used(usages, is_kept)
  Choice { usages, is_kept, filler }
}

// Returns the first of the kept materials that the rules use most.
fn most_used(usages: [Usage], is_kept: [Bool]) -> Size {
  proved require is_kept.size == usages.size
  claim is_most_used(result, usages, is_kept)

  var best: Size = is_kept.find(true) else panic("a tile has cells, so it keeps a material")
  for material, usage in usages {
    if is_kept[material] and usage.by_rules > usages[best].by_rules { best = material }
  }

  best
}

// Returns the materials that the tile would use, but doesn't keep.
pub fn Choice.dropped(self) -> List<Size> {
  require @is_kept.size == @usages.size
  claim every material in result { material < @usages.size and not @is_kept[material] }
  claim every material, usage in @usages {
    result.has(material) == (usage.is_wanted() and not @is_kept[material])
  }

  var dropped = List<Size>()
  for material, usage in @usages {
    if usage.is_wanted() and not @is_kept[material] { dropped.push(material) }
  }

  dropped
}

pub fn Choice.kept(self) -> List<Size> {
  claim every material: Size { result.has(material) == (@is_kept.get(material) == true) }

  var kept = List<Size>()
  for material in 0..@is_kept.size {
    if @is_kept[material] { kept.push(material) }
  }

  kept
}

// Returns how much of each material the tile's trial has.
pub fn usages_of(
  recipe: Recipe,
  strokes: [Layer],
  trial: Laid,
  plain: ProofOnly<PlainTile>,
) -> List<Usage> {
  spec unlimited = plain.unlimited()
  proved require plain.scene.recipe == recipe and plain.strokes == strokes
  proved require trial.is_total_of(unlimited)
  claim measures(result, strokes) and are_uses(result, plain)

  var usages = recipe.materials.map(material => Usage { is_marked: material.is_marked })
  add_hand_paint(strokes, edit usages)

  spec amounts = range_list(0, recipe.rules.size).map(rule => unlimited.amount(rule))
  spec by_hand = usages
  prove amounts.sum() == trial.amounts.sum()
  for r, rule in recipe.rules {
    invariant every material, usage in usages {
      usage.by_hand == by_hand[material].by_hand
        and usage.is_marked == by_hand[material].is_marked
        and usage.by_rules == model.amount_of(material, recipe.rules[..r], amounts)
    }

    usages[rule.material].by_rules += trial.amounts[r]
  }

  usages[recipe.base].by_rules += trial.open
  usages
}

fn add_hand_paint(strokes: [Layer], edit usages: [Usage]) {
  proved require every usage in usages { usage.by_hand == 0 and usage.by_rules == 0 }
  claim measures(usages, strokes)
  claim every material, usage in usages {
    usage.by_hand == model.use_by_hand(strokes, material)
      and usage.by_rules == 0
      and usage.is_marked == (old usages)[material].is_marked
  }

  for stroke in strokes {
    usages[stroke.material].by_hand += canvas.total(stroke.weights)
  }
}

pub spec fn Choice.is_right_for(self, plain: PlainTile, limit: Limit) -> Bool {
  are_uses(@usages, plain)
    and budget.is_fair(@is_kept, @usages, limit)
    and @has_right_filler(plain.scene.recipe)
}

pub spec fn Choice.makes(self, cut: Cut?) -> Bool {
  Cut { kept, dropped } = cut else return every material: Size { not @drops(material) }
  not dropped.is_empty() and every material: Size {
    kept.has(material) == (@is_kept.get(material) == true)
      and dropped.has(material) == @drops(material)
  }
}

pub spec fn Choice.drops(self, material: Size) -> Bool {
  @usages.get(material) is some(usage) and usage.is_wanted() and @is_kept.get(material) == false
}

// The kept strokes and rules, once they're blended, don't cover all of the tile.
pub spec fn Choice.leaves_bare_ground(self, plain: PlainTile) -> Bool {
  rules = plain.with_strokes_of(@is_kept).layering(@is_kept)
  laid = range_list(0, plain.scene.recipe.rules.size).map(rule => rules.amount(rule)).sum()
  laid < rules.unpainted.sum()
}

spec fn are_uses(usages: [Usage], plain: PlainTile) -> Bool {
  opaque

  usages.size == plain.scene.recipe.materials.size and every material, usage in usages {
    usage.by_hand == model.use_by_hand(plain.strokes, material)
      and usage.by_rules == plain.use_by_rules(material)
      and usage.is_marked == plain.scene.recipe.materials[material].is_marked
  }
}

pub spec fn Choice.has_right_filler(self, recipe: Recipe) -> Bool {
  first = model.kept_grounds(recipe, @is_kept).first()
    else return is_most_used(@filler, @usages, @is_kept)
  @filler == first
}

spec fn is_most_used(best: Size, usages: [Usage], is_kept: [Bool]) -> Bool {
  best < usages.size and is_kept.get(best) == true and every other, usage in usages {
    if is_kept.get(other) == true { (usages[best].by_rules, other) >= (usage.by_rules, best) }
  }
}
