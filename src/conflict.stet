// What the artists have to be told about a tile: that hand paint was lost, or that its bare ground
// was taken over by a material that the rules wouldn't choose.
import ./budget { Usage }
import ./canvas { Layer, weight_at, weight_of }
import ./choice { Choice }
import ./ground { Ground }
import ./model
import ./recipe { Recipe }

pub type Conflict =
  | overlap(Overlap)
  | stroke_dropped(material: Size)

  // Hand-painted materials took every slot, so this one also had to fill the unpainted ground.
  | stroke_takeover(material: Size)

  // A mark cost a more-used material its slot, so this one had to fill the unpainted ground.
  | mark_takeover(material: Size)

// The cells whose strokes add up to more than 255. `x` and `y` are the first one's place in the
// world.
pub data Overlap { cells: Size, x: Size, y: Size, materials: List<Size> }

// Returns the conflicts in which hand paint is lost.
pub fn losses(ground: Ground, usages: [Usage], dropped: [Size]) -> List<Conflict> {
  claim every material in dropped {
    usages[material].by_hand == 0 or result.has(:stroke_dropped(material))
  }

  claim every cell in 0..ground.region.cells() {
    every material: Size {
      if is_crowded_in(ground.strokes, material, cell) { has_overlap_of(result, material) }
    }
  }

  claim has_no_takeover(result)
  claim every conflict in result {
    has_cause(conflict, ground) or any material in dropped {
      usages[material].by_hand > 0 and conflict is :stroke_dropped(_)
    }
  }

  var conflicts = List<Conflict>()
  if find_overlap(ground) is some(overlap) { conflicts.push(:overlap(overlap)) }
  for material in dropped {
    if usages[material].by_hand > 0 { conflicts.push(:stroke_dropped(material)) }
  }

  conflicts
}

fn find_overlap(ground: Ground) -> Overlap? {
  claim if result is some(overlap) { has_cause(:overlap(overlap), ground) }
  claim every cell in 0..ground.region.cells() {
    every material: Size {
      if is_crowded_in(ground.strokes, material, cell) {
        result is some(overlap) and overlap.materials.has(material)
      }
    }
  }

  region = ground.region
  crowded = canvas.crowded_cells(ground.strokes, region.cells())
  first = (try crowded.first()).cell
  Overlap {
    cells: crowded.size,
    x: region.x + first % region.width,
    y: region.y + first / region.width,
    materials: ground.strokes.filter_map(stroke => {
      if crowded.any(each => stroke.weights[each.cell] > 0) { stroke.material } else { none }
    }),
  }
}

spec fn is_crowded_in(strokes: [Layer], material: Size, cell: Int) -> Bool {
  weight_at(strokes, cell) > 255 and weight_of(strokes, material, cell) > 0
}

pub spec fn has_overlap_of(conflicts: [Conflict], material: Size) -> Bool {
  any conflict in conflicts {
    conflict is :overlap(overlap) and overlap.materials.has(material)
  }
}

pub spec fn has_cause(conflict: Conflict, ground: Ground) -> Bool {
  match conflict {
    :overlap(_) => any cell in 0..ground.region.width * ground.region.height {
      weight_at(ground.strokes, cell) > 255
    }
    :stroke_dropped(_) => ground.strokes.size > ground.limit
    :stroke_takeover(_) | :mark_takeover(_) => true
  }
}

// Adds a conflict if the filler only gets bare ground because hand paint or a mark took the slot of
// a material that the rules would choose.
pub fn add_takeover(edit conflicts: List<Conflict>, choice: Choice, recipe: Recipe, is_bare: Bool) {
  proved require choice.is_kept.size == choice.usages.size and choice.has_right_filler(recipe)
  proved require choice.filler < choice.usages.size
  proved require has_no_takeover(conflicts)
  claim are_takeovers_right(conflicts, choice, recipe, is_bare)
  claim conflicts == old conflicts
    or conflicts == old conflicts + [:stroke_takeover(choice.filler)]
    or conflicts == old conflicts + [:mark_takeover(choice.filler)]

  is_at_stake = is_bare and not recipe.is_base_or_stand_in(choice.filler)
  if is_at_stake and is_stroke_takeover(choice) {
    conflicts.push(:stroke_takeover(choice.filler))
  } else if is_at_stake and is_mark_takeover(choice) {
    conflicts.push(:mark_takeover(choice.filler))
  }
}

fn is_stroke_takeover(choice: Choice) -> Bool {
  proved require choice.is_kept.size == choice.usages.size and choice.filler < choice.usages.size

  // Where hand paint takes every slot, a tie is a conflict.
  claim result == (is_all_by_hand(choice) and (is_outdone(choice) or is_tied(choice)))

  not keeps_automatic(choice) and any material, usage in choice.usages {
    not choice.is_kept[material] and usage.by_rules >= choice.usages[choice.filler].by_rules
  }
}

fn is_mark_takeover(choice: Choice) -> Bool {
  proved require choice.is_kept.size == choice.usages.size and choice.filler < choice.usages.size

  // Where an automatic material has a slot, a tie is none.
  claim result == (not is_all_by_hand(choice) and is_outdone(choice))

  keeps_automatic(choice) and any material, usage in choice.usages {
    not choice.is_kept[material] and usage.by_rules > choice.usages[choice.filler].by_rules
  }
}

fn keeps_automatic(choice: Choice) -> Bool {
  any material, usage in choice.usages { choice.is_kept[material] and usage.by_hand == 0 }
}

spec fn has_no_takeover(conflicts: [Conflict]) -> Bool {
  every conflict in conflicts { conflict is not :stroke_takeover(_) | :mark_takeover(_) }
}

// `is_bare` is whether the tile has any bare ground.
pub spec fn are_takeovers_right(
  conflicts: [Conflict],
  choice: Choice,
  recipe: Recipe,
  is_bare: Bool,
) -> Bool {
  opaque

  is_at_stake = is_bare and model.kept_grounds(recipe, choice.is_kept).is_empty()
  reports_takeover(conflicts, choice, recipe, is_bare)
    and blames_strokes_rightly(conflicts, choice, is_at_stake)
    and blames_marks_rightly(conflicts, choice, is_at_stake)
}

// Bare ground that goes to the base or a stand-in is never a conflict. It only goes to another
// material if the rules use none more, or if a conflict says so.
spec fn reports_takeover(
  conflicts: [Conflict],
  choice: Choice,
  recipe: Recipe,
  is_bare: Bool,
) -> Bool {
  Choice { usages, filler, .. } = choice
  if filler == recipe.base or recipe.stand_ins.has(filler) { return has_no_takeover(conflicts) }
  if is_bare {
    conflicts.has(:stroke_takeover(filler))
      or conflicts.has(:mark_takeover(filler))
      or every usage in usages { usage.by_rules <= usages[filler].by_rules }
  }
}

// Bare ground is at stake in a tile that has some, and keeps neither the base nor a stand-in. Hand
// paint is then blamed just if it takes every slot, and the filler is outdone or tied.
spec fn blames_strokes_rightly(conflicts: [Conflict], choice: Choice, is_at_stake: Bool) -> Bool {
  conflicts.has(:stroke_takeover(choice.filler))
    == (is_at_stake and is_all_by_hand(choice) and (is_outdone(choice) or is_tied(choice)))
}

// A mark is blamed just if bare ground is at stake, the tile keeps an automatic material, and the
// filler is outdone. That's said once, and last.
spec fn blames_marks_rightly(conflicts: [Conflict], choice: Choice, is_at_stake: Bool) -> Bool {
  is_takeover = is_at_stake and not is_all_by_hand(choice) and is_outdone(choice)
  (conflicts.last() == :mark_takeover(choice.filler)) == is_takeover
    and every at, conflict in conflicts {
      if conflict is :mark_takeover(_) { is_takeover and at == conflicts.size - 1 }
    }
}

spec fn is_all_by_hand(choice: Choice) -> Bool {
  every kept, usage in choice.usages { choice.is_kept.get(kept) != true or usage.by_hand > 0 }
}

// The rules use a dropped material more than the filler.
spec fn is_outdone(choice: Choice) -> Bool {
  any lost, usage in choice.usages {
    choice.drops(lost) and usage.by_rules > choice.usages[choice.filler].by_rules
  }
}

// They use one that isn't kept just as much as the filler, even if that's not at all.
spec fn is_tied(choice: Choice) -> Bool {
  any other, usage in choice.usages {
    choice.is_kept.get(other) == false and usage.by_rules == choice.usages[choice.filler].by_rules
  }
}
