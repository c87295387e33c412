// The terms and lemmas that relate a choice to the tile's strokes.
part of choice

// A material counts as hand-painted if any of its strokes has weight, and not if it has no stroke.
pub spec fn measures(usages: [Usage], strokes: [Layer]) -> Bool {
  (every stroke in strokes {
    stroke.material < usages.size and usages[stroke.material].by_hand >= stroke.weights.sum()
  }) and every material, usage in usages { usage.by_hand == 0 or has_material(strokes, material) }
}

pub proof fn paint_is_measured(usages: [Usage], strokes: [Layer]) {
  require measures(usages, strokes)
  claim every cell: Size {
    every material: Size {
      if weight_of(strokes, material, cell) > 0 {
        material < usages.size and usages[material].by_hand > 0
      }
    }
  }
}

pub proof fn strokes_only_give_way_to_strokes(choice: Choice, strokes: [Layer], limit: Limit) {
  require measures(choice.usages, strokes), budget.is_fair(choice.is_kept, choice.usages, limit)
  claim every lost, usage in choice.usages {
    if usage.by_hand > 0 and not choice.is_kept[lost] { strokes.size > limit }
  } by {
    no_fewer_than_kept(strokes, choice.is_kept.with_item_at(lost, true))
  }
}

proof fn no_fewer_than_kept(strokes: [Layer], is_kept: [Bool]) {
  require every material in 0..is_kept.size {
    if is_kept[material] { has_material(strokes, material) }
  }

  claim is_kept.count(each => each) <= strokes.size
  decreases strokes.size

  if strokes.last() is some(last) {
    rest = if last.material < is_kept.size {
      is_kept.with_item_at(last.material, false)
    } else {
      is_kept
    }

    no_fewer_than_kept(strokes[..strokes.size - 1], rest)
  }
}
