// Chooses which materials a tile can afford.

// How much of one material a tile would have if there were no limit. Each number is a sum of
// weights over the tile's cells. `is_marked` is whether the artists asked to keep it.
pub data Usage { by_hand: Size = 0, by_rules: Size = 0, is_marked: Bool = false }

pub fn Usage.is_wanted(self) -> Bool { @by_hand > 0 or @by_rules > 0 }

// Hand paint outranks any amount of automatic paint. Among automatic materials, so does a mark.
fn Usage.is_at_most(self, other: Usage) -> Bool {
  if @by_hand != other.by_hand { return @by_hand < other.by_hand }
  if @by_hand == 0 and @is_marked != other.is_marked { return other.is_marked }
  @by_rules <= other.by_rules
}

// A mark only counts for a material that the tile would use, and has no hand paint of.
pub spec fn Usage.has_mark_that_counts(self) -> Bool {
  @is_marked and @by_hand == 0 and @by_rules > 0
}

// As many materials are kept as fit, and they're the first by hand paint, then by a mark, then by
// the rules' use, and then by the order that they're declared in. So only one choice is fair.
pub spec fn is_fair(is_kept: [Bool], usages: [Usage], limit: Int) -> Bool {
  is_kept.size == usages.size
    and is_kept.count(each => each) == min(limit, usages.count(u => u.by_hand + u.by_rules > 0))
    and every kept, more in usages {
      every lost, less in usages {
        if is_kept[kept] and not is_kept[lost] {
          (more.by_hand, more.has_mark_that_counts(), more.by_rules, lost)
            > (less.by_hand, less.has_mark_that_counts(), less.by_rules, kept)
        }
      }
    }
}

// Returns whether each material is kept.
pub fn choose(usages: [Usage], limit: Size) -> List<Bool> {
  claim is_fair(result, usages, limit)

  var is_kept = usages.map(usage => usage.is_wanted())
  var count = is_kept.count(each => each)
  while count > limit {
    is_kept[next_to_drop(usages, is_kept)] = false
    count -= 1
  }

  is_kept
}

fn next_to_drop(usages: [Usage], is_kept: [Bool]) -> Size {
  proved require is_kept.size == usages.size and is_kept.has(true)
  claim result < usages.size and is_kept[result]
  claim every m in 0..usages.size {
    if is_kept[m] { usages[result].is_at_most(usages[m]) }
  }

  claim every m in result + 1..usages.size {
    if is_kept[m] { not usages[m].is_at_most(usages[result]) }
  }

  var least: Size = is_kept.find(true) else panic("a material is kept")
  for m, usage in usages {
    if is_kept[m] and usage.is_at_most(usages[least]) { least = m }
  }

  least
}

// What artists can count on, in other words than `is_fair`'s, so that a slip there would show here.
pub proof fn fairness_does_no_harm(is_kept: [Bool], usages: [Usage], limit: Size) {
  require is_fair(is_kept, usages, limit)

  // No slot is spent on a material that the tile doesn't use.
  claim every m in 0..usages.size {
    if is_kept[m] { usages[m].by_hand + usages[m].by_rules > 0 }
  }

  // A hand-painted material only gives way to one with as much hand paint, and an automatic one
  // only to a hand-painted one, to one that's used as much or, if it's unmarked, to a marked one.
  claim every kept in 0..usages.size {
    every lost in 0..usages.size {
      if is_kept[kept] and not is_kept[lost] {
        usages[kept].by_hand >= usages[lost].by_hand
          and (usages[kept].by_hand > 0
            or usages[kept].by_rules >= usages[lost].by_rules
            or (usages[kept].is_marked and not usages[lost].is_marked))
      }
    }
  }

  // A marked material that the tile would use never loses its slot to an unmarked automatic one.
  claim every lost, usage in usages {
    if usage.is_marked and usage.by_hand + usage.by_rules > 0 and not is_kept[lost] {
      every kept, other in usages {
        if is_kept[kept] { other.is_marked or other.by_hand > 0 }
      }
    }
  }
}
