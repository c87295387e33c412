// The terms and lemmas that show that the coats, and the layers from them, are model.stet's.
part of coats

pub spec fn Coats.started(self) -> [Patch] { @patches.map(each => each.patch) }

// The covers are the rule's own, in every cell of the patch.
pub spec fn is_coat(covers: [Cover], blocks: Blocks, rule: Int, each: Patch, scene: Scene) -> Bool {
  opaque

  every y in 0..each.height {
    every x in 0..each.width {
      patch.cover_at(covers, blocks, x, y) == scene.cover_at(rule, each.x + x, each.y + y)
    }
  }
}

pub spec fn is_blank(rule: Int, each: Patch, scene: Scene) -> Bool {
  opaque

  every y in 0..each.height {
    every x in 0..each.width { scene.cover_at(rule, each.x + x, each.y + y) == 0 }
  }
}

// The lowest rule among a patch's coats before `end`.
spec fn lowest_rule(coats: [Coat], first: Int, end: Int, scene: Scene) -> Int {
  if first < end and coats.get(end - 1) is some(coat) { coat.rule } else { scene.recipe.rules.size }
}

// Each rule from the top down to `rule` either has its coat, in order, or covers none of the patch.
spec fn CoatedPatch.is_right(
  self,
  coats: [Coat],
  covers: [Cover],
  rule: Int,
  scene: Scene,
) -> Bool {
  @first <= @end <= coats.size
    and rule <= lowest_rule(coats, @first, @end, scene)
    and (every skipped in rule..lowest_rule(coats, @first, @end, scene) {
      is_blank(skipped, @patch, scene)
    })
    and every at in @first..@end {
      coats[at].is_next(lowest_rule(coats, @first, at, scene), covers, @patch, scene)
    }
}

spec fn Coat.is_next(self, above: Int, covers: [Cover], each: Patch, scene: Scene) -> Bool {
  @rule < above <= scene.recipe.rules.size
    and @first <= @end <= covers.size
    and is_coat(covers[@first..@end], @blocks, @rule, each, scene)
    and every skipped in @rule + 1..above { is_blank(skipped, each, scene) }
}

// The latest patch is right down to `rule`, and the others all the way.
pub spec fn Coats.are_right_down_to(self, rule: Int, scene: Scene) -> Bool {
  @used <= @covers.size
    and (if @patches.last() is some(latest) { latest.end == @coats.size })
    and every number, each in @patches {
      each.is_right(
        @coats,
        @covers[..@used],
        if number == @patches.size - 1 { rule } else { 0 },
        scene,
      )
    }
}

pub spec fn Coats.has_filled(self, rule: Size, blocks: Blocks, scene: Scene) -> Bool {
  end = @used + blocks.count_ones()
  end <= @covers.size
    and @patches.last() is some(latest)
    and is_coat(@covers[@used..end], blocks, rule, latest.patch, scene)
}

// What's in the room after the used covers doesn't matter.
pub proof fn room_is_spare(were: Coats, coats: Coats, rule: Int, scene: Scene) {
  require were.are_right_down_to(rule, scene), coats.only_differ_in_room(were)
  claim coats.are_right_down_to(rule, scene)
}

pub spec fn Coats.only_differ_in_room(self, other: Coats) -> Bool {
  @patches == other.patches
    and @coats == other.coats
    and @used == other.used
    and @used <= min(@covers.size, other.covers.size)
    and @covers[..@used] == other.covers[..@used]
}
