// Gathers what happened in each tile, and words it for the artists.
import leb128
import ./blend { Seam }
import ./canvas
import ./conflict { Conflict }
import ./fate { Fate }
import ./recipe { Place, Recipe }
import ./tile { Tile }

// `shares` has an entry for each material, and `fates` has the best that each rule did in any tile.
pub type Report {
  tiles: Size = 0,
  shares: List<Share>,
  fates: List<Fate>,
  conflicts: List<(Place, Conflict)> = [],
  drops: Drops = Drops {},
  is_blended: Bool,
  seams: List<(Place, Seam)> = [],
}

data Share { weight: Size = 0, tiles: Size = 0 }

// Most tiles may be cut down, so each takes only a few bytes here: its column, row and limit, how
// many materials it dropped, and their numbers.
data Drops { count: Size = 0, numbers: List<u8> = [] }

pub fn Report.new(recipe: Recipe) -> Report {
  Report {
    shares: recipe.materials.map(_ => Share {}),
    fates: recipe.rules.map(_ => :unmatched),
    is_blended: recipe.blend > 0,
  }
}

pub fn Report.add_tile(edit self, place: Place, tile: Tile) {
  claim @conflicts == old @conflicts + tile.conflicts.map(conflict => (place, conflict))
  claim @seams == old @seams + tile.seams.map(seam => (place, seam))
  claim are_shown_in_either(@fates, old @fates, tile.fates)

  @tiles += 1
  for layer in tile.layers {
    @shares[layer.material].add(Share { weight: canvas.total(layer.weights), tiles: 1 })
  }

  @raise_fates(tile.fates)
  for conflict in tile.conflicts { @conflicts.push((place, conflict)) }
  for seam in tile.seams { @seams.push((place, seam)) }
  if not tile.dropped.is_empty() {
    @drops.count += 1
    for number in [place.column, place.row, tile.limit, tile.dropped.size] {
      leb128.put(edit @drops.numbers, u64(number))
    }

    for material in tile.dropped { leb128.put(edit @drops.numbers, u64(material)) }
  }
}

// Adds the report on the tiles that come next.
pub fn Report.append(edit self, later: Report) {
  claim @conflicts == old @conflicts + later.conflicts
  claim @seams == old @seams + later.seams
  claim are_shown_in_either(@fates, old @fates, later.fates)

  @tiles += later.tiles
  for material, share in later.shares { @shares[material].add(share) }
  @raise_fates(later.fates)
  @conflicts.extend(later.conflicts)
  @seams.extend(later.seams)
  @drops.count += later.drops.count
  @drops.numbers.extend(later.drops.numbers)
}

// A rule has shown just if it did in one part of the world or the other.
spec fn are_shown_in_either(fates: [Fate], first: [Fate], second: [Fate]) -> Bool {
  fates.size == first.size and every rule, fate in fates {
    (fate is :shown) == (first[rule] is :shown or second.get(rule) == :shown)
  }
}

fn Share.add(edit self, other: Share) {
  @weight += other.weight
  @tiles += other.tiles
}

fn Report.raise_fates(edit self, fates: [Fate]) {
  for rule, fate in fates {
    if Int(fate) > Int(@fates[rule]) { @fates[rule] = fate }
  }
}

pub fn Report.has_conflicts(self) -> Bool { not @conflicts.is_empty() }

pub fn Report.summary(self) -> Text {
  unseen = @fates.count(fate => fate is not :shown)
  [
    "{@tiles.with_noun("tile", "tiles")} painted",
    "{@drops.count.with_commas()} cut down to the limit",
    "{unseen.with_noun("rule", "rules")} never showed",
    @conflicts.size.with_noun("conflict", "conflicts"),
  ].join(", ") + if @is_blended { ", {@seams.size.with_noun("seam", "seams")} left" } else { "" }
}

// Passes the report's text to `add`, a piece at a time.
pub fn Report.write<E>(self, recipe: Recipe, add: fn([u8]) fails E) {
  add("{@summary()}\n")
  write_section("Materials", @share_lines(recipe), add)
  write_section("Rules that never showed", @unseen_lines(recipe), add)
  write_heading("Conflicts", @conflicts.size, add)
  for (place, conflict) in @conflicts {
    add("  tile {place.column} {place.row}: {describe(conflict, recipe)}\n")
  }

  write_heading("Tiles cut down to the limit", @drops.count, add)
  @drops.write(recipe, add)
  if @is_blended { @write_seams(recipe, add) }
}

fn Report.write_seams<E>(self, recipe: Recipe, add: fn([u8]) fails E) {
  write_heading("Seams that blending left", @seams.size, add)

  // They were added by row, column and material, and those of equal weight stay in that order.
  var order = List<Size>.filled_by(@seams.size, at => at)
  order.sort_by_int(at => -@seams[at].1.weight)
  for at in order {
    (place, seam) = @seams[at]
    amount = "weight {seam.weight.with_commas()} in {seam.cells.with_noun("cell", "cells")}"
    add("  tile {place.column} {place.row}: {recipe.materials[seam.material].name}, {amount}\n")
  }
}

fn write_heading<E>(title: Str, line_count: Size, add: fn([u8]) fails E) {
  add("\n{title}\n")
  if line_count == 0 { add("  none\n") }
}

fn write_section<E>(title: Str, lines: [Text], add: fn([u8]) fails E) {
  write_heading(title, lines.size, add)
  for line in lines { add("  {line}\n") }
}

fn Drops.write<E>(self, recipe: Recipe, add: fn([u8]) fails E) {
  var at = 0, line = ""
  for _ in 0..@count {
    (column, row, limit) = (@read(edit at), @read(edit at), @read(edit at))
    line.clear()
    line.add("  tile {column} {row}: dropped ")
    for number in 0..@read(edit at) {
      if number > 0 { line.add(", ") }
      line.add(recipe.materials[@read(edit at)].name)
    }

    line.add(" to fit a limit of {limit}\n")
    add(line)
  }
}

fn Drops.read(self, edit at: Int) -> Int {
  Int(leb128.read(@numbers, edit at) else panic("each drop has all its numbers"))
}

fn Report.share_lines(self, recipe: Recipe) -> List<Text> {
  whole = F64(@shares.sum(share => share.weight))
  List.filled_by(@shares.size, material => {
    share = @shares[material]
    percent = (100.0 * F64(share.weight) / whole).to_fixed(2)
    "{recipe.materials[material].name}: {percent}% of the ground, in {share.tiles.with_noun("tile", "tiles")}"
  })
}

fn Report.unseen_lines(self, recipe: Recipe) -> List<Text> {
  var lines = List<Text>()
  for number, rule in recipe.rules {
    if why_unseen(@fates[number]) is some(reason) {
      lines.push("{rule.name} (line {rule.line}): {reason}")
    }
  }

  lines
}

table why_unseen(fate: Fate) -> Str? {
  :unmatched => "it matches no cell"
  :covered   => "later rules or strokes cover it wherever it matches"
  :dropped   => "its material was dropped from every tile where it would show"
  :faded     => "blending faded it out wherever its material was kept"
  :shown     => none
}

fn describe(conflict: Conflict, recipe: Recipe) -> Text {
  match conflict {
    :overlap(overlap) => "strokes of {names(overlap.materials, recipe)} add up to more than 255 in "
      + "{overlap.cells.with_noun("cell", "cells")}, first at x {overlap.x} y {overlap.y}"
    :stroke_dropped(material) => "too many materials are painted by hand, so the strokes of {names([material], recipe)} were dropped"
    :stroke_takeover(material) => "hand-painted materials take every slot, so {names([material], recipe)} also fills the unpainted ground"
    :mark_takeover(material) =>
      "a marked material takes a slot, so {names([material], recipe)} fills the unpainted ground"
  }
}

fn names(materials: [Size], recipe: Recipe) -> Text {
  materials.map(material => recipe.materials[material].name).join(", ")
}
