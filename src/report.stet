// Gathers what happened in each tile, and words it for the artists.
import ./canvas
import ./recipe { Limit, Place, Recipe }
import ./tile { Conflict, Fate, Tile }

// `shares` has an entry for each material, and `fates` has the best that each rule did in any tile.
pub type Report {
  tiles: Size = 0,
  shares: List<Share>,
  fates: List<Fate>,
  conflicts: List<(Place, Conflict)> = [],
  drops: List<Drop> = [],
}

data Share { weight: Size = 0, tiles: Size = 0 }
data Drop { place: Place, limit: Limit, materials: List<Size> }

pub fn Report.new(recipe: Recipe) -> Report {
  Report { shares: recipe.materials.map(_ => Share {}), fates: recipe.rules.map(_ => :unmatched) }
}

pub fn Report.add_tile(edit self, place: Place, tile: Tile) {
  @tiles += 1
  for layer in tile.layers {
    @shares[layer.material].add(Share { weight: canvas.total(layer.weights), tiles: 1 })
  }

  @raise_fates(tile.fates)
  for conflict in tile.conflicts { @conflicts.push((place, conflict)) }
  if not tile.dropped.is_empty() {
    @drops.push(Drop { place, limit: tile.limit, materials: tile.dropped })
  }
}

// Adds the report on the tiles that come next.
pub fn Report.append(edit self, later: Report) {
  @tiles += later.tiles
  for material, share in later.shares { @shares[material].add(share) }
  @raise_fates(later.fates)
  @conflicts.extend(later.conflicts)
  @drops.extend(later.drops)
}

fn Share.add(edit self, other: Share) {
  @weight += other.weight
  @tiles += other.tiles
}

fn Report.raise_fates(edit self, fates: [Fate]) {
  for rule, fate in fates {
    if Int(fate) > Int(@fates[rule]) { @fates[rule] = fate }
  }
}

pub fn Report.has_conflicts(self) -> Bool { not @conflicts.is_empty() }

pub fn Report.summary(self) -> Text {
  unseen = @fates.count(fate => fate is not :shown)
  [
    "{@tiles.with_noun("tile", "tiles")} painted",
    "{@drops.size.with_commas()} cut down to the limit",
    "{unseen.with_noun("rule", "rules")} never showed",
    @conflicts.size.with_noun("conflict", "conflicts"),
  ].join(", ")
}

pub fn Report.text(self, recipe: Recipe) -> Text {
  conflicts =
    @conflicts.map(((place, conflict)) => "{name_of(place)}: {describe(conflict, recipe)}")
  drops = @drops.map(drop => {
    "{name_of(drop.place)}: dropped {names(drop.materials, recipe)} to fit a limit of {drop.limit}"
  })

  "{@summary()}\n"
    + section("Materials", @share_lines(recipe))
    + section("Rules that never showed", @unseen_lines(recipe))
    + section("Conflicts among hand-painted materials", conflicts)
    + section("Tiles cut down to the limit", drops)
}

fn section(title: Str, lines: [Text]) -> Text {
  "\n{title}\n  {if lines.is_empty() { "none" } else { lines.join("\n  ") }}\n"
}

fn Report.share_lines(self, recipe: Recipe) -> List<Text> {
  whole = F64(@shares.sum(share => share.weight))
  List.filled_by(@shares.size, material => {
    share = @shares[material]
    percent = (100.0 * F64(share.weight) / whole).to_fixed(2)
    "{recipe.materials[material].name}: {percent}% of the ground, in {share.tiles.with_noun("tile", "tiles")}"
  })
}

fn Report.unseen_lines(self, recipe: Recipe) -> List<Text> {
  var lines = List<Text>()
  for number, rule in recipe.rules {
    if why_unseen(@fates[number]) is some(reason) {
      lines.push("{rule.name} (line {rule.line}): {reason}")
    }
  }

  lines
}

table why_unseen(fate: Fate) -> Str? {
  :unmatched => "it matches no cell"
  :covered   => "later rules or strokes cover it wherever it matches"
  :dropped   => "its material was dropped from every tile where it would show"
  :shown     => none
}

fn describe(conflict: Conflict, recipe: Recipe) -> Text {
  match conflict {
    :overlap(overlap) => "strokes of {names(overlap.materials, recipe)} add up to more than 255 in "
      + "{overlap.cells.with_noun("cell", "cells")}, first at x {overlap.x} y {overlap.y}"
    :stroke_dropped(material) => "too many materials are painted by hand, so the strokes of {names([material], recipe)} were dropped"
    :stroke_spread(material) => "hand-painted materials take every slot, so {names([material], recipe)} also fills the unpainted ground"
  }
}

fn name_of(place: Place) -> Text { "tile {place.column} {place.row}" }

fn names(materials: [Size], recipe: Recipe) -> Text {
  materials.map(material => recipe.materials[material].name).join(", ")
}
