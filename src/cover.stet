// Works out how much of each cell a rule covers, before anything is layered.
import ./edge { Extent }
import ./noise { Noise }
import ./recipe { Condition, Field, Rule }
import ./region { Region }

// The grids and noises over one tile. Noise costs the most, so it's only made once it's needed.
pub type Fields {
  region: Region,
  grids: [List<u16>],
  grid_ranges: List<Range>,
  rendered: List<List<u16>?>,
}

data Range { low: u16, high: u16 }

pub fn Fields.new(region: Region, grids: [List<u16>], noise_count: Size) -> Fields {
  Fields {
    region,
    grids,
    grid_ranges: grids.map(samples => range_of(samples)),
    rendered: List.filled(noise_count, none),
  }
}

simd fn range_of(samples: [u16]) -> Range {
  var low: u16 = 65535, high: u16 = 0
  for sample in samples { (low, high) = (min(low, sample), max(high, sample)) }
  Range { low, high }
}

// Returns the rule's cover of each cell, out of 255, or none if that's 0 everywhere. Most tiles lie
// wholly on one side of most edges, and those edges aren't evaluated.
pub fn Fields.cover(edit self, rule: Rule, edit noises: [Noise]) -> List<u8>? {
  if rule.conditions.any(condition => @extent(condition) is :nowhere) { return none }
  var cover = List.filled(@region.cells(), rule.strength)
  if is_blank(cover) { return none }
  for condition in rule.conditions {
    if @extent(condition) is :everywhere { continue }

    // Without a wobble the noise has no effect, so the field itself can stand in for it.
    wobble: Field = if condition.wobble_by is some(number) {
      :noise(number)
    } else {
      condition.field
    }

    @prepare(condition.field, edit noises)
    @prepare(wobble, edit noises)
    condition.edge.restrict(@samples(condition.field), @samples(wobble), edit cover)
    if is_blank(cover) { return none }
  }

  cover
}

fn Fields.extent(self, condition: Condition) -> Extent {
  match condition.field {
    :grid(number) => condition.edge.extent(@grid_ranges[number].low, @grid_ranges[number].high)
    :noise(_) => condition.edge.extent(0, 65535)
  }
}

fn Fields.prepare(edit self, field: Field, edit noises: [Noise]) {
  if field is :noise(number) and @rendered[number] is none {
    @rendered[number] = noises[number].render_region(@region)
  }
}

fn Fields.samples(self, field: Field) -> [u16] {
  match field {
    :grid(number) => @grids[number]
    :noise(number) => @rendered[number] else panic("a noise is prepared before it's read")
  }
}

simd fn is_blank(cover: [u8]) -> Bool {
  var bits: u8 = 0
  for each in cover { bits |= each }
  bits == 0
}
