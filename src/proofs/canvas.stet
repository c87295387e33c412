// The terms and lemmas about each stroke's share of a cell.
part of canvas

spec fn is_thinned(
  shares: [u8],
  weights: [u8],
  open: [u8],
  were: [CrowdedCell],
  crowded: [CrowdedCell],
) -> Bool {
  shares.size == weights.size
    and crowded.size == were.size
    and (every cell, weight in weights {
      shares[cell] == weight or any each in were { each.cell == cell }
    })
    and every at, was in were {
      was.cell < min(weights.size, open.size)
        and crowded[at].cell == was.cell
        and crowded[at].unlaid == was.unlaid - weights[was.cell]
        and shares[was.cell] == fitted(weights[was.cell], was.unlaid, open[was.cell])
    }
}

proof fn fitting_strokes_are_whole(strokes: [Layer], count: Size, material: Size, cell: Int) {
  require count <= strokes.size, weight_at(strokes, cell) <= 255
  claim left_by(strokes, count, cell) >= weight_at(strokes[count..], cell)
  claim by_hand(strokes, count, material, cell) == weight_of(strokes[..count], material, cell)

  if count > 0 {
    fitting_strokes_are_whole(strokes, count - 1, material, cell)
  }
}

proof fn first_comes_off(strokes: [Layer], first: Size, cell: Int) {
  require first < strokes.size
  claim weight_at(strokes[first + 1..], cell)
    == weight_at(strokes[first..], cell) - (strokes[first].weights.get(cell) else 0)
}

proof fn thinned_to_shares(
  canvas: Canvas,
  strokes: [Layer],
  done: Size,
  were: [CrowdedCell],
  crowded: [CrowdedCell],
  shares: [u8],
) {
  require done < strokes.size,
    canvas.has_only(strokes, done),
    are_crowded(were, strokes, done, canvas.cells())
  require is_thinned(shares, strokes[done].weights, canvas.open, were, crowded)
  claim are_crowded(crowded, strokes, done + 1, canvas.cells())
  claim every cell in 0..min(shares.size, canvas.cells()) {
    shares[cell] == left_by(strokes, done, cell) - left_by(strokes, done + 1, cell)
  } by {
    if weight_at(strokes, cell) <= 255 { fitting_strokes_are_whole(strokes, done, 0, cell) }
  }

  prove every at, each in crowded { each.unlaid == weight_at(strokes[done + 1..], each.cell) } by {
    first_comes_off(strokes, done, were[at].cell)
  }
}
