fn automatic(amounts: [Size]) -> List<Usage> { amounts.map(amount => Usage { by_rules: amount }) }

test "a tile within its limit keeps all that it uses" {
  expect choose(automatic([5, 0, 9]), 2) == [true, false, true]
  expect choose(automatic([5, 0, 9]), 3) == [true, false, true]
}

test "the least-used automatic material goes first" {
  expect choose(automatic([50, 2, 90, 7]), 3) == [true, false, true, true]
  expect choose(automatic([50, 2, 90, 7]), 2) == [true, false, true, false]
}

test "a tie drops the later material" {
  expect choose(automatic([4, 4, 4]), 2) == [true, true, false]
}

test "the faintest stroke outlasts any automatic material" {
  usages = [Usage { by_rules: 1_000_000 }, Usage { by_hand: 1 }, Usage { by_rules: 900 }]
  expect choose(usages, 2) == [true, true, false]
  expect choose(usages, 1) == [false, true, false]
}

test "among hand-painted materials, the one with the least hand paint goes first" {
  usages = [Usage { by_hand: 3, by_rules: 5000 }, Usage { by_hand: 40 }, Usage { by_hand: 9 }]
  expect choose(usages, 2) == [false, true, true]
}
