fn automatic(amounts: [Size]) -> List<Usage> { amounts.map(amount => Usage { by_rules: amount }) }

test "a tile within its limit keeps all that it uses" {
  expect choose(automatic([5, 0, 9]), 2) == [true, false, true]
  expect choose(automatic([5, 0, 9]), 3) == [true, false, true]
}

test "the least-used automatic material goes first" {
  expect choose(automatic([50, 2, 90, 7]), 3) == [true, false, true, true]
  expect choose(automatic([50, 2, 90, 7]), 2) == [true, false, true, false]
}

test "a tie drops the later material" {
  expect choose(automatic([4, 4, 4]), 2) == [true, true, false]
}

test "the faintest stroke outlasts any automatic material" {
  usages = [Usage { by_rules: 1_000_000 }, Usage { by_hand: 1 }, Usage { by_rules: 900 }]
  expect choose(usages, 2) == [true, true, false]
  expect choose(usages, 1) == [false, true, false]
}

test "among hand-painted materials, the one with the least hand paint goes first" {
  usages = [Usage { by_hand: 3, by_rules: 5000 }, Usage { by_hand: 40 }, Usage { by_hand: 9 }]
  expect choose(usages, 2) == [false, true, true]
}

fn marked(amount: Size) -> Usage { Usage { by_rules: amount, is_marked: true } }

test "unmarked materials go before a marked one, however little of it there is" {
  usages = automatic([900, 50, 50]) + [marked(1)]
  expect choose(usages, 3) == [true, true, false, true]
  expect choose(usages, 1) == [false, false, false, true]
}

test "among marked materials, the least used goes first, and a tie drops the later" {
  usages = [marked(4), marked(4), marked(9), Usage { by_rules: 900 }]
  expect choose(usages, 2) == [true, false, true, false]
  expect choose(usages, 1) == [false, false, true, false]
}

test "a mark earns no slot for a material that the tile doesn't use" {
  expect choose([marked(0)] + automatic([5, 9]), each(2, 3)) == [false, true, true]
}

test "the faintest stroke outlasts a marked material" {
  expect choose([marked(1_000_000), Usage { by_hand: 1 }], 1) == [false, true]
}

test "a mark doesn't change the order among hand-painted materials" {
  rival =
    each(Usage { by_hand: 4 }, Usage { by_hand: 3, by_rules: 8 }, Usage { by_hand: 3, by_rules: 7 })
  expect choose([rival, Usage { ..marked(7), by_hand: 3 }], 1) == [true, false]
}
