import ./samples

test "a short green strains a block, and so do greens that never meet at a short one" {
  avenue = samples.straight_pair(60, 900, "0:03")
  road = Road.of(avenue)
  strains = [(6, 50), (6, 30), (56, 50)].map(second => {
    strain(road, Loads.of(avenue, road), samples.simple_plan(avenue, 100, [(0, 50), second]))
  })

  expect strains.is_sorted() and Set.of(strains.map(each => each.bits())).size == 3
}

test "greens overlap across the end of a cycle" {
  a = Green { start: 50, seconds: 30 }
  expect [0, 10, 25, 45].map(later => overlap(a, Green { start: 5, seconds: 40 }, later, 60))
    == [15, 10, 20, 30]
}
