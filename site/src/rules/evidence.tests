import ./route { Route }

fn after(tests: [List<Wall>]) -> Evidence {
  var visit = Visit(:barn, Faults { slack_across: 3, slip_across: 2 })
  for plan in tests { _ = visit.buy_test(Route.centered(plan)) }
  weigh(:barn, surveys(visit))
}

test "with no tests, any printer could be the one" {
  expect after([]) == Evidence { printer_count: 18, settled: [] }
}

test "a long run settles the slip, and leaves the slack open" {
  expect after([[Wall(:east, 5)]]) == Evidence { printer_count: 6, settled: [:slip_across] }
}

test "two faults on one wall hide each other, until another test parts them" {
  // The last wall is 5 steps short, which could be 4 + 1, 3 + 2 or 2 + 3.
  muddled: List<Wall> = [Wall(:west, 1), Wall(:north, 1), Wall(:east, 5)]
  expect after([muddled]) == Evidence { printer_count: 3, settled: [] }
  expect after([muddled, [Wall(:east, 5)]])
    == Evidence { printer_count: 1, settled: [:slack_across, :slip_across] }
}
