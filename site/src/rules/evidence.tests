import ./route { Route }

fn after(tests: [List<Wall>]) -> Evidence {
  var visit = Visit(:barn, Faults { slack_across: 3, slip_across: 2 })
  for plan in tests { _ = visit.buy_test(Route.centered(plan)) }
  weigh(:barn, surveys(visit))
}

test "with no tests, any printer could be the one" {
  expect after([]) == Evidence { printer_count: 18, settled: [] }
}

test "a long run settles the slip, and leaves the slack open" {
  expect after([[Wall(:east, 5)]]) == Evidence { printer_count: 6, settled: [:slip_across] }
}

test "two faults on one wall hide each other, until another test parts them" {
  // The last wall is 5 steps short, which could be 4 + 1, 3 + 2 or 2 + 3.
  muddled: List<Wall> = [Wall(:west, 1), Wall(:north, 1), Wall(:east, 5)]
  expect after([muddled]) == Evidence { printer_count: 3, settled: [] }
  expect after([muddled, [Wall(:east, 5)]])
    == Evidence { printer_count: 1, settled: [:slack_across, :slip_across] }
}

test "dials are beyond doubt only if they're right" (job: Job, seed: u16, plans: List<List<Wall>>) {
  faults = lineup.pick_printer(job, seed)
  done = plans.map(walls => Survey { walls, flaws: printer.print(faults, walls) })
  known = weigh(job, done)
  trusted = lineup.printers_for(job).filter(dials => doubt(job, done, known, dials) is none)
  expect trusted.is_empty() == (known.printer_count > 1)
  expect trusted.all(dials => dials == faults)
}

test "dials that fit the tests are still in doubt if they name too many faults" {
  walls: List<Wall> = [Wall(:east, 1), Wall(:north, 1), Wall(:west, 1)]
  done = [Survey { walls, flaws: [Flaw {}, Flaw {}, Flaw { extra: -2 }] }]
  known = weigh(:shed, done)
  expect doubt(:shed, done, known, Faults { slack_across: 2, slack_along: 1 }) == :miscounted
  expect doubt(:shed, done, known, Faults { slack_across: 2 }) is none
}

test "the advised shape settles its fault, even where a wrong gear could pass for slip" {
  // On walls of 8, a gear that's a step longer makes up for 2 more steps of slip.
  var visit = Visit(:manor, Faults {
    slack_across: 1,
    slack_along: 1,
    slip_across: 1,
    slip_along: 1,
    gearing: 1,
  })

  square = Route.centered([Wall(:east, 8), Wall(:north, 8), Wall(:west, 8), Wall(:south, 8)])
  expect visit.buy_test(square)
  for fault in Fault.all {
    visit.turn_dial(fault, if fault == :skew { 0 } else { 1 })
  }

  known = weigh(:manor, surveys(visit))
  expect known == Evidence { printer_count: 2, settled: [:slack_across, :slack_along, :skew] }
  some(:unsettled(open)) = doubt(:manor, surveys(visit), known, visit.dials) else panic("no doubt")
  expect visit.buy_test(Route.centered(shape_for(open).walls()))
  expect weigh(:manor, surveys(visit)).settled.has(open)
}
