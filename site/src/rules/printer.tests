import ./walls { Heading }

fn extras(faults: Faults, walls: [Wall]) -> List<Int> { print(faults, walls).map(it => it.extra) }

test "slack shortens only the wall on which its motor turns back" {
  stairs = [Wall(:east, 2), Wall(:north, 1), Wall(:east, 2), Wall(:north, 1), Wall(:west, 3)]
  expect extras(Faults { slack_across: 5, slack_along: 2 }, stairs) == [0, 0, 0, 0, -5]
}

test "a reset takes up the slack, whichever way a motor sets off" {
  walls = [Wall(:west, 2), Wall(:south, 2), Wall(:east, 1), Wall(:north, 1)]
  expect extras(Faults { slack_across: 5, slack_along: 2 }, walls) == [0, 0, -5, -2]
}

test "a motor slips on each square after the fourth, and a corner rests it" {
  walls = [Wall(:east, 4), Wall(:north, 5), Wall(:east, 7), Wall(:north, 4)]
  expect extras(Faults { slip_across: 2, slip_along: 3 }, walls) == [0, -3, -6, 0]
}

test "skew drifts east going north, and back going south" {
  walls = [Wall(:north, 3), Wall(:east, 5), Wall(:south, 1)]
  expect print(Faults { skew: 2 }, walls) == [Flaw { drift: 6 }, Flaw {}, Flaw { drift: -2 }]
}

test "a wrong gear changes every square, and faults on one wall add up" {
  walls = [Wall(:east, 1), Wall(:north, 2), Wall(:west, 6)]
  expect extras(Faults { gearing: 2, slack_across: 1, slip_across: 3 }, walls) == [2, 4, 5]
}

test "corrections leave the difference between the faults and the dials" {
  walls = [Wall(:east, 1), Wall(:north, 2), Wall(:west, 1)]
  left = print_corrected(Faults { slack_across: 2, skew: 1 }, Faults { slack_across: 5 }, walls)
  expect left == [Flaw {}, Flaw { drift: 2 }, Flaw { extra: 3 }]
}

// A slow model of one motor, which turns a step at a time and drags the nozzle on a loose belt.
data Motor { belt: Int = 0, nozzle: Int = 0, first_way: Int = 0 }

fn Motor.turn(edit self, way: Int, slack: Int) {
  if @first_way == 0 { @first_way = way }
  @belt += way
  (low, high) = if @first_way > 0 { (@belt, @belt + slack) } else { (@belt - slack, @belt) }
  @nozzle = @nozzle.clamp(low, high)
}

test "the corners are where a step-by-step machine puts them" (faults: Faults, walls: List<Wall>) {
  var across = Motor {}, along = Motor {}, row = 0
  var expected: List<Spot> = [Spot {}]
  for wall in walls {
    for square in 1..=wall.squares {
      is_across = wall.heading is :east | :west
      slip = if is_across { faults.slip_across } else { faults.slip_along }
      for _ in 0..(12 + faults.gearing - (if square >= 5 { slip } else { 0 })) {
        if is_across {
          across.turn(wall.heading.dx, faults.slack_across)
        } else {
          along.turn(wall.heading.dy, faults.slack_along)
        }
      }

      row += wall.heading.dy
    }

    expected.push(Spot { x: across.nozzle + row * faults.skew, y: along.nozzle })
  }

  expect corners(walls, print(faults, walls)) == expected
}
