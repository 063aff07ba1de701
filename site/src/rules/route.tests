import ./shapes { Shape }

fn drawn(pegs: [(Int, Int)]) -> Route {
  var route = Route(Peg { x: pegs[0].0, y: pegs[0].1 })
  for (x, y) in pegs[1..] { route.reach(Peg { x, y }) }
  route
}

test "moves in one heading make one wall" {
  route = drawn([(0, 0), (3, 0), (12, 0), (12, 2)])
  expect route.walls() == [Wall(:east, 12), Wall(:north, 2)]
  expect route.length() == 14
}

test "a peg that's off the line is reached by the longer leg first" {
  expect drawn([(1, 1), (2, 4)]).walls() == [Wall(:north, 3), Wall(:east, 1)]
  expect drawn([(5, 5), (1, 4)]).walls() == [Wall(:west, 4), Wall(:south, 1)]
}

test "going back along a wall rubs it out, but going back beside it doesn't" {
  expect drawn([(1, 1), (6, 1), (3, 1)]).walls() == [Wall(:east, 2)]
  expect drawn([(1, 1), (6, 1), (3, 2)]).walls()
    == [Wall(:east, 5), Wall(:north, 1), Wall(:west, 3)]
}

test "a route can close a loop, but can't go round it again" {
  var route = drawn([(1, 1), (3, 1), (3, 3), (1, 3), (1, 1)])
  expect route.length() == 8 and route.end() == route.start
  expect not route.step(:east)
  expect route.step(:south)
}

test "a route stays on the bed, and never lays a square twice" (moves: List<Heading>) {
  var route = Route(Peg { x: 1, y: 7 })
  for heading in moves { route.step(heading) }

  pegs = route.pegs()
  expect pegs.all(peg => 0 <= peg.x <= 12 and 0 <= peg.y <= 8)

  // A square is known by the sum of its two ends.
  middles =
    List.filled_by(route.length(), i => (pegs[i].x + pegs[i + 1].x, pegs[i].y + pegs[i + 1].y))
  expect Set.of(middles).size == route.length()
}

test "a built-in shape is drawn whole, and on the bed" {
  shape = each(Shape.all)
  route = Route.centered(shape.walls())
  expect route.walls() == shape.walls()
  expect route.pegs().all(peg => peg.is_on_bed())
}

expect Route.centered(Shape.set_square.walls()).start == Peg { x: 4, y: 2 }
