import ./walls { Heading }

test "the first site is the one that the owner drew" {
  marks = List.filled_by(9, down => {
    List
      .filled_by(13, x => {
        peg = Peg { x, y: 8 - down }
        if peg == orchard.stake { "S" } else if orchard.obstacles.has(peg) { "#" } else { "." }
      })
      .join(" ")
  })

  expect marks == [
    ". . # # . . . . . # . . .",
    ". . # # . . # . . . . . .",
    ". . . . . . . # . . # # .",
    ". # . . . . . . . # # # .",
    ". . # . . . . # . . # . .",
    ". # . . S . . . # . . . .",
    ". . . # . . . . . # . . .",
    ". # . . . . . . . . . . .",
    ". . . . . # # . . . . # .",
  ]
}

test "a route stops at the peg before an obstacle, and doesn't go on round the corner" {
  var route = Route(orchard.stake)
  expect route.reach(Peg { x: 9, y: each(3, 2) }, orchard.obstacles.keys()) == Peg { x: 8, y: 3 }
  expect route.walls() == [Wall(:east, 3)]

  // Nothing is in the way of rubbing out, and the edge of the bed isn't an obstacle.
  expect route.reach(orchard.stake, orchard.obstacles.keys()) is none and route.length() == 0
  expect route.reach(Peg { x: 4, y: -5 }, orchard.obstacles.keys()) is none
  expect route.walls() == [Wall(:south, 3)]
}

test "a site admits a route just if it's from the stake, and no peg of it is an obstacle's" (
  moves: List<Heading>,
) {
  start = each(orchard.stake, Peg { x: 5, y: 3 })
  var route = Route(start)
  for heading in moves { route.step(heading) }

  var x = start.x, y = start.y, is_clear = true
  for heading in route.moves {
    (x, y) = (x + heading.dx, y + heading.dy)
    if orchard.obstacles.has(Peg { x, y }) { is_clear = false }
  }

  expect orchard.admits(route) == (is_clear and start.x == 4)
}
