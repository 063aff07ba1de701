import ./route { Route }
import ./sites { Site }
import ./walls { Heading, Wall }

// East, north, west and south, a square each, which shows both slacks, the skew and the gear.
pub fn small_loop() -> Route {
  Route.centered([Wall(:east, 1), Wall(:north, 1), Wall(:west, 1), Wall(:south, 1)])
}

// Whether these moves can be drawn from a site's stake.
pub fn fits(site: Site, moves: [Heading]) -> Bool {
  var drawn = Route(site.stake)
  for heading in moves {
    drawn.reach(drawn.end().moved(heading), site.obstacles.keys())
  }

  drawn.moves == moves
}
