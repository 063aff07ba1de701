import ./route { Route }
import ./walls { Wall }

// East, north, west and south, a square each, which shows both slacks, the skew and the gear.
pub fn small_loop() -> Route {
  Route.centered([Wall(:east, 1), Wall(:north, 1), Wall(:west, 1), Wall(:south, 1)])
}
