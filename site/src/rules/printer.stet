// How a printer lays walls. A print depends on nothing but the faults and the walls, so the same
// path from a reset always comes out the same way.
import ./faults { Faults }
import ./walls { Wall }

// A motor keeps all its steps for this many squares of a run.
pub const safe_run = 4

// How a wall differs from its plan, in steps. `extra` is negative if the wall is short, and `drift`
// is how far its end has strayed to the east.
pub data Flaw { extra: Int = 0, drift: Int = 0 }

// A place on the ground, in steps from where the nozzle was reset.
pub data Spot { x: Int = 0, y: Int = 0 }

// Whether the motor that lays `wall` last ran the other way. A reset takes up the slack, so a
// motor's first run is never a reversal.
pub fn is_reversal(earlier: [Wall], wall: Wall) -> Bool {
  claim result == any i, other in earlier {
    other.heading == wall.heading.opposite()
      and every j in i + 1..earlier.size { earlier[j].heading != wall.heading }
  }

  last = earlier.last_where(other => other.heading.axis == wall.heading.axis) else return false
  last.heading != wall.heading
}

pub fn flaw(faults: Faults, wall: Wall, reverses: Bool) -> Flaw {
  // The manual's four faults. Those that meet on one wall add up.
  claim result.extra == range_list(1, wall.squares + 1).sum(n => gain(faults, wall, reverses, n))
  claim result.drift == match wall.heading {
    :north => faults.skew * wall.squares
    :south => -faults.skew * wall.squares
    :east | :west => 0
  }

  // A sound printer follows the plan.
  claim if faults == (Faults {}) { result == Flaw {} }

  // However bad the printer is, a wall never vanishes or runs backward.
  claim wall.steps() + result.extra > 0

  (slack, slip) = match wall.heading.axis {
    :across => (faults.slack_across, faults.slip_across)
    :along => (faults.slack_along, faults.slip_along)
  }

  lost_to_slack = if reverses { Int(slack) } else { 0 }
  lost_to_slip = slip * max(wall.squares - safe_run, 0)
  Flaw {
    extra: faults.gearing * wall.squares - lost_to_slack - lost_to_slip,
    drift: faults.skew * wall.squares * wall.heading.dy,
  }
}

// The steps that a wall's `nth` square gains, which is negative if it loses some.
spec fn gain(faults: Faults, wall: Wall, reverses: Bool, nth: Int) -> Int {
  is_across = wall.heading is :east | :west
  slack = if is_across { faults.slack_across } else { faults.slack_along }
  slip = if is_across { faults.slip_across } else { faults.slip_along }
  faults.gearing - slack * Int(reverses and nth == 1) - slip * Int(nth > 4)
}

// Resets the printer, lays the walls in order, and returns the flaw in each.
pub fn print(faults: Faults, walls: [Wall]) -> List<Flaw> {
  claim result.size == walls.size
  claim every i, wall in walls {
    result[i] == flaw(faults, wall, is_reversal(walls[..i], wall))
  }

  List.filled_by(walls.size, i => flaw(faults, walls[i], is_reversal(walls[..i], walls[i])))
}

// The same, with corrections. The controller works out the flaw that the dials predict for each
// wall, and tells the motors to make up for it.
pub fn print_corrected(faults: Faults, dials: Faults, walls: [Wall]) -> List<Flaw> {
  claim result.size == walls.size

  // What's left of each flaw is the part that the dials don't predict.
  claim every i, left in result {
    left.extra + print(dials, walls)[i].extra == print(faults, walls)[i].extra
      and left.drift + print(dials, walls)[i].drift == print(faults, walls)[i].drift
  }

  // The right corrections make any path come out true.
  claim if dials == faults {
    every left in result { left == Flaw {} }
  }

  (real, predicted) = (print(faults, walls), print(dials, walls))
  List.filled_by(walls.size, i => Flaw {
    extra: real[i].extra - predicted[i].extra,
    drift: real[i].drift - predicted[i].drift,
  })
}

// Whether a wall with this flaw leads from one spot to the other.
pub spec fn joins(from: Spot, to: Spot, wall: Wall, flaw: Flaw) -> Bool {
  (east, north) = (to.x - from.x - flaw.drift, to.y - from.y)
  laid = 12 * wall.squares + flaw.extra
  match wall.heading {
    :east => east == laid and north == 0
    :west => east == -laid and north == 0
    :north => east == 0 and north == laid
    :south => east == 0 and north == -laid
  }
}

// Where the nozzle is at the start, and at the end of each wall.
pub fn corners(walls: [Wall], flaws: [Flaw]) -> List<Spot> {
  require flaws.size == walls.size
  claim result.size == walls.size + 1 and result[0] == Spot {}
  claim every i, wall in walls { joins(result[i], result[i + 1], wall, flaws[i]) }

  var spot = Spot {}
  var spots: List<Spot> = [spot]
  for i, wall in walls {
    laid = wall.steps() + flaws[i].extra
    spot.x += wall.heading.dx * laid + flaws[i].drift
    spot.y += wall.heading.dy * laid
    spots.push(spot)
  }

  spots
}
