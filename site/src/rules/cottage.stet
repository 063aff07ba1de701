// The cottage that each job ends with, and how it comes out of the printer.
import ./faults { Faults }
import ./jobs { Job }
import ./printer { Flaw, Spot }
import ./walls { Wall }

// A cottage is a rectangle with a porch cut out of its south-east corner. The sizes are in squares.
// The porch splits the south and east sides into shorter runs than the sides opposite, so a motor
// that slips loses more steps one way than the other, and the walls lean.
pub data Design {
  width: Int where 6 <= it <= 9,
  depth: Int where 5 <= it <= 6,
  porch_width: Int where 2 <= it <= 3,
  courses: Int where 12 <= it <= 20,
}

pub const porch_depth = 2

// A style is a design, and a color of roof in pictures/scene.stet.
pub type Style = hut | lodge | barn | townhouse | tower | mansion

pub table style_for(job: Job) -> Style {
  :shed or :orchard or :quarry  => :hut
  :lodge or :green or :vicarage => :lodge
  :barn or :meadow or :farm     => :barn
  :corner or :copse             => :townhouse
  :mill or :stones              => :tower
  :manor or :folly              => :mansion
}

table Style.design(self) -> Design {
  :hut       => Design { width: 6, depth: 5, porch_width: 3, courses: 12 }
  :lodge     => Design { width: 7, depth: 6, porch_width: 3, courses: 14 }
  :barn      => Design { width: 9, depth: 5, porch_width: 2, courses: 13 }
  :townhouse => Design { width: 6, depth: 6, porch_width: 2, courses: 16 }
  :tower     => Design { width: 6, depth: 5, porch_width: 2, courses: 19 }
  :mansion   => Design { width: 9, depth: 6, porch_width: 2, courses: 20 }
}

pub fn design_for(job: Job) -> Design { style_for(job).design() }

// The six walls, counterclockwise from the south-west corner.
pub fn Design.outline(self) -> List<Wall> {
  [
    Wall(:east, @width - @porch_width),
    Wall(:north, porch_depth),
    Wall(:east, @porch_width),
    Wall(:north, @depth - porch_depth),
    Wall(:west, @width),
    Wall(:south, @depth),
  ]
}

// The nozzle changes direction every few courses, to keep its hose from twisting.
pub fn is_clockwise(course: Int) -> Bool { (course + 2) / 4 % 2 == 1 }

// On every other course, it runs dry for a square past each corner and comes back, to wipe itself.
fn wipes(course: Int) -> Bool { course % 2 == 1 }

fn Design.course_moves(self, course: Int) -> List<Wall> {
  lap = if is_clockwise(course) {
    @outline().reversed().map(wall => Wall(wall.heading.opposite(), wall.squares))
  } else {
    @outline()
  }

  if not wipes(course) { return lap }
  lap.flat_map(wall => [Wall(wall.heading, wall.squares + 1), Wall(wall.heading.opposite(), 1)])
}

// The whole cottage is one path, with no reset between its courses, so the flaws pile up.
fn Design.moves(self) -> List<Wall> {
  claim result.size >= 18 and result[..18] == first_two_courses(self)

  var moves = @course_moves(0) + @course_moves(1)
  for course in 2..@courses { moves.append(@course_moves(course)) }

  moves
}

spec fn first_two_courses(design: Design) -> [Wall] {
  (width, depth, porch) = (design.width, design.depth, design.porch_width)
  [
    Wall(:east, width - porch),
    Wall(:north, 2),
    Wall(:east, porch),
    Wall(:north, depth - 2),
    Wall(:west, width),
    Wall(:south, depth),
    // The second course overruns each corner, and comes back.
    Wall(:east, width - porch + 1),
    Wall(:west, 1),
    Wall(:north, 3),
    Wall(:south, 1),
    Wall(:east, porch + 1),
    Wall(:west, 1),
    Wall(:north, depth - 1),
    Wall(:south, 1),
    Wall(:west, width + 1),
    Wall(:east, 1),
    Wall(:south, depth + 1),
    Wall(:north, 1),
  ]
}

// The moves that give the dials away, by their places in `first_two_courses`. In the first course,
// the porch's side is too short to slip and turns no motor back, so it shows the gear and the skew.
const porch_side = 1

// The north and west walls are long and turn back, so each mixes one motor's slack with its slip.
const north_wall = 4
const west_wall = 5

// The second course parts those. Its overrun of each wall has only slip, and the wipe that comes
// back has only slack.
const north_overrun = 14
const north_wipe = 15
const west_overrun = 16
const west_wipe = 17

// Two wrong dials can cancel out at one corner, but not at all those of the first two courses.
proof fn only_right_dials_meet_the_plan(
  design: Design,
  moves: [Wall],
  faults: Faults,
  dials: Faults,
  flaws: [Flaw],
) {
  require moves.size >= 18 and moves[..18] == first_two_courses(design)
  require flaws.size == moves.size and flaws == printer.print_corrected(faults, dials, moves)
  require flaws[porch_side] == Flaw {}
  require flaws[north_wall].extra == 0 and flaws[west_wall].extra == 0
  require flaws[north_overrun].extra == flaws[north_wipe].extra
  require flaws[west_overrun].extra == flaws[west_wipe].extra
  claim dials == faults

  prove not printer.is_reversal(moves[..porch_side], moves[porch_side])
  prove printer.is_reversal(moves[..north_wall], moves[north_wall])
  prove printer.is_reversal(moves[..west_wall], moves[west_wall])
  prove not printer.is_reversal(moves[..north_overrun], moves[north_overrun])
  prove printer.is_reversal(moves[..north_wipe], moves[north_wipe])
  prove not printer.is_reversal(moves[..west_overrun], moves[west_overrun])
  prove printer.is_reversal(moves[..west_wipe], moves[west_wipe])
  prove dials.gearing == faults.gearing and dials.skew == faults.skew

  (width, depth) = (design.width, design.depth)
  (slack_x, slack_y) =
    (faults.slack_across - dials.slack_across, faults.slack_along - dials.slack_along)
  (slip_x, slip_y) = (faults.slip_across - dials.slip_across, faults.slip_along - dials.slip_along)
  prove flaws[north_wall].extra == -slack_x - slip_x * (width - 4)
  prove flaws[west_wall].extra == -slack_y - slip_y * (depth - 4)
  prove flaws[north_overrun].extra == -slip_x * (width - 3)
  prove flaws[north_wipe].extra == -slack_x
  prove flaws[west_overrun].extra == -slip_y * (depth - 3)
  prove flaws[west_wipe].extra == -slack_y
  prove slip_x == 0 and slip_y == 0
}

// One layer of concrete. Its seven corners go counterclockwise from the south-west, whichever way
// it was laid, and the last meets the first if the course is true.
pub data Course { corners: List<Spot> } where corners.size == 7

pub data Cottage { design: Design, courses: List<Course>, is_true: Bool }

pub fn build(design: Design, faults: Faults, dials: Faults) -> Cottage {
  // No wrong dial gets past the inspector, even if another wrong dial hides it on some walls.
  claim result.is_true == (dials == faults)

  // And the fault can be seen: a cottage that fails has a corner that's off the plan.
  claim result.is_true or not result.is_on_plan()

  moves = design.moves()
  flaws = printer.print_corrected(faults, dials, moves)
  is_true = flaws.all(flaw => flaw == Flaw {})
  proof if is_true {
    only_right_dials_meet_the_plan(design, moves, faults, dials, flaws)
  }

  spots = printer.corners(moves, flaws)
  built = Cottage { design, courses: into_courses(spots, design.courses), is_true }
  proof if built.is_on_plan() {
    prove every i in 0..7 {
      spots[i] == design.corners()[i] and spots[6 + 2 * i] == design.corners()[i]
    }

    only_right_dials_meet_the_plan(design, moves, faults, dials, flaws)
  }

  built
}

fn into_courses(spots: [Spot], count: Int) -> List<Course> {
  claim if count >= 2 {
    result.size == count and every i in 0..7 {
      result[0].corners[i] == spots[i] and result[1].corners[i] == spots[6 + 2 * i]
    }
  }

  var courses = List<Course>(), first = 0
  for course in 0..count {
    invariant courses.size == course and (course > 1 or first == 6 * course)
    invariant if course > 0 {
      every i in 0..7 { courses[0].corners[i] == spots[i] }
    }

    invariant if course > 1 {
      every i in 0..7 { courses[1].corners[i] == spots[6 + 2 * i] }
    }

    moves_a_wall = if wipes(course) { 2 } else { 1 }
    var corners = List.filled_by(7, i => spots[first + i * moves_a_wall])
    if is_clockwise(course) { corners.reverse() }
    courses.push(Course { corners })
    first += 6 * moves_a_wall
  }

  courses
}

spec fn Cottage.is_on_plan(self) -> Bool {
  every course in @courses {
    every i in 0..7 { course.corners[i] == @design.corners()[i] }
  }
}

// The furthest that any corner is from its place in the plan, east or north, in steps.
pub fn Cottage.worst_error(self) -> Int {
  // No corner is further off than the inspector says, and one is that far off.
  claim every course in @courses {
    every i, corner in course.corners { distance(corner, @design.corners()[i]) <= result }
  }

  claim result == 0 or any course in @courses {
    any i, corner in course.corners { distance(corner, @design.corners()[i]) == result }
  }

  claim (result == 0) == @is_on_plan()

  plan = @design.corners()
  var worst = 0
  for course in @courses {
    spec before = worst
    for i, corner in course.corners {
      invariant worst == before or any j in 0..7 { distance(course.corners[j], plan[j]) == worst }

      worst = max(worst, max((corner.x - plan[i].x).abs(), (corner.y - plan[i].y).abs()))
    }
  }

  worst
}

spec fn distance(one: Spot, other: Spot) -> Int {
  max(max(one.x - other.x, other.x - one.x), max(one.y - other.y, other.y - one.y))
}

// Where the plan puts each course's corners.
pub fn Design.corners(self) -> List<Spot> {
  spec east = 12 * @width
  spec north = 12 * @depth
  spec porch = 12 * (@width - @porch_width)
  claim result.size == 7
  claim every i in 0..7 {
    result[i].x == [0, porch, porch, east, east, 0, 0][i]
      and result[i].y == [0, 0, 24, 24, north, north, 0][i]
  }

  printer.corners(@outline(), List.filled(6, Flaw {}))
}
