// The cottage that each job ends with, and how it comes out of the printer.
import ./faults { Faults }
import ./jobs { Job }
import ./printer { Flaw, Spot }
import ./walls { Wall }

// A cottage is a rectangle with a porch cut out of its south-east corner. The sizes are in squares.
// The porch splits the south and east sides into shorter runs than the sides opposite, so a motor
// that slips loses more steps one way than the other, and the walls lean.
pub data Design {
  width: Int where 6 <= it <= 9,
  depth: Int where 5 <= it <= 6,
  porch_width: Int where 2 <= it <= 3,
  courses: Int where 12 <= it <= 20,
}

pub const porch_depth = 2

// A style is a design, and a color of roof in pictures/scene.stet.
pub type Style = hut | lodge | barn | townhouse | tower | mansion

pub table style_for(job: Job) -> Style {
  :shed or :orchard or :quarry  => :hut
  :lodge or :green or :vicarage => :lodge
  :barn or :meadow or :farm     => :barn
  :corner or :copse             => :townhouse
  :mill or :stones              => :tower
  :manor or :folly              => :mansion
}

table Style.design(self) -> Design {
  :hut       => Design { width: 6, depth: 5, porch_width: 3, courses: 12 }
  :lodge     => Design { width: 7, depth: 6, porch_width: 3, courses: 14 }
  :barn      => Design { width: 9, depth: 5, porch_width: 2, courses: 13 }
  :townhouse => Design { width: 6, depth: 6, porch_width: 2, courses: 16 }
  :tower     => Design { width: 6, depth: 5, porch_width: 2, courses: 19 }
  :mansion   => Design { width: 9, depth: 6, porch_width: 2, courses: 20 }
}

pub fn design_for(job: Job) -> Design { style_for(job).design() }

// The six walls, counterclockwise from the south-west corner.
pub fn Design.outline(self) -> List<Wall> {
  [
    Wall(:east, @width - @porch_width),
    Wall(:north, porch_depth),
    Wall(:east, @porch_width),
    Wall(:north, @depth - porch_depth),
    Wall(:west, @width),
    Wall(:south, @depth),
  ]
}

// The nozzle changes direction every few courses, to keep its hose from twisting.
pub fn is_clockwise(course: Int) -> Bool { (course + 2) / 4 % 2 == 1 }

// On every other course, it runs dry for a square past each corner and comes back, to wipe itself.
fn wipes(course: Int) -> Bool { course % 2 == 1 }

fn Design.course_moves(self, course: Int) -> List<Wall> {
  lap = if is_clockwise(course) {
    @outline().reversed().map(wall => Wall(wall.heading.opposite(), wall.squares))
  } else {
    @outline()
  }

  if not wipes(course) { return lap }
  lap.flat_map(wall => [Wall(wall.heading, wall.squares + 1), Wall(wall.heading.opposite(), 1)])
}

// The whole cottage is one path, with no reset between its courses, so the flaws pile up.
fn Design.moves(self) -> List<Wall> {
  claim shows_every_fault(result)
  claim result.size >= 18 and result[..18] == first_two_courses(self)

  var moves = @course_moves(0) + @course_moves(1)
  for course in 2..@courses { moves.append(@course_moves(course)) }

  moves
}

// A cottage begins with a short run that shows the gear and the skew, a long run of each motor,
// and a short reversal of each.
spec fn shows_every_fault(moves: [Wall]) -> Bool {
  moves.size >= 10
    and moves[1] == Wall(:north, 2)
    and moves[4].heading == :west
    and moves[4].squares > printer.safe_run
    and moves[5].heading == :south
    and moves[5].squares > printer.safe_run
    and moves[6].heading == :east
    and moves[7] == Wall(:west, 1)
    and moves[8].heading == :north
    and moves[9] == Wall(:south, 1)
    and moves[0].heading == :east
}

proof fn only_right_dials_fit(moves: [Wall], faults: Faults, dials: Faults) {
  require shows_every_fault(moves)
  require every i in 0..10 {
    printer.print(faults, moves)[i] == printer.print(dials, moves)[i]
  }

  claim dials == faults

  prove not printer.is_reversal(moves[..1], moves[1])
  prove printer.is_reversal(moves[..7], moves[7])
  prove printer.is_reversal(moves[..9], moves[9])
  prove dials.gearing == faults.gearing and dials.skew == faults.skew
  prove dials.slack_across == faults.slack_across and dials.slack_along == faults.slack_along
  prove dials.slip_across == faults.slip_across
  prove dials.slip_along == faults.slip_along
}

spec fn first_two_courses(design: Design) -> [Wall] {
  (width, depth, porch) = (design.width, design.depth, design.porch_width)
  [
    Wall(:east, width - porch),
    Wall(:north, 2),
    Wall(:east, porch),
    Wall(:north, depth - 2),
    Wall(:west, width),
    Wall(:south, depth),
    Wall(:east, width - porch + 1),
    Wall(:west, 1),
    Wall(:north, 3),
    Wall(:south, 1),
    Wall(:east, porch + 1),
    Wall(:west, 1),
    Wall(:north, depth - 1),
    Wall(:south, 1),
    Wall(:west, width + 1),
    Wall(:east, 1),
    Wall(:south, depth + 1),
    Wall(:north, 1),
  ]
}

// Two wrong dials can cancel out at one corner, but not at all those of the first two courses.
proof fn only_right_dials_meet_the_plan(
  design: Design,
  moves: [Wall],
  faults: Faults,
  dials: Faults,
  flaws: [Flaw],
) {
  require moves.size >= 18 and moves[..18] == first_two_courses(design)
  require flaws.size == moves.size and flaws == printer.print_corrected(faults, dials, moves)
  require flaws[1] == Flaw {} and flaws[4].extra == 0 and flaws[5].extra == 0
  require flaws[14].extra == flaws[15].extra and flaws[16].extra == flaws[17].extra
  claim dials == faults

  prove not printer.is_reversal(moves[..1], moves[1])
  prove printer.is_reversal(moves[..4], moves[4])
  prove printer.is_reversal(moves[..5], moves[5])
  prove not printer.is_reversal(moves[..14], moves[14])
  prove printer.is_reversal(moves[..15], moves[15])
  prove not printer.is_reversal(moves[..16], moves[16])
  prove printer.is_reversal(moves[..17], moves[17])
  prove dials.gearing == faults.gearing and dials.skew == faults.skew

  (width, depth) = (design.width, design.depth)
  (slack_x, slack_y) =
    (faults.slack_across - dials.slack_across, faults.slack_along - dials.slack_along)
  (slip_x, slip_y) = (faults.slip_across - dials.slip_across, faults.slip_along - dials.slip_along)
  prove flaws[4].extra == -slack_x - slip_x * (width - 4)
  prove flaws[5].extra == -slack_y - slip_y * (depth - 4)
  prove flaws[14].extra == -slip_x * (width - 3)
  prove flaws[15].extra == -slack_x
  prove flaws[16].extra == -slip_y * (depth - 3)
  prove flaws[17].extra == -slack_y
  prove slip_x == 0 and slip_y == 0
}

// One layer of concrete. Its seven corners go counterclockwise from the south-west, whichever way
// it was laid, and the last meets the first if the course is true.
pub data Course { corners: List<Spot> } where corners.size == 7

pub data Cottage { design: Design, courses: List<Course>, is_true: Bool }

pub fn build(design: Design, faults: Faults, dials: Faults) -> Cottage {
  // No wrong dial gets past the inspector, even if another wrong dial hides it on some walls.
  claim result.is_true == (dials == faults)

  // And the fault can be seen: a cottage that fails has a corner that's off the plan.
  claim result.is_true or not result.is_on_plan()

  moves = design.moves()
  flaws = printer.print_corrected(faults, dials, moves)
  is_true = flaws.all(flaw => flaw == Flaw {})
  proof if is_true { only_right_dials_fit(moves, faults, dials) }
  spots = printer.corners(moves, flaws)
  built = Cottage { design, courses: into_courses(spots, design.courses), is_true }
  proof if built.is_on_plan() {
    prove every i in 0..7 { built.courses[0].corners[i] == design.corners()[i] }
    prove every i in 0..7 {
      spots[i] == design.corners()[i] and spots[6 + 2 * i] == design.corners()[i]
    }

    prove flaws[1] == Flaw {}
    only_right_dials_meet_the_plan(design, moves, faults, dials, flaws)
  }

  built
}

fn into_courses(spots: [Spot], count: Int) -> List<Course> {
  claim if count >= 2 {
    result.size == count and every i in 0..7 {
      result[0].corners[i] == spots[i] and result[1].corners[i] == spots[6 + 2 * i]
    }
  }

  var courses = List<Course>(), first = 0
  for course in 0..count {
    invariant courses.size == course and (course > 1 or first == 6 * course)
    invariant if course > 0 {
      every i in 0..7 { courses[0].corners[i] == spots[i] }
    }

    invariant if course > 1 {
      every i in 0..7 { courses[1].corners[i] == spots[6 + 2 * i] }
    }

    moves_a_wall = if wipes(course) { 2 } else { 1 }
    var corners = List.filled_by(7, i => spots[first + i * moves_a_wall])
    if is_clockwise(course) { corners.reverse() }
    courses.push(Course { corners })
    first += 6 * moves_a_wall
  }

  courses
}

spec fn Cottage.is_on_plan(self) -> Bool {
  every course in @courses {
    every i in 0..7 { course.corners[i] == @design.corners()[i] }
  }
}

// The furthest that any corner is from its place in the plan, east or north, in steps.
pub fn Cottage.worst_error(self) -> Int {
  // No corner is further off than the inspector says, and one is that far off.
  claim every course in @courses {
    every i, corner in course.corners { distance(corner, @design.corners()[i]) <= result }
  }

  claim result == 0 or any course in @courses {
    any i, corner in course.corners { distance(corner, @design.corners()[i]) == result }
  }

  claim (result == 0) == @is_on_plan()

  plan = @design.corners()
  var worst = 0
  for course in @courses {
    spec before = worst
    for i, corner in course.corners {
      invariant worst == before or any j in 0..7 { distance(course.corners[j], plan[j]) == worst }

      worst = max(worst, max((corner.x - plan[i].x).abs(), (corner.y - plan[i].y).abs()))
    }
  }

  worst
}

spec fn distance(one: Spot, other: Spot) -> Int {
  max(max(one.x - other.x, other.x - one.x), max(one.y - other.y, other.y - one.y))
}

// Where the plan puts each course's corners.
pub fn Design.corners(self) -> List<Spot> {
  spec east = 12 * @width
  spec north = 12 * @depth
  spec porch = 12 * (@width - @porch_width)
  claim result.size == 7
  claim every i in 0..7 {
    result[i].x == [0, porch, porch, east, east, 0, 0][i]
      and result[i].y == [0, 0, 24, 24, north, north, 0][i]
  }

  printer.corners(@outline(), List.filled(6, Flaw {}))
}
