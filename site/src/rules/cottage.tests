import ./faults { Fault }

test "with the right dials, every course lies on the plan" (faults: Faults) {
  cottage = build(design_for(:shed), faults, faults)
  plan = [(0, 0), (36, 0), (36, 24), (72, 24), (72, 60), (0, 60), (0, 0)]
  expect cottage.courses.size == 12 and cottage.is_true
  for course in cottage.courses { expect course.corners.map(spot => (spot.x, spot.y)) == plan }
}

test "a cottage is called true just when no corner is out" (
  job: Job,
  faults: Faults,
  dials: Faults,
) {
  cottage = build(design_for(job), faults, dials)
  expect cottage.is_true == (cottage.worst_error() == 0)
}

test "a dial that's one step out moves a corner of every cottage" {
  var faults = Faults {}
  faults.set(each(Fault.all), 1)
  expect build(design_for(each(Job.all)), faults, Faults {}).worst_error() > 0
}

test "slack makes the courses step in and out" {
  cottage = build(design_for(:shed), Faults { slack_across: 4 }, Faults {})
  expect cottage.courses[..6].map(course => course.corners[4].x) == [72, 76, 72, 76, 72, 76]
  expect cottage.worst_error() == 4
}

test "a slipping motor makes the walls sway as the nozzle changes direction" {
  cottage = build(design_for(:shed), Faults { slip_across: 1 }, Faults {})
  expect cottage.courses[..6].map(course => course.corners[6].x) == [2, 5, 5, 3, 0, -2]
}

test "the inspector gives the whole of a large error, in either direction" {
  // The barn's far corner is 9 squares east and 5 north, and a wrong gear adds up over each.
  barn = design_for(:barn)
  expect build(barn, Faults { gearing: 2 }, Faults {}).worst_error() == 18
  expect build(barn, Faults { gearing: -2 }, Faults { gearing: 2 }).worst_error() == 36
  expect build(barn, Faults { gearing: 2, skew: 1 }, Faults {}).worst_error() == 23
  expect build(barn, Faults { slack_along: 1 }, Faults { slack_along: 6 }).worst_error() == 5
}

test "with the right dials, every job's cottage lies on its plan" (faults: Faults) {
  design = design_for(each(Job.all))
  cottage = build(design, faults, faults)
  expect cottage.courses.size == design.courses
  expect cottage.courses.all(course => course.corners == design.corners())
}

// A slow model of the corrected printer, which shares no code with the real one. Each axis keeps
// its place, and the way that it last went.
data Carriage { at: Int = 0, way: Int = 0 }

fn Carriage.run(edit self, squares: Int, gear: Int, slack: Int, slip: Int) {
  if squares == 0 { return }
  way = if squares > 0 { 1 } else { -1 }
  if @way == -way { @at -= way * slack }
  for nth in 1..=squares.abs() {
    @at += way * (12 + gear - (if nth > 4 { slip } else { 0 }))
  }

  @way = way
}

fn modeled(design: Design, faults: Faults, dials: Faults) -> List<List<(Int, Int)>> {
  left = Fault.all.map(fault => faults.size(fault) - dials.size(fault))
  [slack_x, slack_y, skew, slip_x, slip_y, gear] = left else panic("there are six faults")
  (width, depth, porch) = (design.width, design.depth, design.width - design.porch_width)
  plan = [(0, 0), (porch, 0), (porch, 2), (width, 2), (width, depth), (0, depth), (0, 0)]

  var x = Carriage {}, y = Carriage {}, courses = List<List<(Int, Int)>>()
  for course in 0..design.courses {
    (is_backward, overrun) = (2 <= course % 8 <= 5, course % 2)
    var laid = List.filled(7, (x.at, y.at))
    for n in 1..7 {
      (from, to) = if is_backward { (7 - n, 6 - n) } else { (n - 1, n) }
      (east, north) = (plan[to].0 - plan[from].0, plan[to].1 - plan[from].1)
      (past_x, past_y) = (east.clamp(-1, 1) * overrun, north.clamp(-1, 1) * overrun)
      for squares in [east + past_x, -past_x] { x.run(squares, gear, slack_x, slip_x) }
      for squares in [north + past_y, -past_y] { y.run(squares, gear, slack_y, slip_y) }
      laid[to] = (x.at + skew * plan[to].1, y.at)
    }

    courses.push(laid)
  }

  courses
}

test "every corner is where a square-by-square machine puts it" (
  job: Job,
  faults: Faults,
  dials: Faults,
) {
  cottage = build(design_for(job), faults, dials)
  expect cottage.courses.map(course => course.corners.map(spot => (spot.x, spot.y)))
    == modeled(design_for(job), faults, dials)
}
