import ./faults { Fault }

test "with the right dials, every course lies on the plan" (faults: Faults) {
  cottage = build(design_for(:shed), faults, faults)
  plan = [(0, 0), (36, 0), (36, 24), (72, 24), (72, 60), (0, 60), (0, 0)]
  expect cottage.courses.size == 12 and cottage.is_true
  for course in cottage.courses { expect course.corners.map(spot => (spot.x, spot.y)) == plan }
}

test "a cottage is called true just when no corner is out" (
  job: Job,
  faults: Faults,
  dials: Faults,
) {
  cottage = build(design_for(job), faults, dials)
  expect cottage.is_true == (cottage.worst_error() == 0)
}

test "a dial that's one step out moves a corner of every cottage" {
  var faults = Faults {}
  faults.set(each(Fault.all), 1)
  expect build(design_for(each(Job.all)), faults, Faults {}).worst_error() > 0
}

test "slack makes the courses step in and out" {
  cottage = build(design_for(:shed), Faults { slack_across: 4 }, Faults {})
  expect cottage.courses[..6].map(course => course.corners[4].x) == [72, 76, 72, 76, 72, 76]
  expect cottage.worst_error() == 4
}

test "a slipping motor makes the walls sway as the nozzle changes direction" {
  cottage = build(design_for(:shed), Faults { slip_across: 1 }, Faults {})
  expect cottage.courses[..6].map(course => course.corners[6].x) == [2, 5, 5, 3, 0, -2]
}

test "the inspector gives the whole of a large error, in either direction" {
  // The barn's far corner is 9 squares east and 5 north, and a wrong gear adds up over each.
  barn = design_for(:barn)
  expect build(barn, Faults { gearing: 2 }, Faults {}).worst_error() == 18
  expect build(barn, Faults { gearing: -2 }, Faults { gearing: 2 }).worst_error() == 36
  expect build(barn, Faults { gearing: 2, skew: 1 }, Faults {}).worst_error() == 23
  expect build(barn, Faults { slack_along: 1 }, Faults { slack_along: 6 }).worst_error() == 5
}
