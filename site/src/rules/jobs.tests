import ./printer { Flaw }
import ./route { Peg, Route }
import ./walls { Heading, Wall }

test "each job has as many printers as its suspects' sizes can make" {
  // The manor has five faults, so its count is a sum over the one part that's sound.
  manor = 2 * (6 * 4 * 3 * 3 * 4) + 2 * (6 * 6 * 3 * 3 * 4) + 2 * (6 * 6 * 4 * 3 * 4)
  counts = [6 + 6, 6 * 4, 6 * 3, 2 * 4 * 3 + 3 * 3, 2 * 6 * 6 * 4 + 2 * 6 * 4 * 4, manor]
  expect in_lane.map(job => Set.of(job.printers()).size) == counts
  expect in_lane.map(job => job.printers().size) == counts
}

test "so has each call-out" {
  // Most have one suspect that's sound, so each count is a sum over which one that is.
  counts = [
    6 * 4 + 6 * 3 + 4 * 3,
    6 * 3 + 6 * 4 + 3 * 4,
    6 * 6 + 2 * 6 * 3,
    3 * 3 + 2 * 3 * 4,
    2 * 6 * 4 * 3 + 6 * 4 * 4 + 4 * 3 * 4,
    2 * 6 * 4 * 3 + 6 * 3 * 3 + 4 * 3 * 3,
    2 * (6 * 3 * 3 * 4) + 2 * (6 * 6 * 3 * 4) + 6 * 6 * 3 * 3,
    2 * (6 * 4 * 3 * 3) + 2 * (6 * 6 * 4 * 3) + 6 * 6 * 3 * 3,
    Job.manor.printers().size,
  ]

  expect call_outs.map(job => Set.of(job.printers()).size) == counts
}

test "a kit has the shapes for its job's suspects" {
  expect Job.shed.kit() == [:hairpin, :arch]
  expect Job.corner.kit() == [:set_square, :long_wall, :tall_wall]
  expect Job.manor.kit() == Shape.all
}

test "different seeds reach every printer of a job" {
  expect Set.of(List.filled_by(200, seed => Job.shed.pick_printer(seed))).size == 12
}

fn expert_path(job: Job) -> List<Wall> {
  match job {
    :shed | :mill => [Wall(:east, 1), Wall(:north, 1), Wall(:west, 1), Wall(:south, 1)]
    :lodge => [Wall(:east, 1), Wall(:north, 1), Wall(:west, 1)]
    :barn => [Wall(:east, 5), Wall(:north, 1), Wall(:west, 1)]
    :corner => [Wall(:east, 5), Wall(:north, 5)]
    :manor => [Wall(:east, 5), Wall(:north, 5), Wall(:west, 1), Wall(:south, 1)]
    else => panic("a call-out's par is tested on its site")
  }
}

test "a path as short as par can be drawn, and tells all of a job's printers apart" {
  job = each(in_lane)
  path = expert_path(job)
  expect walls.length(path) == job.par and job.par <= job.budget

  var drawn = Route(Peg { x: 0, y: 0 })
  for wall in path {
    for _ in 0..wall.squares { drawn.step(wall.heading) }
  }

  expect drawn.walls() == path

  printers = job.printers()
  expect Set.of(printers.map(faults => printer.print(faults, path))).size == printers.size
}

expect Job.shed.next() == :lodge and Job.manor.next() == :orchard and Job.folly.next() is none

test "a call-out's built-in shapes can be drawn from its stake, whole and unturned" {
  job = each(call_outs)
  site = job.site() else panic("a call-out has a site")
  for shape in job.kit() {
    laid = job.lay(shape)
    expect laid.start == site.stake and fits(site, laid.moves)
    expect laid.walls() == job.lead_in(shape) + shape.walls()
  }
}

test "there are nine call-outs, whose pars never fall, and the last suspects everything" {
  expect call_outs.size == 9 and in_lane.size == 6
  for i in 1..9 { expect call_outs[i - 1].par <= call_outs[i].par }
  expect call_outs[8].suspect_list() == Fault.all and call_outs[8].par >= 16
}

// Whether these moves can be drawn from a site's stake.
fn fits(site: Site, moves: [Heading]) -> Bool {
  var drawn = Route(site.stake)
  for heading in moves {
    drawn.reach(drawn.end().moved(heading), site.obstacles.keys())
  }

  drawn.moves == moves
}

test "the spiral that tells all the lane's printers apart fits no call-out" {
  site = each(call_outs).site() else panic("a call-out has a site")
  expect not fits(site, Route.centered(expert_path(:manor)).moves)
}

// Every route from the stake that's up to `most` squares long, by a plain walk over the map.
fn every_route(site: Site, most: Int) -> List<Route> {
  var found: List<Route> = [Route(site.stake)], next = 0
  while next < found.size and found[next].length() < most {
    for heading in Heading.all {
      var longer = found[next]
      if longer.moves.last() == heading.opposite() or not longer.step(heading) { continue }
      if not site.obstacles.has(longer.end()) { found.push(longer) }
    }

    next += 1
  }

  found
}

// Two printers that lay these walls alike, if there are any.
fn twins(printers: [Faults], plan: [Wall]) -> (Faults, Faults)? {
  var seen = Map<List<Flaw>, Faults>()
  for faults in printers {
    flaws = printer.print(faults, plan)
    if seen.get(flaws) is some(other) { return (other, faults) }
    seen[flaws] = faults
  }

  none
}

// Every path of par length or less that tells all of a call-out's printers apart.
fn telling_paths(job: Job) -> List<List<Wall>> {
  (site, printers) = (job.site() else panic("a call-out has a site"), job.printers())

  // A few pairs of printers rule out nearly every path, so those are tried first.
  var pairs = List<(Faults, Faults)>(), found = List<List<Wall>>()
  for route in every_route(site, job.par) {
    plan = route.walls()
    if pairs.any(((one, other)) => printer.print(one, plan) == printer.print(other, plan)) {
      continue
    }

    if twins(printers, plan) is some(pair) { pairs.push(pair) } else { found.push(plan) }
  }

  found
}

test "of all the paths at a call-out, the shortest that tells its printers apart is as long as par" {
  set_time_limit(120s)
  job = each(call_outs)
  found = telling_paths(job)
  expect not found.is_empty() and found.all(plan => walls.length(plan) == job.par)

  // It doesn't meet par anywhere else.
  for other in call_outs.filter(other => other != job and other.par >= job.par) {
    site = other.site() else panic("a call-out has a site")
    for plan in found {
      expect not fits(site, Route.centered(plan).moves) or twins(other.printers(), plan) is not none
    }
  }
}

test "the first call-out has just the owner's two paths for par" {
  found = telling_paths(:orchard)
  expect found.size == 2
  expect found.has([Wall(:south, 2), Wall(:east, 5), Wall(:south, 1), Wall(:west, 1)])
  expect found.has([
    Wall(:east, 1), Wall(:south, 1), Wall(:west, 1), Wall(:south, 1), Wall(:east, 5),
  ])
}

test "within a call-out's par, built-in shapes leave doubt about every printer" {
  job = each(call_outs)
  for shape in job.kit() {
    // Any two cost more than par.
    cost = job.lay(shape).length()
    expect 2 * cost > job.par
    if cost > job.par { continue }

    var alike = Map<List<Flaw>, Int>()
    plan = job.lay(shape).walls()
    for faults in job.printers() { alike.get_or_insert(printer.print(faults, plan), 0) += 1 }
    expect alike.all((_, count) => count > 1)
  }
}
