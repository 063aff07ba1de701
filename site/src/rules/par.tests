import ./faults { Fault }
import ./helpers { fits }
import ./kit
import ./lineup
import ./printer { Flaw }
import ./progress { Star }
import ./route { Peg }
import ./sites { Site }
import ./walls { Heading }

test "the expert's path is shown after a straight cottage, and would have earned every star" (
  seed: u16,
) {
  job = each(jobs.call_outs)
  faults = lineup.pick_printer(job, seed)
  path = expert_route(job) else panic("a call-out has a path")
  var visit = Visit(job, faults)
  expect visit.buy_test(path) and visit.spent() == job.par
  for fault in Fault.all { visit.turn_dial(fault, faults.size(fault)) }
  expect expert_path(visit) is none

  visit.print_cottage()
  expect progress.stars(visit) == Star.all and expert_path(visit) == path
}

test "a crooked cottage doesn't show it" {
  var visit = Visit(:orchard, lineup.pick_printer(:orchard, 1))
  visit.print_cottage()
  expect expert_path(visit) is none
}

test "no shorter path than par tells all of a call-out's printers apart" {
  set_time_limit(120s)
  expect is_the_least(each(jobs.call_outs))
}

// A path for par at each job in the lane. The game never shows these.
fn lane_path(job: Job) -> List<Wall> {
  match job {
    :shed | :mill => [Wall(:east, 1), Wall(:north, 1), Wall(:west, 1), Wall(:south, 1)]
    :lodge => [Wall(:east, 1), Wall(:north, 1), Wall(:west, 1)]
    :barn => [Wall(:east, 5), Wall(:north, 1), Wall(:west, 1)]
    :corner => [Wall(:east, 5), Wall(:north, 5)]
    :manor => [Wall(:east, 5), Wall(:north, 5), Wall(:west, 1), Wall(:south, 1)]
    else => panic("a call-out's par is tested on its site")
  }
}

test "a path as short as par can be drawn, and tells all of a job's printers apart" {
  job = each(jobs.in_lane)
  path = lane_path(job)
  expect walls.length(path) == job.par and job.par <= job.budget

  var drawn = Route(Peg { x: 0, y: 0 })
  for wall in path {
    for _ in 0..wall.squares { drawn.step(wall.heading) }
  }

  expect drawn.walls() == path

  printers = lineup.printers_for(job)
  expect Set.of(printers.map(faults => printer.print(faults, path))).size == printers.size
}

test "the spiral that tells all the lane's printers apart fits no call-out" {
  site = each(jobs.call_outs).site() else panic("a call-out has a site")
  expect not fits(site, Route.centered(lane_path(:manor)).moves)
}

// The rest is a second search for par, which is kept apart from search.stet so that each checks the
// other.

// Every route from the stake that's up to `most` squares long, by a plain walk over the map.
fn every_route(site: Site, most: Int) -> List<Route> {
  var found: List<Route> = [Route(site.stake)], next = 0
  while next < found.size and found[next].length() < most {
    for heading in Heading.all {
      var longer = found[next]
      if longer.moves.last() == heading.opposite() or not longer.step(heading) { continue }
      if not site.obstacles.has(longer.end()) { found.push(longer) }
    }

    next += 1
  }

  found
}

// Two printers that lay these walls alike, if there are any.
fn twins(printers: [Faults], plan: [Wall]) -> (Faults, Faults)? {
  var seen = Map<List<Flaw>, Faults>()
  for faults in printers {
    flaws = printer.print(faults, plan)
    if seen.get(flaws) is some(other) { return (other, faults) }
    seen[flaws] = faults
  }

  none
}

// Every path of par length or less that tells all of a call-out's printers apart.
fn telling_paths(job: Job) -> List<List<Wall>> {
  (site, printers) = (job.site() else panic("a call-out has a site"), lineup.printers_for(job))

  // A few pairs of printers rule out nearly every path, so those are tried first.
  var pairs = List<(Faults, Faults)>(), found = List<List<Wall>>()
  for route in every_route(site, job.par) {
    plan = route.walls()
    if pairs.any(((one, other)) => printer.print(one, plan) == printer.print(other, plan)) {
      continue
    }

    if twins(printers, plan) is some(pair) { pairs.push(pair) } else { found.push(plan) }
  }

  found
}

test "of all the paths at a call-out, the shortest that tells its printers apart is as long as par" {
  set_time_limit(120s)
  job = each(jobs.call_outs)
  found = telling_paths(job)
  expect not found.is_empty() and found.all(plan => walls.length(plan) == job.par)

  // It doesn't meet par anywhere else.
  for other in jobs.call_outs.filter(other => other != job and other.par >= job.par) {
    site = other.site() else panic("a call-out has a site")
    for plan in found {
      expect not fits(site, Route.centered(plan).moves)
        or twins(lineup.printers_for(other), plan) is not none
    }
  }
}

test "the first call-out has just the owner's two paths for par" {
  found = telling_paths(:orchard)
  expect found.size == 2
  expect found.has([Wall(:south, 2), Wall(:east, 5), Wall(:south, 1), Wall(:west, 1)])
  expect found.has([
    Wall(:east, 1), Wall(:south, 1), Wall(:west, 1), Wall(:south, 1), Wall(:east, 5),
  ])
}

test "within a call-out's par, built-in shapes leave doubt about every printer" {
  job = each(jobs.call_outs)
  for shape in kit.shapes_for(job) {
    // Any two cost more than par.
    cost = kit.lay(job, shape).length()
    expect 2 * cost > job.par
    if cost > job.par { continue }

    var alike = Map<List<Flaw>, Int>()
    plan = kit.lay(job, shape).walls()
    for faults in lineup.printers_for(job) {
      alike.get_or_insert(printer.print(faults, plan), 0) += 1
    }

    expect alike.all((_, count) => count > 1)
  }
}
