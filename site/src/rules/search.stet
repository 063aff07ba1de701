// Tries every short path on a site, to show that none tells all a job's printers apart. The page
// never runs this: it's the check that par is the least.
import ./faults { Faults }
import ./jobs { Job }
import ./lineup
import ./printer { Flaw }
import ./route { Peg, Route }
import ./sites { Site }
import ./walls { Heading, Wall }

// Whether no two of the job's printers lay this route alike.
pub spec fn tells_apart(job: Job, route: Route) -> Bool {
  every one: Faults {
    every other: Faults {
      if job.allows(one) and job.allows(other) and one != other {
        printer.print(one, route.walls()) != printer.print(other, route.walls())
      }
    }
  }
}

// Whether every path on the site that's up to `most` squares long confuses two printers.
pub fn all_leave_doubt(job: Job, site: Site, most: Int) -> Bool {
  claim if result {
    every route: Route {
      if route.can_be_laid() and site.admits(route) and route.length() <= most {
        not tells_apart(job, route)
      }
    }
  }

  var hints = Hints { printers: lineup.printers_for(job), twins: [] }
  all_confuse(job, site.obstacles.keys(), most, Route(site.stake), edit hints)
}

fn all_confuse(job: Job, obstacles: [Peg], most: Int, route: Route, edit hints: Hints) -> Bool {
  claim if result {
    every longer: Route {
      if route.leads_to(longer) and is_short_and_clear(longer, obstacles, most) {
        not tells_apart(job, longer)
      }
    }
  }

  if not confuses(job, route, edit hints) { return false }
  if route.length() >= most { return true }
  for at, heading in Heading.all {
    invariant every longer: Route {
      if route.leads_to(longer)
          and is_short_and_clear(longer, obstacles, most)
          and longer.length() > route.length()
          and Int(longer.moves[route.length()]) < at {
        not tells_apart(job, longer)
      }
    }

    next = route.extended(heading, obstacles) else continue
    if not all_confuse(job, obstacles, most, next, edit hints) { return false }
  }

  true
}

spec fn is_short_and_clear(route: Route, obstacles: [Peg], most: Int) -> Bool {
  route.can_be_laid() and route.avoids(obstacles) and route.length() <= most
}

// A few pairs of printers are confused by nearly every path, so the `twins` that have been found
// are tried first. Nothing here is trusted, since each pair is checked whenever it's used.
data Hints { printers: List<Faults>, twins: List<(Faults, Faults)> }

fn confuses(job: Job, route: Route, edit hints: Hints) -> Bool {
  claim if result { not tells_apart(job, route) }

  plan = route.walls()
  for (one, other) in hints.twins {
    if are_twins(job, one, other, plan) { return true }
  }

  (one, other) = propose_twins(hints.printers, plan) else return false
  hints.twins.insert(0, (one, other))
  are_twins(job, one, other, plan)
}

fn are_twins(job: Job, one: Faults, other: Faults, plan: [Wall]) -> Bool {
  printer.print(one, plan) == printer.print(other, plan)
    and one != other
    and job.allows(one)
    and job.allows(other)
}

fn propose_twins(printers: [Faults], plan: [Wall]) -> (Faults, Faults)? {
  var seen = Map<List<Flaw>, Faults>()
  for faults in printers {
    flaws = printer.print(faults, plan)
    if seen.get(flaws) is some(other) { return (other, faults) }
    seen[flaws] = faults
  }

  none
}

test "the search finds that a path as long as par leaves no doubt" {
  site = Job.orchard.site() else panic("the orchard has a site")
  expect all_leave_doubt(:orchard, site, 8) and not all_leave_doubt(:orchard, site, 9)
}
