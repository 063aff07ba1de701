// A call-out's par is the length of the shortest single path that tells all its printers apart.
import ./evidence
import ./faults { Faults }
import ./jobs { Job }
import ./printer
import ./progress
import ./search
import ./route { Route }
import ./trials
import ./visit { Visit }
import ./walls { Wall }

// One such path for each call-out.
fn expert_plan(job: Job) -> List<Wall> { job.paths()?.expert_plan() else [] }

// It's drawn a square at a time, as a player would draw it.
fn expert_route(job: Job) -> Route? {
  claim if result is some(route) { route.can_be_laid() }

  site = try job.site()
  var route = Route(site.stake)
  for heading in Route.from_walls(site.stake, expert_plan(job)).moves {
    route = try route.extended(heading, site.obstacles.keys())
  }

  route
}

// The player may see a path for par once this printer's cottage stands straight, and not before.
pub fn expert_path(visit: Visit) -> Route? {
  claim (result is not none)
    == (visit.job.is_call_out() and visit.attempts.last() == visit.real_faults())
  claim if result is some(route) { meets_par(visit.job, route) }

  proof if visit.job.is_call_out() { par_can_be_met(visit.job) }
  if visit.is_finished() { expert_route(visit.job) } else { none }
}

// A route that a player can draw at this job, and that tells all its printers apart.
pub spec fn solves(job: Job, route: Route) -> Bool {
  route.can_be_laid() and job.admits(route) and search.tells_apart(job, route)
}

pub spec fn meets_par(job: Job, route: Route) -> Bool {
  solves(job, route) and route.length() == job.par
}

// Whether a search of the whole site shows that no shorter path will do. It's too long for a proof
// to follow, so a test runs it at each call-out.
pub fn is_the_least(job: Job) -> Bool {
  claim if result {
    every route: Route { not solves(job, route) or route.length() >= job.par }
  }

  search.all_leave_doubt(job, job.site() else return false, job.par - 1)
}

// At every call-out, the expert's path meets par, and there's concrete for it.
pub proof fn par_can_be_met(job: Job) {
  require job.is_call_out()
  claim expert_route(job) is some(route) and meets_par(job, route)
  claim 1 <= job.par <= job.budget

  trials.every_job_passes(job)
  if expert_route(job) is some(route) { expert_tells_apart(job, route) }
}

// Such a path earns the star for par, whichever printer the call-out has.
pub proof fn par_earns_its_star(visit: Visit, route: Route) {
  require meets_par(visit.job, route) and visit.tests == [route] and visit.is_finished()
  claim progress.stars(visit).has(:within_par)

  prove every other: Faults {
    evidence.could_be(visit.job, evidence.surveys(visit), other) == (other == visit.real_faults())
  }
}

// The build runs this, in trials.stet.
pub fn has_expert_route(job: Job) -> Bool {
  route = expert_route(job) else return false
  job.admits(route) and route.length() == job.par and route.walls() == expert_plan(job)
}

proof fn expert_tells_apart(job: Job, route: Route) {
  require job.is_call_out() and route.walls() == expert_plan(job)
  claim search.tells_apart(job, route)

  prove every one: Faults {
    every other: Faults {
      if job.allows(one)
          and job.allows(other)
          and printer.print(one, expert_plan(job)) == printer.print(other, expert_plan(job)) {
        one == other
      }
    }
  } by {
    plan_tells_apart(job, one, other)
  }
}

proof fn plan_tells_apart(job: Job, one: Faults, other: Faults) {
  require job.is_call_out() and job.allows(one) and job.allows(other)
  require printer.print(one, expert_plan(job)) == printer.print(other, expert_plan(job))
  claim one == other

  // The longest path needs its walls read one at a time.
  if job == :folly {
    plan = expert_plan(job)
    prove every i in 0..6 { printer.is_reversal(plan[..i], plan[i]) == (i >= 2) }
    prove every i in 0..6 { printer.print(one, plan)[i] == printer.print(other, plan)[i] }
    prove one.gearing == other.gearing and one.skew == other.skew
    prove one.slack_across == other.slack_across and one.slack_along == other.slack_along
    prove one.slip_across == other.slip_across and one.slip_along == other.slip_along
  }

  prove one == other by { cases job }
}
