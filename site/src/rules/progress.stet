// All that's kept between sessions: the visit to each job, and the most stars that it has earned.
import json { Json }
import ./evidence
import ./faults { Fault, Faults }
import ./jobs { Job }
import ./lineup
import ./route { Route }
import ./visit { Visit, carries_on }

pub type Star = true_cottage | first_try | within_par

pub fn stars(visit: Visit) -> List<Star> {
  spec is_straight = visit.attempts.last() == visit.real_faults()
  claim result.has(:true_cottage) == is_straight
  claim result.has(:first_try) == (visit.attempts == [visit.real_faults()])
  claim result.has(:within_par)
    == (is_straight
      and visit.tests.sum(test => test.length()) <= visit.job.par
      and evidence.leave_no_doubt(visit.job, evidence.surveys(visit)))

  // No star is counted twice.
  claim result.size == Star.all.count(star => result.has(star))

  // A lucky guess doesn't earn the star for par.
  claim if result.has(:within_par) {
    every guess: Faults {
      if evidence.could_be(visit.job, evidence.surveys(visit), guess) {
        guess == visit.real_faults()
      }
    }
  }

  if not visit.is_finished() { return [] }
  Star.all.filter(star => match star {
    :true_cottage => true
    :first_try => visit.attempts.size == 1
    // The tests have to leave no doubt, so that a lucky guess doesn't earn this one.
    :within_par => visit.spent() <= visit.job.par
      and evidence.weigh(visit.job, evidence.surveys(visit)).printer_count == 1
  })
}

pub type Progress { visits: Map<Job, Visit> = Map(), best: Map<Job, Int> = Map() }
  claim every job, visit in @visits { visit.job == job }
  // Only a new printer changes a job's faults, or takes away its tests, charges and cottages.
  claim every method except [start] {
    every job, was in old @visits { @visits.get(job) is some(now) and carries_on(was, now) }
  }
  // Nothing loses a star, not even playing a job again.
  claim every method {
    every job: Job { @best_stars(job) >= old @best_stars(job) }
  }

pub Progress is Json

// Every job but this one has the visit and the stars that it had.
spec fn spares_other_jobs(was: Progress, now: Progress, job: Job) -> Bool {
  every other: Job {
    other == job
      or (now.visit(other) == was.visit(other) and now.best_stars(other) == was.best_stars(other))
  }
}

pub fn Progress.new() -> Progress {
  claim every job: Job { result.visit(job) is none and result.best_stars(job) == 0 }

  Progress {}
}

// A saved Progress, with each of its entries still unread.
data Entries { visits: List<json.RawJson> = [], best: List<json.RawJson> = [] }
Entries is Json

// Reads a saved game. If a job's visit or stars are damaged, only that entry is left out.
pub fn Progress.read(text: Str) -> Progress? {
  if json.try_decode<Progress>(text) is some(whole) { return whole }

  entries = try json.try_decode<Entries>(text)
  var sound = Progress()
  for entry in entries.visits {
    (job, visit) = json.try_decode<(Job, Visit)>(entry.text()) else continue
    if visit.job == job { sound.visits[job] = visit }
  }

  for entry in entries.best {
    (job, count) = json.try_decode<(Job, Int)>(entry.text()) else continue
    sound.best[job] = count
  }

  sound
}

pub fn Progress.visit(self, job: Job) -> Visit? {
  claim (result is some(visit) and visit.job == job) == @visits.has(job)

  @visits.get(job)
}

pub fn Progress.best_stars(self, job: Job) -> Int { @best.get(job) else 0 }

// A new printer, a test and a cottage can't be taken back, so each names the visit that the player
// had `seen`. If another window has changed that since, the move is refused.

// Sends a new printer to the job, in place of any that was there.
pub fn Progress.start(edit self, job: Job, seen: Visit?, seed: Int) -> Bool {
  claim spares_other_jobs(old self, self, job) and identical(@best, old @best)
  claim result == (old @visit(job) == seen)
  claim if result { @visit(job) is some(visit) and visit.is_untouched() } else { self == old self }

  if @visit(job) != seen { return false }
  @visits[job] = Visit(job, lineup.pick_printer(job, seed))
  true
}

pub fn Progress.buy_test(edit self, seen: Visit, route: Route) -> Bool {
  claim spares_other_jobs(old self, self, seen.job) and identical(@best, old @best)
  claim result
    == (old @visit(seen.job) == seen
      and not seen.is_finished()
      and 1 <= route.length() <= seen.concrete
      and seen.job.admits(route))
  claim result or self == old self

  // A test is charged to its own job, by its length.
  claim if result {
    (was, now) = ((old @visits)[seen.job], @visits[seen.job])
    now.concrete == was.concrete - route.length()
      and now.tests == was.tests + [route]
      and now.dials == was.dials
      and now.attempts == was.attempts
  }

  @visit(seen.job) == seen and @visits[seen.job].buy_test(route)
}

pub fn Progress.turn_dial(edit self, job: Job, fault: Fault, size: Int) {
  claim spares_other_jobs(old self, self, job) and identical(@best, old @best)
  claim @visit(job) == (old @visit(job)).map(was => with_dial(was, fault, size))

  if edit @visits.get(job) is some(visit) { visit.turn_dial(fault, size) }
}

// For the claim above, which can't call a method that edits.
fn with_dial(take visit: Visit, fault: Fault, size: Int) -> Visit {
  visit.turn_dial(fault, size)
  visit
}

pub fn Progress.print_cottage(edit self, seen: Visit) -> Bool {
  claim spares_other_jobs(old self, self, seen.job)
  claim result == (old @visit(seen.job) == seen)
  claim result or self == old self
  claim if result {
    @visit(seen.job) is some(now)
      and (seen.is_finished() or now.attempts == seen.attempts + [seen.dials])
      and now.tests == seen.tests
      and now.dials == seen.dials
      and @best_stars(seen.job) == max(old @best_stars(seen.job), stars(now).size)
  }

  if @visit(seen.job) != seen { return false }
  edit visit = @visits[seen.job]
  visit.print_cottage()
  @best[seen.job] = max(@best.get(seen.job) else 0, stars(visit).size)
  true
}
