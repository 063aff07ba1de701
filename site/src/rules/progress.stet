// All that's kept between sessions: the visit to each job, and the most stars that it has earned.
import json { Json }
import ./evidence
import ./faults { Fault }
import ./jobs { Job }
import ./route { Route }
import ./visit { Visit }

pub type Star = true_cottage | first_try | within_par

pub fn stars(visit: Visit) -> List<Star> {
  if not visit.is_finished() { return [] }
  Star.all.filter(star => match star {
    :true_cottage => true
    :first_try => visit.attempts.size == 1
    // The tests have to leave no doubt, so that a lucky guess doesn't earn this one.
    :within_par => visit.spent() <= visit.job.par
      and evidence.weigh(visit.job, evidence.surveys(visit)).printer_count == 1
  })
}

pub type Progress { visits: Map<Job, Visit> = Map(), best: Map<Job, Int> = Map() }
  claim every job, visit in @visits { visit.job == job }

pub Progress is Json

pub fn Progress.new() -> Progress { Progress {} }

pub fn Progress.visit(self, job: Job) -> Visit? { @visits.get(job) }

pub fn Progress.best_stars(self, job: Job) -> Int { @best.get(job) else 0 }

// Sends a new printer to the job, in place of any that was there.
pub fn Progress.start(edit self, job: Job, seed: Int) {
  @visits[job] = Visit(job, job.pick_printer(seed))
}

pub fn Progress.buy_test(edit self, job: Job, route: Route) -> Bool {
  // A test is charged to its own job, by its length.
  claim if result {
    @visits[job].concrete == (old @visits)[job].concrete - route.length()
  }

  if edit @visits.get(job) is some(visit) { visit.buy_test(route) } else { false }
}

pub fn Progress.turn_dial(edit self, job: Job, fault: Fault, size: Int) {
  if edit @visits.get(job) is some(visit) { visit.turn_dial(fault, size) }
}

pub fn Progress.print_cottage(edit self, job: Job) {
  // Playing a job again never loses a star.
  claim every other: Job { @best_stars(other) >= old @best_stars(other) }

  if edit @visits.get(job) is some(visit) {
    visit.print_cottage()
    @best[job] = max(@best.get(job) else 0, stars(visit).size)
  }
}
