// A proof can't follow loops as long as those that lay a path. So the build tries each job's paths,
// and keeps a record of the jobs that pass, whose claim a proof can then rely on.
import ./jobs { Job }
import ./kit
import ./par

type Passed { job: Job }
  claim passes(@job)

fn passes(job: Job) -> Bool {
  kit.is_well_laid(job) and (not job.is_call_out() or par.has_expert_route(job))
}

fn try_out(job: Job) -> Passed? {
  if passes(job) { Passed { job } } else { none }
}

const passed: List<Passed> = Job.all.filter_map(try_out)

// If this isn't proved, a lead-in or an expert's path doesn't fit its site, or its par.
pub proof fn every_job_passes(job: Job) {
  claim passes(job) returns _ and passes(job)

  if passed.first_where(it => it.job == job) is some(record) { has_passed(record, job) }
}

proof fn has_passed(record: Passed, job: Job) {
  require record.job == job
  claim passes(job) returns _ and passes(job)
}
