// Each job's kit of built-in shapes, and how they're laid on its bed.
import ./faults { Fault, Faults }
import ./jobs { Job }
import ./printer
import ./route { Route }
import ./shapes { Shape, shape_for }
import ./trials
import ./walls { Wall }

// Whether the job's kit of test shapes includes this one.
pub fn offers(job: Job, shape: Shape) -> Bool {
  Fault.all.any(fault => job.suspects(fault) and shape_for(fault) == shape)
}

pub fn shapes_for(job: Job) -> List<Shape> { Shape.all.filter(shape => offers(job, shape)) }

fn lead_in(job: Job, shape: Shape) -> List<Wall> { job.paths()?.lead_in(shape) else [] }

// All the walls that a built-in shape has at this job, and is charged for.
pub fn plan(job: Job, shape: Shape) -> List<Wall> { lead_in(job, shape) + shape.walls() }

// A built-in shape as it's laid on this job's bed.
pub fn lay(job: Job, shape: Shape) -> Route {
  site = job.site() else return Route.centered(plan(job, shape))
  Route.from_walls(site.stake, plan(job, shape))
}

// The build runs this, in trials.stet.
pub fn is_well_laid(job: Job) -> Bool {
  shapes_for(job)
    .all(shape => job.admits(lay(job, shape)) and lay(job, shape).walls() == plan(job, shape))
}

// A built-in shape is laid whole and unturned after its lead-in, and the ground never refuses it.
pub proof fn lays_the_plan(job: Job, shape: Shape) {
  require offers(job, shape)
  claim job.admits(lay(job, shape))
  claim lay(job, shape).walls() == lead_in(job, shape) + shape.walls()
  claim job.is_call_out() or lay(job, shape).walls() == shape.walls()

  trials.every_job_passes(job)
}

// The program combines only faults that its built-in shapes can tell apart. If two of a job's
// printers lay every shape in its kit alike, they're the same printer.
pub proof fn kit_tells_apart(job: Job, one: Faults, other: Faults) {
  require job.covers(one) and job.covers(other)
  require every shape in shapes_for(job) {
    printer.print(one, plan(job, shape)) == printer.print(other, plan(job, shape))
  }

  claim one == other

  prove one == other by { cases job }
}

// There's always enough concrete to print the whole kit.
claim every job: Job {
  shapes_for(job).sum(shape => walls.length(plan(job, shape))) <= job.budget
}
