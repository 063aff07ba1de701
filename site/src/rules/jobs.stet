// The six jobs in the lane and the call-outs, and the faults that each one's printer may have.
import json { Json }
import random
import ./faults { Fault, Faults }
import ./printer
import ./route { Route }
import ./shapes { Shape, shape_for }
import ./sites { Site }
import ./walls { Wall }

// `budget` is the concrete for tests, and `par` is what an expert needs. Both are in squares.
pub table Job | title: Str            | fault_count: Int | budget: Int | par: Int {
  shed        | "The Potting Shed"    | 1                | 30          | 4
  lodge       | "Skew-Whiff Lodge"    | 2                | 24          | 3
  barn        | "The Long Barn"       | 2                | 24          | 7
  corner      | "Windy Corner"        | 2                | 28          | 10
  mill        | "Miller’s Rest"       | 3                | 28          | 4
  manor       | "Seasick Manor"       | 5                | 40          | 12
  orchard     | "Pippin Orchard"      | 2                | 36          | 9
  meadow      | "Haymaker’s Halt"     | 2                | 34          | 10
  green       | "Wishing Well Green"  | 2                | 32          | 11
  quarry      | "Quarry Bottom"       | 2                | 38          | 12
  farm        | "Higgledy Farm"       | 3                | 40          | 13
  copse       | "Woodcutter’s Copse"  | 3                | 48          | 14
  stones      | "The Standing Stones" | 4                | 50          | 15
  vicarage    | "The Old Vicarage"    | 4                | 52          | 16
  folly       | "Tanglewood Folly"    | 5                | 62          | 18
}

Job is Json

pub table Job.suspects(self, fault: Fault) -> Bool {
  :shed     | :slack_across or :slack_along           => true
  :lodge    | :slack_across or :skew                  => true
  :barn     | :slack_across or :slip_across           => true
  :corner   | :skew or :slip_across or :slip_along    => true
  :mill     | :slack_across or :slack_along or :skew or :gearing => true
  :manor    | _                                       => true
  :orchard  | :slack_across or :skew or :slip_across  => true
  :meadow   | :slack_along or :slip_along or :gearing => true
  :green    | :slack_across or :slack_along or :slip_across => true
  :quarry   | :slip_across or :slip_along or :gearing => true
  :farm     | :slack_along or :skew or :slip_across or :gearing => true
  :copse    | :slack_across or :skew or :slip_across or :slip_along => true
  :stones   | :slack_across or :slack_along or :slip_across or :slip_along or :gearing => true
  :vicarage | :slack_across or :slack_along or :skew or :slip_across or :slip_along => true
  :folly    | _                                       => true
  _         | _                                       => false
}

pub fn Job.suspect_list(self) -> List<Fault> { Fault.all.filter(fault => @suspects(fault)) }

// Whether the job's kit of test shapes includes this one.
pub fn Job.offers(self, shape: Shape) -> Bool {
  Fault.all.any(fault => @suspects(fault) and shape_for(fault) == shape)
}

pub fn Job.kit(self) -> List<Shape> { Shape.all.filter(shape => @offers(shape)) }

// A call-out has a site. The jobs in the lane have an empty bed.
pub table Job.site(self) -> Site? {
  :shed or :lodge or :barn or :corner or :mill or :manor => none
  :orchard  => sites.orchard
  :meadow   => sites.meadow
  :green    => sites.green
  :quarry   => sites.quarry
  :farm     => sites.farm
  :copse    => sites.copse
  :stones   => sites.stones
  :vicarage => sites.vicarage
  :folly    => sites.folly
}

pub fn Job.is_call_out(self) -> Bool { @site() is not none }

pub const in_lane: List<Job> = Job.all.filter(job => not job.is_call_out())
pub const call_outs: List<Job> = Job.all.filter(job => job.is_call_out())

// Whether the ground lets a test follow this route.
pub fn Job.admits(self, route: Route) -> Bool {
  claim result == match @site() {
    none => true
    some(site) => route.start == site.stake
      and every peg in route.pegs() { not site.obstacles.has(peg) }
  }

  (@site() else return true).admits(route)
}

// The way from the stake to a place where a built-in shape fits.
table Job.lead_in(self, shape: Shape) -> List<Wall> {
  :orchard  | :hairpin or :long_wall                => [Wall(:south, 2)]
  :orchard  | :set_square                           => [Wall(:west, 2), Wall(:south, 2)]
  :meadow   | :arch                                 => [Wall(:west, 3)]
  :meadow   | :tall_wall                            => [Wall(:south, 2), Wall(:west, 3)]
  :green    | :long_wall                            => [Wall(:west, 2), Wall(:south, 2)]
  :quarry   | :long_wall                            => [Wall(:west, 1), Wall(:north, 4)]
  :quarry   | :tall_wall                            => [Wall(:south, 3), Wall(:east, 4)]
  :farm     | :arch                                 => [Wall(:west, 3), Wall(:north, 1), Wall(:west, 2)]
  :farm     | :long_wall                            => [Wall(:west, 3), Wall(:north, 3)]
  :copse    | :set_square                           => [Wall(:west, 1), Wall(:south, 2)]
  :copse    | :long_wall                            => [Wall(:west, 5), Wall(:north, 2)]
  :copse    | :tall_wall                            => [Wall(:south, 3), Wall(:west, 1)]
  :stones   | :long_wall                            => [Wall(:west, 1), Wall(:south, 3)]
  :stones   | :tall_wall                            => [Wall(:east, 1), Wall(:south, 1), Wall(:east, 1)]
  :vicarage | :hairpin or :set_square or :long_wall => [Wall(:south, 1)]
  :vicarage | :arch                                 => [Wall(:west, 2)]
  :vicarage | :tall_wall                            => [Wall(:south, 3), Wall(:west, 2)]
  :folly    | :hairpin                              => [Wall(:north, 2)]
  :folly    | :arch                                 => [Wall(:south, 3), Wall(:east, 2)]
  :folly    | :set_square                           => [Wall(:south, 4)]
  :folly    | :long_wall                            => [Wall(:west, 2), Wall(:north, 2)]
  :folly    | :tall_wall                            => [Wall(:south, 2), Wall(:west, 2)]
  _         | _                                     => []
}

// All the walls that a built-in shape has at this job, and is charged for.
pub fn Job.plan(self, shape: Shape) -> List<Wall> { @lead_in(shape) + shape.walls() }

// A built-in shape as it's laid on this job's bed.
pub fn Job.lay(self, shape: Shape) -> Route {
  site = @site() else return Route.centered(@plan(shape))
  Route.from_walls(site.stake, @plan(shape))
}

// A proof can't follow loops as long as these, so the build tries each shape at each job, and
// keeps a record of those that pass.
type WellLaid { job: Job, shape: Shape }
  claim @job.admits(@job.lay(@shape)) and @job.lay(@shape).walls() == @job.plan(@shape)

fn try_laying(job: Job, shape: Shape) -> WellLaid? {
  route = job.lay(shape)
  if job.admits(route) and route.walls() == job.plan(shape) {
    WellLaid { job, shape }
  } else {
    none
  }
}

const well_laid: List<WellLaid> =
  Job.all.flat_map(job => job.kit().filter_map(shape => try_laying(job, shape)))

// A built-in shape is laid whole and unturned after its lead-in, and the ground never refuses it.
pub proof fn lays_the_plan(job: Job, shape: Shape) {
  require job.offers(shape)
  claim job.admits(job.lay(shape))
  claim job.lay(shape).walls() == job.lead_in(shape) + shape.walls()
  claim job.is_call_out() or job.lay(shape).walls() == shape.walls()

  if well_laid.first_where(it => it.job == job and it.shape == shape) is some(record) {
    was_well_laid(record, job, shape)
  }
}

proof fn was_well_laid(record: WellLaid, job: Job, shape: Shape) {
  require record.job == job and record.shape == shape
  claim job.admits(job.lay(shape)) and job.lay(shape).walls() == job.plan(shape)
}

// Whether every part that isn't a suspect is sound.
pub fn Job.covers(self, faults: Faults) -> Bool {
  Fault.all.all(fault => @suspects(fault) or faults.size(fault) == 0)
}

// Whether the job's printer could have these faults.
pub fn Job.allows(self, faults: Faults) -> Bool {
  @covers(faults) and faults.present().size == @fault_count
}

// The program combines only faults that its built-in shapes can tell apart. If two of a job's
// printers lay every shape in its kit alike, they're the same printer.
pub proof fn kit_tells_apart(job: Job, one: Faults, other: Faults) {
  require job.covers(one) and job.covers(other)
  require every shape in job.kit() {
    printer.print(one, job.plan(shape)) == printer.print(other, job.plan(shape))
  }

  claim one == other
}

// There's always enough concrete to print the whole kit.
claim every job: Job {
  job.kit().sum(shape => walls.length(job.plan(shape))) <= job.budget
}

// Every printer that the job could have, once each.
pub fn Job.printers(self) -> List<Faults> {
  claim every faults: Faults { result.has(faults) == @allows(faults) }
  claim result.all_distinct(faults => faults)

  suspects = @suspect_list()
  var found: List<Faults> = [Faults {}]
  for at, fault in suspects {
    invariant every faults: Faults { found.has(faults) == is_sound_except(faults, suspects[..at]) }
    invariant found.all_distinct(faults => faults)

    found = with_each_size(found, fault)
  }

  found.filter(faults => @allows(faults))
}

spec fn is_sound_except(faults: Faults, parts: [Fault]) -> Bool {
  every fault: Fault { parts.has(fault) or faults.size(fault) == 0 }
}

// Each of these printers, whose `fault` is 0 so far, with every size of that fault.
fn with_each_size(printers: [Faults], fault: Fault) -> List<Faults> {
  proved require every faults in printers { faults.size(fault) == 0 }
  proved require printers.all_distinct(faults => faults)
  claim every faults: Faults {
    result.has(faults) == printers.has(resized(faults, fault, 0))
  }

  claim result.all_distinct(faults => faults)

  printers.flat_map(faults => each_size(faults, fault))
}

fn each_size(faults: Faults, fault: Fault) -> List<Faults> {
  claim every other: Faults {
    result.has(other) == (resized(other, fault, 0) == resized(faults, fault, 0))
  }

  claim result.all_distinct(other => other)

  List.filled_by(fault.most - fault.least + 1, i => resized(faults, fault, fault.least + i))
}

fn resized(faults: Faults, fault: Fault, size: Int) -> Faults {
  require fault.allows(size)

  var varied = faults
  varied.set(fault, size)
  varied
}

pub fn Job.pick_printer(self, seed: Int) -> Faults {
  claim @allows(result)

  var rng = random.new(seed)
  rng.choice(@printers()) else panic("every job has a printer")
}

pub fn Job.next(self) -> Job? { Job.all.get(Int(self) + 1) }
