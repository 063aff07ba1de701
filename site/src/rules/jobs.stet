// The six jobs in the lane and the call-outs, and the faults that each one's printer may have.
//
// A new job needs all of these. The compiler asks for those that are marked with a *.
//
// - Here, a row in `Job`, its suspects in `Job.suspects`, and a row in `Job.site`* and
//   `Job.paths`*.
// - At a call-out, its map, lead-ins and expert's path, which go together in sites.stet.
// - A style in `cottage.style_for`*.
// - A story in page/words.stet*, and `sample_faults` in page/lane.stet*.
// - Its count of printers in lineup.tests, and in the lane a `lane_path` in par.tests. The tests
//   and README.md also say how many jobs there are.
// - A run of `stet accept`, since jobs are saved by name.
//
// `stet prove` then checks its kit, its budget and its expert's path, and par.tests checks its par.
import json { Json }
import ./faults { Fault, Faults }
import ./route { Route }
import ./sites { Paths, Site }

// `budget` is the concrete for tests, and `par` is what an expert needs. Both are in squares.
pub table Job | title: Str            | fault_count: Int | budget: Int | par: Int {
  shed        | "The Potting Shed"    | 1                | 30          | 4
  lodge       | "Skew-Whiff Lodge"    | 2                | 24          | 3
  barn        | "The Long Barn"       | 2                | 24          | 7
  corner      | "Windy Corner"        | 2                | 28          | 10
  mill        | "Miller’s Rest"       | 3                | 28          | 4
  manor       | "Seasick Manor"       | 5                | 40          | 12
  orchard     | "Pippin Orchard"      | 2                | 36          | 9
  meadow      | "Haymaker’s Halt"     | 2                | 34          | 10
  green       | "Wishing Well Green"  | 2                | 32          | 11
  quarry      | "Quarry Bottom"       | 2                | 38          | 12
  farm        | "Higgledy Farm"       | 3                | 40          | 13
  copse       | "Woodcutter’s Copse"  | 3                | 48          | 14
  stones      | "The Standing Stones" | 4                | 50          | 15
  vicarage    | "The Old Vicarage"    | 4                | 52          | 16
  folly       | "Tanglewood Folly"    | 5                | 62          | 18
}

Job is Json

pub table Job.suspects(self, fault: Fault) -> Bool {
  :shed     | :slack_across or :slack_along           => true
  :lodge    | :slack_across or :skew                  => true
  :barn     | :slack_across or :slip_across           => true
  :corner   | :skew or :slip_across or :slip_along    => true
  :mill     | :slack_across or :slack_along or :skew or :gearing => true
  :manor    | _                                       => true
  :orchard  | :slack_across or :skew or :slip_across  => true
  :meadow   | :slack_along or :slip_along or :gearing => true
  :green    | :slack_across or :slack_along or :slip_across => true
  :quarry   | :slip_across or :slip_along or :gearing => true
  :farm     | :slack_along or :skew or :slip_across or :gearing => true
  :copse    | :slack_across or :skew or :slip_across or :slip_along => true
  :stones   | :slack_across or :slack_along or :slip_across or :slip_along or :gearing => true
  :vicarage | :slack_across or :slack_along or :skew or :slip_across or :slip_along => true
  :folly    | _                                       => true
  _         | _                                       => false
}

pub fn Job.suspect_list(self) -> List<Fault> { Fault.all.filter(fault => @suspects(fault)) }

// A call-out has a site. The jobs in the lane have an empty bed.
pub table Job.site(self) -> Site? {
  :shed or :lodge or :barn or :corner or :mill or :manor => none
  :orchard  => sites.orchard
  :meadow   => sites.meadow
  :green    => sites.green
  :quarry   => sites.quarry
  :farm     => sites.farm
  :copse    => sites.copse
  :stones   => sites.stones
  :vicarage => sites.vicarage
  :folly    => sites.folly
}

pub table Job.paths(self) -> Paths? {
  :shed or :lodge or :barn or :corner or :mill or :manor => none
  :orchard  => sites.orchard_paths
  :meadow   => sites.meadow_paths
  :green    => sites.green_paths
  :quarry   => sites.quarry_paths
  :farm     => sites.farm_paths
  :copse    => sites.copse_paths
  :stones   => sites.stones_paths
  :vicarage => sites.vicarage_paths
  :folly    => sites.folly_paths
}

pub fn Job.is_call_out(self) -> Bool { @site() is not none }

pub const in_lane: List<Job> = Job.all.filter(job => not job.is_call_out())
pub const call_outs: List<Job> = Job.all.filter(job => job.is_call_out())

// Whether the ground lets a test follow this route.
pub fn Job.admits(self, route: Route) -> Bool {
  claim result == match @site() {
    none => true
    some(site) => route.start == site.stake
      and every peg in route.pegs() { not site.obstacles.has(peg) }
  }

  (@site() else return true).admits(route)
}

// Whether every part that isn't a suspect is sound.
pub fn Job.covers(self, faults: Faults) -> Bool {
  Fault.all.all(fault => @suspects(fault) or faults.size(fault) == 0)
}

// Whether the job's printer could have these faults.
pub fn Job.allows(self, faults: Faults) -> Bool {
  @covers(faults) and faults.present().size == @fault_count
}

pub fn Job.next(self) -> Job? { Job.all.get(Int(self) + 1) }
