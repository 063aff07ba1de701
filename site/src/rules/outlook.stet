// What a path is sure to show, worked out before it's printed. Nothing here sees the real printer,
// so the answer gives nothing away.
import ./evidence { Survey, could_be, fitting_printers, surveys, weigh }
import ./faults { Fault, Faults }
import ./jobs { Job }
import ./printer { Flaw }
import ./route { Route }
import ./visit { Visit }
import ./walls { Wall }

// The faults that these printers don't agree on yet, and that printing the walls will settle,
// whichever of them does it.
pub fn will_test(printers: [Faults], walls: [Wall]) -> List<Fault> {
  claim every fault: Fault {
    result.has(fault)
      == (not evidence.agree_on(printers, fault) and shows_up(printers, walls, fault))
  }

  runs = distinct_runs(walls)
  var sure = Fault.all.filter(fault => not evidence.agree_on(printers, fault))
  var seen = Map<List<Flaw>, Faults>()
  for at, faults in printers {
    invariant every flaws, twin in seen { printers[..at].has(twin) and lay(twin, runs) == flaws }
    invariant every one in printers[..at] { seen.has(lay(one, runs)) }
    invariant every fault in sure {
      not evidence.agree_on(printers, fault)
        and every one in printers[..at] { seen[lay(one, runs)].size(fault) == one.size(fault) }
    }

    invariant every fault: Fault {
      sure.has(fault) or evidence.agree_on(printers, fault) or not shows_up(printers, walls, fault)
    }

    flaws = lay(faults, runs)
    if seen.get(flaws) is some(twin) {
      proof runs_tell_as_much(walls, twin, faults)
      sure.retain(fault => twin.size(fault) == faults.size(fault))
    } else {
      seen[flaws] = faults
    }
  }

  prove every one in printers {
    every other in printers {
      if printer.print(one, walls) == printer.print(other, walls) {
        lay(one, runs) == lay(other, runs)
      }
    }
  } by {
    runs_tell_as_much(walls, one, other)
  }

  sure
}

// Whether any two of these printers that lay the walls alike have the same size of the fault.
spec fn shows_up(printers: [Faults], walls: [Wall], fault: Fault) -> Bool {
  every one in printers {
    every other in printers {
      if printer.print(one, walls) == printer.print(other, walls) {
        one.size(fault) == other.size(fault)
      }
    }
  }
}

// A dial that's named isn't "Tested" yet, and is once the path has been paid for and printed.
pub proof fn keeps_its_word(before: Visit, after: Visit, route: Route, fault: Fault) {
  require after.job == before.job and after.real_faults() == before.real_faults()
  require after.tests == before.tests + [route]
  require will_test(fitting_printers(before.job, surveys(before)), route.walls()).has(fault)
  claim not weigh(before.job, surveys(before)).settled.has(fault)
  claim weigh(after.job, surveys(after)).settled.has(fault)

  printers = fitting_printers(before.job, surveys(before))
  prove every faults in printers { before.job.covers(faults) }
  prove before.job.suspects(fault)
  prove shows_up(printers, route.walls(), fault)
  prove every faults: Faults {
    if could_be(after.job, surveys(after), faults) {
      printers.has(faults)
        and printer.print(faults, route.walls())
          == printer.print(after.real_faults(), route.walls())
    }
  } by {
    fits_old_and_new(before, after, route, faults)
  }

  evidence.keeps_the_real_printer(after)
  prove every faults: Faults {
    if could_be(after.job, surveys(after), faults) {
      faults.size(fault) == after.real_faults().size(fault)
    }
  }
}

proof fn fits_old_and_new(before: Visit, after: Visit, route: Route, faults: Faults) {
  require after.job == before.job and after.real_faults() == before.real_faults()
  require after.tests == before.tests + [route]
  require could_be(after.job, surveys(after), faults)
  claim could_be(before.job, surveys(before), faults)
  claim printer.print(faults, route.walls()) == printer.print(after.real_faults(), route.walls())
}

// A dial is left out only if it's "Tested" already, or the path could leave it open: two printers
// that the player might have differ on it, and would lay the path alike.
pub proof fn names_all_it_can(job: Job, done: [Survey], walls: [Wall], fault: Fault) {
  require job.suspects(fault) and not will_test(fitting_printers(job, done), walls).has(fault)
  claim weigh(job, done).settled.has(fault) or any one: Faults {
    any other: Faults {
      could_be(job, done, one)
        and could_be(job, done, other)
        and one.size(fault) != other.size(fault)
        and printer.print(one, walls) == printer.print(other, walls)
    }
  }

  printers = fitting_printers(job, done)
  prove every faults in printers { could_be(job, done, faults) }
  prove weigh(job, done).settled.has(fault) or not shows_up(printers, walls, fault)
}

// All that a wall's flaw depends on, apart from the printer.
data Run { wall: Wall, reverses: Bool }

fn run_at(walls: [Wall], index: Size) -> Run {
  Run { wall: walls[index], reverses: printer.is_reversal(walls[..index], walls[index]) }
}

// A winding path repeats a few runs many times. Each is tried on thousands of printers at every
// step of the drawing, so the repeats are left out.
fn distinct_runs(walls: [Wall]) -> List<Run> {
  claim every i in 0..walls.size { result.has(run_at(walls, i)) }
  claim every run in result {
    any i in 0..walls.size { run == run_at(walls, i) }
  }

  var runs = List<Run>()
  for i in 0..walls.size {
    run = run_at(walls, i)
    if not runs.has(run) { runs.push(run) }
  }

  runs
}

fn lay(faults: Faults, runs: [Run]) -> List<Flaw> {
  runs.map(run => printer.flaw(faults, run.wall, run.reverses))
}

proof fn runs_tell_as_much(walls: [Wall], one: Faults, other: Faults) {
  claim (lay(one, distinct_runs(walls)) == lay(other, distinct_runs(walls)))
    == (printer.print(one, walls) == printer.print(other, walls))
}
