// What can be worked out from the tests alone, without looking inside the printer.
import ./faults { Fault, Faults }
import ./jobs { Job }
import ./kit
import ./lineup
import ./printer { Flaw }
import ./shapes { shape_for }
import ./visit { Visit }
import ./walls { Wall }

// A test's walls, and the flaw that the tape measure found in each.
pub data Survey { walls: List<Wall>, flaws: List<Flaw> }

pub fn surveys(visit: Visit) -> List<Survey> {
  claim result.size == visit.tests.size
  claim every i, test in visit.tests {
    result[i] == Survey { walls: test.walls(), flaws: visit.flaws(i) }
  }

  List.filled_by(visit.tests.size, i => Survey {
    walls: visit.tests[i].walls(),
    flaws: visit.flaws(i),
  })
}

pub fn Survey.fits(self, faults: Faults) -> Bool { printer.print(faults, @walls) == @flaws }

// `printer_count` is how many of the job's printers would have laid every test just as it came
// out. `settled` has the suspects whose size they all agree on.
pub data Evidence { printer_count: Size, settled: List<Fault> }

// Whether the job could have this printer, and it would have laid every test as it came out.
pub spec fn could_be(job: Job, done: [Survey], faults: Faults) -> Bool {
  job.allows(faults)
    and every survey in done { printer.print(faults, survey.walls) == survey.flaws }
}

// Whether just one printer could have laid these tests.
pub spec fn leave_no_doubt(job: Job, done: [Survey]) -> Bool {
  any one: Faults {
    every other: Faults { could_be(job, done, other) == (other == one) }
  }
}

// Whether all the printers that could have laid these tests have the same size of this fault.
spec fn is_settled(job: Job, done: [Survey], fault: Fault) -> Bool {
  every one: Faults {
    every other: Faults {
      if could_be(job, done, one) and could_be(job, done, other) {
        one.size(fault) == other.size(fault)
      }
    }
  }
}

// Every printer that could have laid these tests, once each.
pub fn fitting_printers(job: Job, done: [Survey]) -> List<Faults> {
  claim result == lineup.printers_for(job).filter(faults => could_be(job, done, faults))
  claim every faults: Faults { result.has(faults) == could_be(job, done, faults) }

  printers = lineup.printers_for(job)
  proof filter_same(
    printers,
    faults => done.all(survey => survey.fits(faults)),
    faults => could_be(job, done, faults),
  )

  printers.filter(faults => done.all(survey => survey.fits(faults)))
}

pub fn weigh(job: Job, done: [Survey]) -> Evidence {
  claim result.printer_count
    == lineup.printers_for(job).count(faults => could_be(job, done, faults))
  claim (result.printer_count == 1) == leave_no_doubt(job, done)
  claim every fault: Fault {
    result.settled.has(fault) == (job.suspects(fault) and is_settled(job, done, fault))
  }

  fitting = fitting_printers(job, done)
  proof one_is_left(job, done, fitting)
  settled = job.suspect_list().filter(fault => agree_on(fitting, fault))
  prove every fault: Fault { agree_on(fitting, fault) == is_settled(job, done, fault) } by {
    agreeing_settles(job, done, fitting, fault)
  }

  Evidence { printer_count: fitting.size, settled }
}

pub fn agree_on(printers: [Faults], fault: Fault) -> Bool {
  printers.all(faults => faults.size(fault) == printers[0].size(fault))
}

proof fn one_is_left(job: Job, done: [Survey], fitting: [Faults]) {
  require every faults: Faults { fitting.has(faults) == could_be(job, done, faults) }
  require fitting.all_distinct(faults => faults)
  claim (fitting.size == 1) == leave_no_doubt(job, done)

  prove if fitting.size == 1 {
    every other: Faults { could_be(job, done, other) == (other == fitting[0]) }
  }
}

proof fn agreeing_settles(job: Job, done: [Survey], fitting: [Faults], fault: Fault) {
  require every faults: Faults { fitting.has(faults) == could_be(job, done, faults) }
  claim agree_on(fitting, fault) == is_settled(job, done, fault)
}

// Why the dials can't be trusted yet.
pub type Doubt = untested | unexplained(test: Size) | unsettled(Fault) | miscounted

pub fn doubt(job: Job, done: [Survey], known: Evidence, dials: Faults) -> Doubt? {
  // "No other printer fits" is said just when that's so.
  claim if known == weigh(job, done) {
    (result is none)
      == (not done.is_empty()
        and every faults: Faults { could_be(job, done, faults) == (faults == dials) })
  }

  // Any other advice is true too.
  claim match result {
    none => true
    some(:untested) => done.is_empty()
    some(:unexplained(i)) => i < done.size and printer.print(dials, done[i].walls) != done[i].flaws
    some(:unsettled(fault)) => job.suspects(fault)
      and not known.settled.has(fault)
      and every survey in done { printer.print(dials, survey.walls) == survey.flaws }
    some(:miscounted) => not job.allows(dials)
  }

  claim if result is some(:unsettled(fault)) {
    every earlier: Fault {
      if job.suspects(earlier) and comes_before(earlier, fault) { known.settled.has(earlier) }
    }
  }

  if done.is_empty() { return :untested }
  if done.find_last_where(survey => not survey.fits(dials)) is some(i) { return :unexplained(i) }
  if job.suspect_list().first_where(fault => not known.settled.has(fault)) is some(fault) {
    // On a long wall a wrong gear can pass for slip, so the gear has to be settled first.
    is_gear_open = job.suspects(:gearing) and not known.settled.has(:gearing)
    return :unsettled(
      if is_gear_open and fault is :slip_across | :slip_along { :gearing } else { fault }
    )
  }

  if not job.allows(dials) { return :miscounted }
  none
}

// The evidence never rules out the printer that's really there.
pub proof fn keeps_the_real_printer(visit: Visit) {
  claim could_be(visit.job, surveys(visit), visit.real_faults())
  claim weigh(visit.job, surveys(visit)).printer_count >= 1
}

// A player who's told to go ahead has the right dials, so the cottage will stand straight.
pub proof fn advice_is_safe(visit: Visit) {
  require doubt(visit.job, surveys(visit), weigh(visit.job, surveys(visit)), visit.dials) is none
  claim visit.dials == visit.real_faults()
}

// A dial that has the "Tested" badge is right in any printer that still fits.
pub proof fn badges_are_safe(visit: Visit, fault: Fault, guess: Faults) {
  require weigh(visit.job, surveys(visit)).settled.has(fault)
  require could_be(visit.job, surveys(visit), guess)
  claim guess.size(fault) == visit.real_faults().size(fault)
}

// The shape that the advice names is never a waste of concrete: it settles the fault that's named.
pub proof fn advised_shape_settles(
  job: Job,
  done: [Survey],
  dials: Faults,
  fault: Fault,
  one: Faults,
  other: Faults,
) {
  require doubt(job, done, weigh(job, done), dials) == some(:unsettled(fault))
  require could_be(job, done, one) and could_be(job, done, other)
  require printer.print(one, kit.plan(job, shape_for(fault)))
    == printer.print(other, kit.plan(job, shape_for(fault)))
  claim one.size(fault) == other.size(fault)

  // The advice takes the faults in an order, and each shape leans on those that come before.
  prove every earlier: Fault {
    if comes_before(earlier, fault) { one.size(earlier) == other.size(earlier) }
  }

  settles_in_turn(job, fault, one, other)
}

pub spec fn comes_before(earlier: Fault, fault: Fault) -> Bool {
  match fault {
    :gearing => earlier is :slack_across | :slack_along | :skew
    :slip_across | :slip_along => Int(earlier) < Int(fault) or earlier == :gearing
    else => Int(earlier) < Int(fault)
  }
}

proof fn settles_in_turn(job: Job, fault: Fault, one: Faults, other: Faults) {
  require job.suspects(fault)
  require every earlier: Fault {
    if comes_before(earlier, fault) { one.size(earlier) == other.size(earlier) }
  }

  require job.covers(one) and job.covers(other)
  require printer.print(one, kit.plan(job, shape_for(fault)))
    == printer.print(other, kit.plan(job, shape_for(fault)))
  claim one.size(fault) == other.size(fault)
}
