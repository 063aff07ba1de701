// What can be worked out from the tests alone, without looking inside the printer.
import ./faults { Fault, Faults }
import ./jobs { Job }
import ./printer { Flaw }
import ./visit { Visit }
import ./walls { Wall }

// A test's walls, and the flaw that the tape measure found in each.
pub data Survey { walls: List<Wall>, flaws: List<Flaw> }

pub fn surveys(visit: Visit) -> List<Survey> {
  List.filled_by(visit.tests.size, i => Survey {
    walls: visit.tests[i].walls(),
    flaws: visit.flaws(i),
  })
}

pub fn Survey.fits(self, faults: Faults) -> Bool { printer.print(faults, @walls) == @flaws }

// `printer_count` is how many of the job's printers would have laid every test just as it came
// out. `settled` has the suspects whose size they all agree on.
pub data Evidence { printer_count: Size, settled: List<Fault> }

pub fn weigh(job: Job, done: [Survey]) -> Evidence {
  fitting = job.printers().filter(faults => done.all(survey => survey.fits(faults)))
  Evidence {
    printer_count: fitting.size,
    settled: job.suspect_list().filter(fault => {
      fitting.all(faults => faults.size(fault) == fitting[0].size(fault))
    }),
  }
}

// Why the dials can't be trusted yet.
pub type Doubt = untested | unexplained(test: Size) | unsettled(Fault) | miscounted

pub fn doubt(job: Job, done: [Survey], known: Evidence, dials: Faults) -> Doubt? {
  if done.is_empty() { return :untested }
  if done.find_last_where(survey => not survey.fits(dials)) is some(i) { return :unexplained(i) }
  if job.suspect_list().first_where(fault => not known.settled.has(fault)) is some(fault) {
    return :unsettled(fault)
  }

  if not job.allows(dials) { return :miscounted }
  none
}
