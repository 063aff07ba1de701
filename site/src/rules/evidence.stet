// What can be worked out from the tests alone, without looking inside the printer.
import ./faults { Fault, Faults }
import ./jobs { Job }
import ./printer { Flaw }
import ./visit { Visit }
import ./walls { Wall }

// A test's walls, and the flaw that the tape measure found in each.
pub data Survey { walls: List<Wall>, flaws: List<Flaw> }

pub fn surveys(visit: Visit) -> List<Survey> {
  List.filled_by(visit.tests.size, i => Survey {
    walls: visit.tests[i].walls(),
    flaws: visit.flaws(i),
  })
}

pub fn Survey.fits(self, faults: Faults) -> Bool { printer.print(faults, @walls) == @flaws }

// `printer_count` is how many of the job's printers would have laid every test just as it came
// out. `settled` has the suspects whose size they all agree on.
pub data Evidence { printer_count: Size, settled: List<Fault> }

pub fn weigh(job: Job, done: [Survey]) -> Evidence {
  fitting = job.printers().filter(faults => done.all(survey => survey.fits(faults)))
  Evidence {
    printer_count: fitting.size,
    settled: job.suspect_list().filter(fault => {
      fitting.all(faults => faults.size(fault) == fitting[0].size(fault))
    }),
  }
}
