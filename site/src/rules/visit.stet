// One attempt at a job: a printer with hidden faults, the tests that were paid for, and the dials.
import json { Json }
import ./cottage { Cottage }
import ./faults { Fault, Faults }
import ./jobs { Job }
import ./printer { Flaw }
import ./route { Route }

// `faults` is private, so the page learns about it only from a paid test or a printed cottage.
// `attempts` has the dials that each cottage was printed with.
pub type Visit {
  pub readonly job: Job,
  faults: Faults,
  pub readonly concrete: Int,
  pub readonly tests: List<Route>,
  pub readonly dials: Faults,
  pub readonly attempts: List<Faults>,
}
  claim @job.allows(@faults)
  // Every test has been paid for by its length, and never on credit.
  claim @concrete == @job.budget - @tests.sum(test => test.length())
  claim @concrete >= 0
  // At a call-out, every test starts at the stake, and its plan touches no obstacle.
  claim every test in @tests { @job.admits(test) }
  claim every method { carries_on(old self, self) }

pub Visit is Json

// The printer is the same one, no test or cottage has been taken back, and a finished job is final.
pub spec fn carries_on(was: Visit, now: Visit) -> Bool {
  now.job == was.job
    and now.faults == was.faults
    and now.tests.size >= was.tests.size
    and now.tests[..was.tests.size] == was.tests
    and now.attempts.size >= was.attempts.size
    and now.attempts[..was.attempts.size] == was.attempts
    and (not was.is_finished() or now == was)
}

pub spec fn Visit.is_untouched(self) -> Bool {
  @concrete == @job.budget and @tests.is_empty() and @dials == Faults {} and @attempts.is_empty()
}

pub fn Visit.new(job: Job, faults: Faults) -> Visit {
  require job.allows(faults)
  claim result.job == job and result.faults == faults and result.is_untouched()

  Visit { job, faults, concrete: job.budget, tests: [], dials: Faults {}, attempts: [] }
}

// Lets other modules' claims speak of the faults. Their code can't call it.
pub spec fn Visit.real_faults(self) -> Faults { @faults }

pub fn Visit.is_finished(self) -> Bool { @attempts.last() == @faults }

pub fn Visit.spent(self) -> Int {
  claim result == @tests.sum(test => test.length())

  @job.budget - @concrete
}

// Charges for a test. Only after that can `flaws` say how it printed.
pub fn Visit.buy_test(edit self, route: Route) -> Bool {
  claim result
    == (not old @is_finished() and 1 <= route.length() <= old @concrete and @job.admits(route))
  claim result or identical(self, old self)
  claim if result {
    @concrete == old @concrete - route.length() and @tests == old @tests + [route]
  }

  claim @faults == old @faults and @dials == old @dials and @attempts == old @attempts

  if @is_finished() or not 1 <= route.length() <= @concrete { return false }
  if not @job.admits(route) { return false }
  @concrete -= route.length()
  @tests.push(route)
  true
}

// A test is printed from a reset, with the corrections off.
pub fn Visit.flaws(self, test: Size) -> List<Flaw> {
  require test < @tests.size

  printer.print(@faults, @tests[test].walls())
}

// The same path prints the same way, whatever has been tested, dialed or built in between.
pub proof fn tests_repeat(before: Visit, after: Visit, first: Size, second: Size) {
  require after.faults == before.faults
  require first < before.tests.size and second < after.tests.size
  require before.tests[first].walls() == after.tests[second].walls()
  claim before.flaws(first) == after.flaws(second)
}

pub fn Visit.turn_dial(edit self, fault: Fault, size: Int) {
  claim identical(self, Visit { ..old self, dials: @dials })
  spec turns =
    not old @is_finished() and (old @job).suspects(fault) and fault.least <= size <= fault.most
  claim every dial: Fault {
    @dials.size(dial) == if turns and dial == fault { size } else { (old @dials).size(dial) }
  }

  if @is_finished() or not @job.suspects(fault) or not fault.allows(size) { return }
  @dials.set(fault, size)
}

pub fn Visit.print_cottage(edit self) {
  claim identical(self, Visit { ..old self, attempts: @attempts })
  claim old @is_finished() or @attempts == old @attempts + [@dials]
  claim @is_finished() == (old @is_finished() or @dials == @faults)

  if not @is_finished() { @attempts.push(@dials) }
}

pub fn Visit.latest_cottage(self) -> Cottage? {
  claim (result is none) == @attempts.is_empty()
  claim if result is some(built) { built.is_true == @is_finished() }
  claim if @attempts.last() is some(dials) {
    result == cottage.build(cottage.design_for(@job), @faults, dials)
  }

  cottage.build(cottage.design_for(@job), @faults, try @attempts.last())
}

// The dials that were wrong for the latest cottage. The inspector names them, but not their sizes,
// so that a player who has run out of concrete can still finish.
pub fn Visit.wrong_dials(self) -> List<Fault> {
  claim every fault: Fault {
    result.has(fault)
      == (@attempts.last() is some(dials) and dials.size(fault) != @faults.size(fault))
  }

  // A crooked cottage always has a dial to blame.
  claim result.is_empty() == (@attempts.is_empty() or @is_finished())

  dialed = @attempts.last() else return []
  Fault.all.filter(fault => dialed.size(fault) != @faults.size(fault))
}
