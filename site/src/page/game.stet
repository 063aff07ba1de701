// The saved game. Every change is saved at once, so a reload can't take back a charge.
import storage
import widgets/toasts
import ../rules/faults { Fault }
import ../rules/jobs { Job }
import ../rules/progress { Progress }
import ../rules/route { Route }
import ../rules/visit { Visit }

live saved = storage.slot("crooked-house", Progress(), from_text: Progress.read)

pub live so_far = @saved.value

pub fn start_over(job: Job, seen: Visit?) -> Bool {
  seed = Random.below(1_000_000_000)
  is_made = @saved.change(it => it.start(job, seen, seed))
  if not is_made and seen is some(visit) { explain_refusal(visit) }
  is_made
}

// Charges for a test and saves it, all before any of it is shown. Returns its place among the job's
// tests, or none if it was refused.
pub fn buy_test(seen: Visit, route: Route) -> Size? {
  if not @saved.change(it => it.buy_test(seen, route)) {
    explain_refusal(seen)
    return none
  }

  seen.tests.size
}

pub fn turn_dial(job: Job, fault: Fault, size: Int) {
  @saved.change(it => it.turn_dial(job, fault, size))
}

pub fn print_cottage(seen: Visit) -> Bool {
  is_made = @saved.change(it => it.print_cottage(seen))
  if not is_made { explain_refusal(seen) }
  is_made
}

// The screen explains any other refusal by itself.
fn explain_refusal(seen: Visit) {
  if @so_far.visit(seen.job) != seen {
    toasts.show("Another window has changed this job, so nothing was done.", kind: :warning)
  }
}
