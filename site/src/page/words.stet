// What the page says about the jobs and the faults.
import ../rules/evidence { Doubt, Evidence }
import ../rules/faults { Fault }
import ../rules/jobs { Job }
import ../rules/kit
import ../rules/progress { Star }
import ../rules/route { Route }
import ../rules/shapes { shape_for }
import ../rules/visit { Visit }
import ../rules/walls

pub table story(job: Job) -> Str {
  :shed     => "The walls have come out ribbed, like a knitted jumper. A belt must be loose."
  :lodge    => "No corner is square, and the furniture keeps sliding to one end."
  :barn     => "The longer the wall, the worse it gets. The cows refuse to go in."
  :corner   => "The owner blames the wind for the sway. There hasn’t been any wind."
  :mill     => "The miller serviced the printer himself, and had some parts left over."
  :manor    => "Guests have to lie down after looking at it. Nearly everything is broken."
  :orchard  => "The cider store leans, and the farmer won’t lose one tree to your tests."
  :meadow   => "The hay is in, and it’s stacked just where you’d like to draw."
  :green    => "The village has dug well after well, and wished for one straight wall."
  :quarry   => "The foreman’s hut comes out a different size each day. Mind the boulders."
  :farm     => "Nothing in this yard has ever been put away, and now the dairy leans too."
  :copse    => "The woodcutter has retired, and won’t fell so much as a sapling."
  :stones   => "The stones have stood true for ages. The ticket office lasted a week."
  :vicarage => "The garden has run wild, and the vicar prays for a right angle."
  :folly    => "A maze, a tower and a printer that nobody has ever serviced. Suspect everything."
}

// Such as "1 fault among 2 suspects".
pub fn line_up(job: Job) -> Text {
  (faults, suspects) = (job.fault_count.with_noun("fault", "faults"), job.suspect_list().size)
  if job.fault_count == suspects {
    "{faults} to measure"
  } else {
    "{faults} among {suspects} suspects"
  }
}

// Such as "south 2, east 8".
pub fn path(route: Route) -> Text {
  route.walls().map(wall => "{wall.heading.name} {wall.squares}").join(", ")
}

// Such as "Will test: East–west slack, Skew".
pub fn will_test(dials: [Fault]) -> Text {
  if dials.is_empty() { return "No new dial is sure to be tested." }
  "Will test: {dials.map(dial => dial.title).join(", ")}"
}

pub fn signed(fault: Fault, size: Int) -> Text {
  if size < 0 { "−{-size}" } else if size > 0 and fault.least < 0 { "+{size}" } else { "{size}" }
}

// What a fault of this size does to a wall. At 0, it says what the fault would do.
pub fn effect(fault: Fault, size: Int) -> Text {
  steps = if size == 0 { "steps" } else { size.abs().with_noun("step", "steps") }
  match fault {
    :slack_across | :slack_along => "Loses {steps} each time this motor turns back."
    :slip_across | :slip_along => "Loses {steps} on each square of a wall after the 4th."
    :skew if size == 0 => "Drifts east or west on each square north."
    :skew => "Drifts {steps} {if size < 0 { "west" } else { "east" }} on each square north."
    :gearing if size == 0 => "Makes every square too long or too short."
    :gearing => "Makes every square {steps} too {if size < 0 { "short" } else { "long" }}."
  }
}

pub fn advice(visit: Visit, known: Evidence, doubt: Doubt?) -> Text {
  reason = doubt else return "The dials explain every wall, and no other printer fits. Go ahead!"
  match reason {
    :untested =>
      "Start with a test. Draw a path on the bed, or pick a built-in shape, and print it."
    :unexplained(test) => "The dials don’t explain test {test + 1} yet. "
      + "Turn them until the orange line follows the concrete, and every wall has a tick."
    :unsettled(fault) => "The dials explain your tests, but {known.printer_count.with_commas()} "
      + "printers would lay the same walls. {fault.title} is still open, and {remedy(visit, fault)}."
    :miscounted => "The dials name {visit.dials.present().size.with_noun("fault", "faults")}, "
      + "but this printer has {visit.job.fault_count}."
  }
}

fn remedy(visit: Visit, fault: Fault) -> Text {
  shape = shape_for(fault)
  if visit.concrete == 0 { return "there’s no concrete left" }
  if visit.concrete < walls.length(kit.plan(visit.job, shape)) {
    return "you can’t afford its built-in shape"
  }

  "the {shape.title.lower_ascii()} shows it up"
}

pub fn warning(doubt: Doubt) -> Text {
  match doubt {
    :untested => "You haven’t printed a test yet."
    :unexplained(test) => "The dials don’t explain test {test + 1}."
    :unsettled(fault) => "{fault.title} is still a guess."
    :miscounted => "The dials name the wrong number of faults."
  }
}

pub table symptom(fault: Fault) -> Str {
  :slack_across or :slack_along => "Every other course steps out, so the walls are ribbed."
  :skew                         => "The corners aren’t square."
  :slip_across or :slip_along   => "The long walls are the wrong length, so the courses sway."
  :gearing                      => "The cottage is the wrong size for its roof."
}

pub fn award(star: Star, visit: Visit, is_earned: Bool) -> Text {
  (spent, par) = (visit.spent(), visit.job.par)
  match star {
    :true_cottage => "A straight cottage"
    :first_try if is_earned => "Right first time"
    :first_try => "It took {visit.attempts.size} cottages. Get it right first time for a star."
    :within_par if is_earned => "Proved with {spent} squares of concrete, and par is {par}"
    :within_par if spent > par => "You used {spent} squares of concrete. "
      + "Draw your own tests, and leave no doubt with {par}, for a star."
    :within_par => "Your tests left some doubt. Leave none, with {par} squares, for a star."
  }
}
