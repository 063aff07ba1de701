import ./evidence { Survey }
import ./jobs { Job }
import ./lineup

fn survey(faults: Faults, walls: [Wall]) -> Survey {
  Survey { walls, flaws: printer.print(faults, walls) }
}

fn named(job: Job, done: [Survey], walls: [Wall]) -> List<Fault> {
  will_test(evidence.fitting_printers(job, done), walls)
}

test "a path with no walls tests nothing" { expect named(each(Job.all), [], []) == [] }

test "a dial that only a lucky print would settle isn't named" {
  // The shed has one fault, so finding east–west slack rules out the other.
  hook = [Wall(:east, 1), Wall(:north, 1), Wall(:west, 1)]
  lucky = evidence.weigh(:shed, [survey(Faults { slack_across: 2 }, hook)])
  expect lucky.settled == [:slack_across, :slack_along]
  expect named(:shed, [], hook) == [:slack_across]
}

test "an earlier test can part two faults that a path would muddle" {
  muddled = [Wall(:west, 1), Wall(:north, 1), Wall(:east, 5)]
  expect named(:barn, [], muddled) == []
  long_run = survey(Faults { slack_across: 3, slip_across: 2 }, [Wall(:east, 5)])
  expect named(:barn, [long_run], muddled) == [:slack_across]
}

test "a wall is a repeat only if its motor turned back the same way" {
  (out, back) = (Wall(:east, 5), Wall(:west, 5))
  expect distinct_runs([out, back, out, back]).map(run => (run.wall, run.reverses))
    == [(out, false), (back, true), (out, true)]
}

// Prints the walls on each printer that the player might have, and looks at the badges.
fn newly_tested_by_all(job: Job, done: [Survey], walls: [Wall]) -> List<Fault> {
  before = evidence.weigh(job, done).settled
  afterward = lineup.printers_for(job)
    .filter(faults => done.all(test => test.fits(faults)))
    .map(faults => evidence.weigh(job, done + [survey(faults, walls)]).settled)
  job.suspect_list().filter(dial => not before.has(dial) and afterward.all(it => it.has(dial)))
}

test "the dials named are those that get a badge with every printer that fits" (
  seed: u16,
  earlier: List<Wall>,
  walls: List<Wall>,
) {
  set_time_limit(120s)

  // These have every suspect between them, and few enough printers to try each.
  job = each(Job.shed, Job.barn, Job.corner, Job.meadow, Job.orchard)
  done = [survey(lineup.pick_printer(job, seed), earlier[..min(earlier.size, seed % 3)])]
  expect named(job, done, walls) == newly_tested_by_all(job, done, walls)
}

test "at any job, a dial that's named is tested once the path is printed" (
  job: Job,
  seed: u16,
  earlier: Wall,
  walls: List<Wall>,
) {
  set_time_limit(120s)
  faults = lineup.pick_printer(job, seed)
  done = [survey(faults, [earlier])]
  after = evidence.weigh(job, done + [survey(faults, walls)])
  expect named(job, done, walls).all(dial => after.settled.has(dial))
}
