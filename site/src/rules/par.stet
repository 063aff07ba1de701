// A call-out's par is the length of the shortest single path that tells all its printers apart.
import ./jobs { Job }
import ./route { Route }
import ./visit { Visit }
import ./walls { Wall }

// One such path for each call-out. It's private, since it would give the puzzle away.
table expert_plan(job: Job) -> List<Wall> {
  :shed or :lodge or :barn or :corner or :mill or :manor => []
  :orchard  => [Wall(:south, 2), Wall(:east, 5), Wall(:south, 1), Wall(:west, 1)]
  :meadow   => [Wall(:east, 1), Wall(:south, 1), Wall(:west, 1), Wall(:north, 5), Wall(:west, 1), Wall(:south, 1)]
  :green    => [Wall(:west, 2), Wall(:north, 2), Wall(:east, 5), Wall(:south, 1), Wall(:west, 1)]
  :quarry   => [Wall(:east, 5), Wall(:south, 1), Wall(:west, 1), Wall(:north, 5)]
  :farm     => [Wall(:west, 2), Wall(:south, 1), Wall(:west, 1), Wall(:north, 4), Wall(:east, 5)]
  :copse    => [Wall(:west, 6), Wall(:south, 2), Wall(:east, 1), Wall(:north, 5)]
  :stones   => [Wall(:east, 5), Wall(:south, 1), Wall(:east, 1), Wall(:north, 5), Wall(:east, 1), Wall(:south, 1), Wall(:west, 1)]
  :vicarage => [Wall(:south, 1), Wall(:east, 8), Wall(:north, 1), Wall(:west, 1), Wall(:south, 5)]
  :folly    => [Wall(:south, 2), Wall(:west, 2), Wall(:north, 6), Wall(:east, 5), Wall(:south, 2), Wall(:west, 1)]
}

fn expert_route(job: Job) -> Route? { Route.from_walls((try job.site()).stake, expert_plan(job)) }

// The player may see a path for par once this printer's cottage stands straight, and not before.
pub fn expert_path(visit: Visit) -> Route? {
  claim (result is not none)
    == (visit.job.is_call_out() and visit.attempts.last() == visit.real_faults())

  if visit.is_finished() { expert_route(visit.job) } else { none }
}
