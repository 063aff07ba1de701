import ./faults { Fault }
import ./progress { Star }

test "the expert's path is shown after a straight cottage, and would have earned every star" (
  seed: u16,
) {
  job = each(jobs.call_outs)
  faults = job.pick_printer(seed)
  path = expert_route(job) else panic("a call-out has a path")
  var visit = Visit(job, faults)
  expect visit.buy_test(path) and visit.spent() == job.par
  for fault in Fault.all { visit.turn_dial(fault, faults.size(fault)) }
  expect expert_path(visit) is none

  visit.print_cottage()
  expect progress.stars(visit) == Star.all and expert_path(visit) == path
}

test "a crooked cottage doesn't show it" {
  var visit = Visit(:orchard, Job.orchard.pick_printer(1))
  visit.print_cottage()
  expect expert_path(visit) is none
}

test "no shorter path than par tells all of a call-out's printers apart" {
  set_time_limit(120s)
  expect is_the_least(each(jobs.call_outs))
}
