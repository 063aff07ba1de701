import ./printer { Flaw }
import ./route { Peg, Route }
import ./walls { Wall }

test "each job has as many printers as its suspects' sizes can make" {
  // The manor has five faults, so its count is a sum over the one part that's sound.
  manor = 2 * (6 * 4 * 3 * 3 * 4) + 2 * (6 * 6 * 3 * 3 * 4) + 2 * (6 * 6 * 4 * 3 * 4)
  counts = [6 + 6, 6 * 4, 6 * 3, 2 * 4 * 3 + 3 * 3, 2 * 6 * 6 * 4 + 2 * 6 * 4 * 4, manor]
  expect in_lane.map(job => Set.of(job.printers()).size) == counts
  expect in_lane.map(job => job.printers().size) == counts
}

test "so has each call-out" {
  counts = [6 * 4 + 6 * 3 + 4 * 3]
  expect call_outs.map(job => Set.of(job.printers()).size) == counts
}

test "a kit has the shapes for its job's suspects" {
  expect Job.shed.kit() == [:hairpin, :arch]
  expect Job.corner.kit() == [:set_square, :long_wall, :tall_wall]
  expect Job.manor.kit() == Shape.all
}

test "different seeds reach every printer of a job" {
  expect Set.of(List.filled_by(200, seed => Job.shed.pick_printer(seed))).size == 12
}

fn expert_path(job: Job) -> List<Wall> {
  match job {
    :shed | :mill => [Wall(:east, 1), Wall(:north, 1), Wall(:west, 1), Wall(:south, 1)]
    :lodge => [Wall(:east, 1), Wall(:north, 1), Wall(:west, 1)]
    :barn => [Wall(:east, 5), Wall(:north, 1), Wall(:west, 1)]
    :corner => [Wall(:east, 5), Wall(:north, 5)]
    :manor => [Wall(:east, 5), Wall(:north, 5), Wall(:west, 1), Wall(:south, 1)]
    else => panic("a call-out's par is tested on its site")
  }
}

test "a path as short as par can be drawn, and tells all of a job's printers apart" {
  job = each(in_lane)
  path = expert_path(job)
  expect walls.length(path) == job.par and job.par <= job.budget

  var drawn = Route(Peg { x: 0, y: 0 })
  for wall in path {
    for _ in 0..wall.squares { drawn.step(wall.heading) }
  }

  expect drawn.walls() == path

  printers = job.printers()
  expect Set.of(printers.map(faults => printer.print(faults, path))).size == printers.size
}

expect Job.shed.next() == :lodge and Job.manor.next() == :orchard and Job.orchard.next() is none

test "a call-out's built-in shapes can be drawn from its stake, whole and unturned" {
  job = each(call_outs)
  site = job.site() else panic("a call-out has a site")
  for shape in job.kit() {
    var drawn = Route(site.stake)
    for heading in job.lay(shape).moves {
      expect drawn.reach(drawn.end().moved(heading), site.obstacles.keys()) is none
    }

    expect drawn == job.lay(shape) and drawn.walls() == job.lead_in(shape) + shape.walls()
  }
}
