test "each job has as many printers as its suspects' sizes can make" {
  // The manor has five faults, so its count is a sum over the one part that's sound.
  manor = 2 * (6 * 4 * 3 * 3 * 4) + 2 * (6 * 6 * 3 * 3 * 4) + 2 * (6 * 6 * 4 * 3 * 4)
  counts = [6 + 6, 6 * 4, 6 * 3, 2 * 4 * 3 + 3 * 3, 2 * 6 * 6 * 4 + 2 * 6 * 4 * 4, manor]
  expect jobs.in_lane.map(job => Set.of(printers_for(job)).size) == counts
  expect jobs.in_lane.map(job => printers_for(job).size) == counts
}

test "so has each call-out" {
  // Most have one suspect that's sound, so each count is a sum over which one that is.
  counts = [
    6 * 4 + 6 * 3 + 4 * 3,
    6 * 3 + 6 * 4 + 3 * 4,
    6 * 6 + 2 * 6 * 3,
    3 * 3 + 2 * 3 * 4,
    2 * 6 * 4 * 3 + 6 * 4 * 4 + 4 * 3 * 4,
    2 * 6 * 4 * 3 + 6 * 3 * 3 + 4 * 3 * 3,
    2 * (6 * 3 * 3 * 4) + 2 * (6 * 6 * 3 * 4) + 6 * 6 * 3 * 3,
    2 * (6 * 4 * 3 * 3) + 2 * (6 * 6 * 4 * 3) + 6 * 6 * 3 * 3,
    printers_for(:manor).size,
  ]

  expect jobs.call_outs.map(job => Set.of(printers_for(job)).size) == counts
}

test "different seeds reach every printer of a job" {
  expect Set.of(List.filled_by(200, seed => pick_printer(:shed, seed))).size == 12
}
