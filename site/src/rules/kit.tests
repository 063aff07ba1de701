import ./helpers { fits }

test "a kit has the shapes for its job's suspects" {
  expect shapes_for(:shed) == [:hairpin, :arch]
  expect shapes_for(:corner) == [:set_square, :long_wall, :tall_wall]
  expect shapes_for(:manor) == Shape.all
}

test "a call-out's built-in shapes can be drawn from its stake, whole and unturned" {
  job = each(jobs.call_outs)
  site = job.site() else panic("a call-out has a site")
  for shape in shapes_for(job) {
    laid = lay(job, shape)
    expect laid.start == site.stake and fits(site, laid.moves)
    expect laid.walls() == lead_in(job, shape) + shape.walls()
  }
}
