import ./sketch { Mark }
import ../rules/cottage
import ../rules/faults { Faults }

const size = Dot(760.0, 520.0)

fn shed(faults: Faults) -> Cottage { cottage.build(cottage.design_for(:shed), faults, Faults {}) }

// Where each bead of the south-facing walls starts and ends, across the picture.
fn south_beads(picture: Sketch) -> List<(F64, F64)> {
  picture.marks.filter_map(mark => match mark {
    :line(dots, "#e9dfca", _, _) => (min(dots[0].x, dots[1].x), max(dots[0].x, dots[1].x))
    else => none
  })
}

test "a true cottage's courses are stacked straight up, and a slipping printer's aren't" {
  straight = south_beads(draw(:shed, shed(Faults {}), size))
  expect straight.size == 2 * 12
  expect straight.all(bead => straight[..2].any(first => (first.0 - bead.0).abs() < 0.001))

  crooked = south_beads(draw(:shed, shed(Faults { slip_across: 1 }), size))
  expect crooked.size == 2 * 12
  expect crooked.any(bead => crooked[..2].all(first => (first.0 - bead.0).abs() > 5.0))
}

test "the walls rise as the work goes on, and the roof comes last" {
  picture = draw(:shed, shed(Faults {}), size, done: share_for_walls / 2.0)
  expect south_beads(picture).size == 2 * 6
  expect not picture.marks.any(mark => mark is :shape(_, "#6f9a78"))
  expect draw(:shed, shed(Faults {}), size).marks.any(mark => mark is :shape(_, "#6f9a78"))
}

test "any cottage can be drawn at any moment" (job: Job, faults: Faults, moment: u8) {
  built = cottage.build(cottage.design_for(job), faults, Faults {})
  expect not draw(job, built, size, done: F64(moment) / 255.0).marks.is_empty()
}
