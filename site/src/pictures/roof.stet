// The roof is made elsewhere, to the plan, and is lowered onto whatever the printer has built.
import ./camera { Camera, Place, course_height }
import ./masonry
import ./sketch { Dot, Sketch }
import ../rules/cottage { Cottage }

const overhang = 0.45
const ridge_height = 2.3

// The roof's own coordinates start from `center`. It tips by `slump` for each square to the east.
data Roof { camera: Camera, center: Place, half_width: F64, half_depth: F64, slump: F64 }

// `lift` is how many squares the roof still has to come down.
pub fn draw(edit sketch: Sketch, camera: Camera, built: Cottage, color: Str, lift: F64) {
  top = masonry.corners(built, built.courses.size - 1)
  roof = Roof {
    camera,
    center: (top[0] + top[4]) / 2.0 + Place(0.0, 0.0, course_height / 2.0 + lift),
    half_width: F64(built.design.width) / 2.0 + overhang,
    half_depth: F64(built.design.depth) / 2.0 + overhang,
    slump: if built.is_true { 0.0 } else { 0.05 + F64(min(built.worst_error(), 24)) * 0.003 },
  }

  roof.gable(edit sketch)
  roof.slope(edit sketch, color)
  roof.chimney(edit sketch, has_smoke: built.is_true and lift == 0.0)
}

fn Roof.dot(self, place: Place) -> Dot {
  @camera.dot(@center + place + Place(place.z * @slump, 0.0, -place.x * @slump))
}

fn Roof.dots(self, places: [Place]) -> List<Dot> { places.map(place => @dot(place)) }

// A point on the south slope, from -1 to 1 across it, and from 0 at the eaves to 1 at the ridge.
fn Roof.on_slope(self, across: F64, up: F64) -> Place {
  Place(across * @half_width, (up - 1.0) * @half_depth, up * ridge_height)
}

fn Roof.gable(self, edit sketch: Sketch) {
  (x, y) = (@half_width - 0.3, @half_depth - 0.15)
  (south, peak, north) = (Place(x, -y), Place(x, 0.0, ridge_height), Place(x, y))
  sketch.shape(@dots([south, peak, north]), "#e6d5b3")
  for share in [-0.5, 0.0, 0.5] {
    stud = [Place(x, y * share), Place(x, y * share, ridge_height * (1.0 - share.abs()))]
    sketch.line(@dots(stud), "#7a5a40", @camera.scale * 0.1)
  }

  sketch.line(@dots([south, north, peak]), "#5b4636", @camera.scale * 0.2)
}

fn Roof.slope(self, edit sketch: Sketch, color: Str) {
  edge = [(-1.0, 0.0), (1.0, 0.0), (1.0, 1.0), (-1.0, 1.0)].map(((x, up)) => @on_slope(x, up))
  sketch.shape(@dots(edge), color)
  for row in 0..6 { @tiles(edit sketch, row) }
  sketch.line(@dots(edge + [edge[0]]), "#5b4636", @camera.scale * 0.14)
}

fn Roof.tiles(self, edit sketch: Sketch, row: Int) {
  (low, high) = (F64(row) / 6.0, F64(row + 1) / 6.0)
  (joint, width) = ("rgb(40 20 10 / 0.18)", @camera.scale * 0.045)
  sketch.line(@dots([@on_slope(-1.0, high), @on_slope(1.0, high)]), joint, width)
  for i in (1 + row % 2)..20 by 2 {
    across = F64(i) / 10.0 - 1.0
    sketch.line(@dots([@on_slope(across, low), @on_slope(across, high)]), joint, width)
  }
}

fn Roof.chimney(self, edit sketch: Sketch, has_smoke: Bool) {
  (left, right, back) = (@on_slope(-0.62, 0.72), @on_slope(-0.44, 0.72), @on_slope(-0.44, 0.95))
  tops = [left, right, back].map(foot => Place(foot.x, foot.y, ridge_height + 0.8))
  sketch.shape(@dots([left, right, tops[1], tops[0]]), "#e9dfca")
  sketch.shape(@dots([right, back, tops[2], tops[1]]), "#c6baa3")
  mouth = tops + [tops[0] + tops[2] - tops[1], tops[0]]
  sketch.shape(@dots(mouth), "#4a4038")
  sketch.line(@dots(mouth), "#988c78", @camera.scale * 0.1)
  if not has_smoke { return }
  for puff in [1.0, 2.0, 3.0] {
    place = tops[1] + Place(puff * puff * 0.17 - 0.3, 0.0, 0.25 + puff * 0.42)
    sketch.disc(@dot(place), @camera.scale * (0.12 + puff * 0.1), "rgb(255 255 255 / 0.8)")
  }
}
