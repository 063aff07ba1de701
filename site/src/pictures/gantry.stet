// The printer itself: four masts, two rails, a bridge between them and the nozzle.
import ./camera { Camera, Place, course_height }
import ./sketch { Dot, Sketch }
import ../rules/cottage { Design }

// The rails run north and south, this many squares outside the plan.
const clearance = 2.0

// `opacity` lets the gantry fade away once the walls are up.
pub data Gantry { camera: Camera, design: Design, opacity: F64 }

fn Gantry.top(self) -> F64 { F64(@design.courses) * course_height + 2.0 }

fn Gantry.east(self) -> F64 { F64(@design.width) + clearance }

pub fn Gantry.draw_behind(self, edit sketch: Sketch) { @side(edit sketch, -clearance) }

pub fn Gantry.draw_in_front(self, edit sketch: Sketch, tip: Place) {
  carriage = Place(tip.x, tip.y, @top())
  @girder(edit sketch, Place(-clearance, tip.y, @top()), Place(@east(), tip.y, @top()))
  @nozzle(edit sketch, @camera.dot(carriage), @camera.dot(tip))
  @side(edit sketch, @east())
}

fn Gantry.side(self, edit sketch: Sketch, x: F64) {
  (south, north) = (-0.6, F64(@design.depth) + 0.6)
  for y in [north, south] {
    foot = Place(x, y, -0.22)
    sketch.oval(@camera.dot(foot), Dot(0.45, 0.16) * @camera.scale, @steel())
    @girder(edit sketch, foot, Place(x, y, @top()))
  }

  @girder(edit sketch, Place(x, south, @top()), Place(x, north, @top()))
}

fn Gantry.steel(self) -> Text { "rgb(52 62 76 / {@opacity})" }

fn Gantry.girder(self, edit sketch: Sketch, from: Place, to: Place) {
  ends = @camera.dots([from, to])
  sketch.line(ends, "rgb(186 112 14 / {@opacity})", @camera.scale * 0.3)
  sketch.line(ends, "rgb(250 184 42 / {@opacity})", @camera.scale * 0.2)
  sketch.line(
    ends,
    "rgb(186 112 14 / {@opacity})",
    @camera.scale * 0.05,
    dash: @camera.scale * 0.22,
  )
}

fn Gantry.nozzle(self, edit sketch: Sketch, carriage: Dot, tip: Dot) {
  unit = @camera.scale
  sketch.line([carriage, tip - Dot(0.0, unit)], @steel(), unit * 0.2)
  sketch.line(
    [carriage - Dot(0.2 * unit, 0.0), carriage + Dot(0.2 * unit, 0.0)],
    @steel(),
    unit * 0.55,
  )
  funnel = [(-0.1, -0.1), (-0.4, -0.6), (-0.4, -1.1), (0.4, -1.1), (0.4, -0.6), (0.1, -0.1)]
  sketch.shape(funnel.map(((x, y)) => tip + Dot(x, y) * unit), "rgb(221 86 42 / {@opacity})")
}
