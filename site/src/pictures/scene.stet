// The scene round a cottage, at any moment of printing it.
import ./camera { Camera, Place }
import ./fittings
import ./gantry { Gantry }
import ./masonry
import ./roof
import ./scenery
import ./sketch { Dot, Sketch }
import ../rules/cottage { Cottage, Style }
import ../rules/jobs { Job }

// The walls take this share of the time, and the roof takes the rest.
const share_for_walls = 0.86

table roof_color(style: Style) -> Str {
  :hut       => "#6f9a78"
  :lodge     => "#cf6b47"
  :barn      => "#b5483c"
  :townhouse => "#62799b"
  :tower     => "#d3a552"
  :mansion   => "#c25a45"
}

// How many courses are down when `done` of the work is, which runs from 0 to 1.
pub fn courses_laid(built: Cottage, done: F64) -> F64 {
  min(done / share_for_walls, 1.0) * F64(built.courses.size)
}

// `middle` is how far across the picture the cottage stands, from 0 to 1.
pub fn draw(job: Job, built: Cottage, size: Dot, done: F64 = 1.0, middle: F64 = 0.5) -> Sketch {
  camera = Camera(built.design, size.x * middle, size.y)
  laid = courses_laid(built, done)
  roofed = max(done - share_for_walls, 0.0) / (1.0 - share_for_walls)
  printer = Gantry { camera, design: built.design, opacity: max(1.0 - roofed * 3.0, 0.0) }

  var sketch = scenery.countryside(size, camera)
  scenery.slab(edit sketch, camera, built.design)
  if printer.opacity > 0.0 { printer.draw_behind(edit sketch) }
  masonry.draw(edit sketch, camera, built, laid)
  if roofed > 0.0 { fittings.draw(edit sketch, camera, built) }
  if printer.opacity > 0.0 { printer.draw_in_front(edit sketch, nozzle(built, laid)) }
  if roofed > 0.0 {
    lift = if done >= 1.0 { 0.0 } else { 9.0 * (1.0 - roofed) * (1.0 - roofed) }
    roof.draw(edit sketch, camera, built, roof_color(cottage.style_for(job)), lift)
  }

  sketch
}

fn nozzle(built: Cottage, laid: F64) -> Place {
  course = laid.floor().to_int_clamped(0, built.courses.size - 1)
  masonry.poured(built, course, laid - F64(course)).last() else panic("a trail has a start")
}
