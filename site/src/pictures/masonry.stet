// A cottage's courses of concrete, drawn from the corners where the printer really laid them.
import ./camera { Camera, Place, course_height }
import ./sketch { Dot, Sketch, first_part }
import ../rules/cottage { Cottage, is_clockwise }

// The corners of a course, at the height of its middle.
pub fn corners(built: Cottage, course: Int) -> List<Place> {
  built.courses[course].corners.map(spot => Place.above(spot, (F64(course) + 0.5) * course_height))
}

// Draws the first `laid` courses, of which the last may be unfinished. The camera looks down, so a
// course can hide only those below it.
pub fn draw(edit sketch: Sketch, camera: Camera, built: Cottage, laid: F64) {
  for course in 0..built.courses.size {
    if F64(course) >= laid { return }
    trail = poured(built, course, laid - F64(course))
    var beads = List.filled_by(trail.size - 1, i => Bead.new(trail[i], trail[i + 1], course))

    // Clockwise, the walls in front come toward the camera, so each covers the one before.
    if not is_clockwise(course) { beads.reverse() }
    (front, back) = (beads.filter(it => it.is_in_front), beads.filter(it => not it.is_in_front))
    for bead in back { bead.draw(edit sketch, camera) }
    for bead in front { bead.draw_ledge(edit sketch, camera) }
    for bead in front { bead.draw(edit sketch, camera) }
  }
}

// The nozzle's trail through a share of one course.
pub fn poured(built: Cottage, course: Int, share: F64) -> List<Place> {
  var lap = corners(built, course)
  if is_clockwise(course) { lap.reverse() }
  first_part(lap.map(place => Dot(place.x, place.y)), share)
    .map(dot => Place(dot.x, dot.y, lap[0].z))
}

// One wall's share of a course. The camera sees the outside of the walls that face south or east,
// which are in front, and the inside of the rest.
data Bead { from: Place, to: Place, is_in_front: Bool, runs_across: Bool }

fn Bead.new(from: Place, to: Place, course: Int) -> Bead {
  run = to - from
  is_in_front = (run.x + run.y > 0.0) != is_clockwise(course)
  Bead { from, to, is_in_front, runs_across: run.x.abs() > run.y.abs() }
}

table shades(is_in_front: Bool, runs_across: Bool) -> (Str, Str, Str) {
  true  | true  => ("#b9ac94", "#e9dfca", "#f8f2e3")
  true  | false => ("#988c78", "#c6baa3", "#d9cfba")
  false | true  => ("#7f7564", "#a69b87", "#bdb39e")
  false | false => ("#736a5a", "#978c79", "#aea48f")
}

// A bead looks round because it's three lines: its shadow, its body and its shine.
fn Bead.draw(self, edit sketch: Sketch, camera: Camera) {
  (shadow, body, shine) = shades(@is_in_front, @runs_across)
  thickness = camera.scale * course_height
  for (color, width, lift) in [(shadow, 1.5, 0.0), (body, 1.25, 0.035), (shine, 0.35, 0.03)] {
    up = Place(0.0, 0.0, lift)
    sketch.line(camera.dots([@from + up, @to + up]), color, thickness * width)
  }
}

// A wall is thicker than its bead, which shows as a ledge wherever the next course steps back.
fn Bead.draw_ledge(self, edit sketch: Sketch, camera: Camera) {
  inward = if @runs_across { Place(0.0, 0.6) } else { Place(-0.6, 0.0) }
  sketch.shape(camera.dots([@from, @to, @to + inward, @from + inward]), "#b9ac94")
}
