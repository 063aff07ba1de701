// The windows and the door. They're fixed to the courses, so they bend wherever the walls do.
import ./camera { Camera, Place }
import ./masonry
import ./sketch { Dot, Sketch }
import ../rules/cottage { Cottage }

// The walls that face the camera, by their place in the outline.
const front_wall = 0
const porch_wall = 2
const side_wall = 3

// `middle` and `half_width` are shares of the wall's length, and `low` and `high` are courses.
data Opening { wall: Int, middle: F64, half_width: F64, low: Int, high: Int }

pub fn draw(edit sketch: Sketch, camera: Camera, built: Cottage) {
  door(edit sketch, camera, built)
  for opening in windows(built) { window(edit sketch, camera, built, opening) }
}

fn windows(built: Cottage) -> List<Opening> {
  var found = List<Opening>()
  sills: List<Int> = if built.courses.size >= 19 { [3, 11] } else { [4] }
  for wall in [front_wall, side_wall] {
    squares = built.design.outline()[wall].squares
    count = (squares + 1) / 3
    for low in sills {
      for i in 0..count {
        middle = (F64(i) + 0.5) / F64(count)
        found.push(Opening { wall, middle, half_width: 0.55 / F64(squares), low, high: low + 4 })
      }
    }
  }

  found
}

// A point of an opening, where `across` runs from -1 at its left edge to 1 at its right.
fn Opening.place(self, built: Cottage, across: F64, course: Int) -> Place {
  corners = masonry.corners(built, course)
  (from, to) = (corners[@wall], corners[@wall + 1])
  outward = if @wall == side_wall { Place(0.12, 0.0) } else { Place(0.0, -0.12) }
  from + (to - from) * (@middle + across * @half_width) + outward
}

fn Opening.upright(self, built: Cottage, across: F64) -> List<Place> {
  List.filled_by((@high - @low) / 2 + 1, i => @place(built, across, @low + 2 * i))
}

fn Opening.crossbar(self, built: Cottage, course: Int, reach: F64) -> List<Place> {
  [@place(built, -reach, course), @place(built, reach, course)]
}

fn Opening.frame(self, built: Cottage) -> List<Place> {
  @upright(built, -1.0) + @upright(built, 1.0).reversed() + [@place(built, -1.0, @low)]
}

// The lights are on only in a cottage that's fit to live in.
fn window(edit sketch: Sketch, camera: Camera, built: Cottage, opening: Opening) {
  frame = camera.dots(opening.frame(built))
  sketch.shape(frame, if built.is_true { "#ffd772" } else { "#4d6f85" })
  for bar in [opening.upright(built, 0.0), opening.crossbar(built, opening.low + 2, 1.0)] {
    sketch.line(camera.dots(bar), "#5b4636", camera.scale * 0.06)
  }

  sketch.line(frame, "#5b4636", camera.scale * 0.12)
  sketch.line(camera.dots(opening.crossbar(built, opening.low, 1.2)), "#7a5a40", camera.scale * 0.2)
  if not built.is_true { return }
  for i, color in ["#d9485f", "#5d9460", "#f08aa0", "#5d9460", "#d9485f"] {
    bloom = opening.place(built, F64(i - 2) * 0.48, opening.low) + Place(0.0, 0.0, 0.15)
    sketch.disc(camera.dot(bloom), camera.scale * 0.13, color)
  }
}

fn door(edit sketch: Sketch, camera: Camera, built: Cottage) {
  half_width = 0.5 / F64(built.design.porch_width)
  opening = Opening { wall: porch_wall, middle: 0.55, half_width, low: 0, high: 8 }
  frame = camera.dots(opening.frame(built))
  sketch.shape(frame, "#2f7f86")
  sketch.line(camera.dots(opening.upright(built, -0.1)), "#276b71", camera.scale * 0.04)
  sketch.line(frame, "#5b4636", camera.scale * 0.12)
  sketch.disc(camera.dot(opening.place(built, 0.5, 4)), camera.scale * 0.07, "#ffd772")
}
