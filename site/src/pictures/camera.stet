// Looks down on a cottage from the south-east.
import ./sketch { Dot }
import ../rules/cottage { Design }
import ../rules/printer { Spot }
import ../rules/walls { steps_per_square }

// In radians: how far round to the east the camera stands, and how far down it looks.
const turn = 0.5
const tilt = 0.36

// In squares.
pub const course_height = 0.27

// A point in the air, in squares east, north and up from the cottage's south-west corner.
pub data Place { x: F64 = 0.0, y: F64 = 0.0, z: F64 = 0.0 }
pub Place is vector

pub fn Place.new(x: F64, y: F64, z: F64 = 0.0) -> Place { Place { x, y, z } }

pub fn Place.above(spot: Spot, z: F64) -> Place {
  Place(F64(spot.x) / F64(steps_per_square), F64(spot.y) / F64(steps_per_square), z)
}

// How far a place is from the camera, along the ground.
pub fn Place.distance(self) -> F64 { @y * turn.cos() - @x * turn.sin() }

// `center` is drawn at `anchor`, and a square is `scale` wide.
pub data Camera { center: Place, anchor: Dot, scale: F64 }

// Frames a cottage, with room for its roof, in a picture of this height.
pub fn Camera.new(design: Design, middle: F64, height: F64) -> Camera {
  Camera {
    center: Place(F64(design.width) / 2.0, F64(design.depth) / 2.0),
    anchor: Dot(middle, height * 0.735),
    scale: height / (F64(design.courses) * course_height + F64(design.width) * 0.3 + 6.6),
  }
}

pub fn Camera.dot(self, place: Place) -> Dot {
  from_center = place - @center
  right = from_center.x * turn.cos() + from_center.y * turn.sin()
  up = from_center.distance() * tilt.sin() + from_center.z * tilt.cos()
  @anchor + Dot(right, -up) * @scale
}

pub fn Camera.dots(self, places: [Place]) -> List<Dot> { places.map(place => @dot(place)) }
