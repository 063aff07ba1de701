// An upright rectangle on a picture, and how near it is to other things.
import ./sketch { Dot }

pub data Area { center: Dot, size: Dot }

// The smallest area that has both dots.
pub fn Area.between(one: Dot, other: Dot) -> Area {
  Area { center: (one + other) / 2.0, size: Dot((one.x - other.x).abs(), (one.y - other.y).abs()) }
}

pub fn Area.overlaps(self, other: Area, margin: F64 = 0.0) -> Bool {
  (@center.x - other.center.x).abs() < (@size.x + other.size.x) / 2.0 + margin
    and (@center.y - other.center.y).abs() < (@size.y + other.size.y) / 2.0 + margin
}

pub fn Area.is_inside(self, picture: Dot) -> Bool {
  @size.x / 2.0 <= @center.x <= picture.x - @size.x / 2.0
    and @size.y / 2.0 <= @center.y <= picture.y - @size.y / 2.0
}

// Whether the line between two dots comes closer than `reach`. Most lines are nowhere near.
pub fn Area.is_near(self, from: Dot, to: Dot, reach: F64) -> Bool {
  @overlaps(Area.between(from, to), margin: reach) and @distance(from, to) < reach
}

// How far the line between two different dots is from the area.
pub fn Area.distance(self, from: Dot, to: Dot) -> F64 {
  (half, start, end, leg) = (@size / 2.0, from - @center, to - @center, to - from)
  straddles =
    (leg.x * start.y - leg.y * start.x).abs() <= half.x * leg.y.abs() + half.y * leg.x.abs()
  if straddles and @overlaps(Area.between(from, to)) { return 0.0 }

  var least = min(outside(start, half), outside(end, half))
  for corner in [half, Dot(half.x, -half.y), Dot(-half.x, half.y), Dot(-half.x, -half.y)] {
    offset = corner - start
    share = (offset.x * leg.x + offset.y * leg.y) / (leg.x * leg.x + leg.y * leg.y)
    least = min(least, (offset - leg * share.clamp(0.0, 1.0)).length())
  }

  least
}

fn outside(dot: Dot, half: Dot) -> F64 {
  Dot(max(dot.x.abs() - half.x, 0.0), max(dot.y.abs() - half.y, 0.0)).length()
}

test "a line is measured from an area's side or corner, and is 0 away if it crosses" {
  area = Area.between(Dot(0.0, 0.0), Dot(20.0, 10.0))
  expect area.distance(Dot(-50.0, 13.0), Dot(50.0, 13.0)) == 3.0
  expect area.distance(Dot(23.0, 14.0), Dot(23.0, 90.0)) == 5.0
  expect area.distance(Dot(31.0, 8.0), Dot(15.0, 20.0)) == 5.0
  expect area.distance(Dot(5.0, -50.0), Dot(9.0, 50.0)) == 0.0
}
