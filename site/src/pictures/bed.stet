// The printer's test bed from above, drawn like a blueprint.
import math { tau }
import ./area { Area }
import ./sketch { Dot, Sketch, tag_size }
import ./things
import ../rules/route { Peg, Route, bed_depth, bed_width }
import ../rules/sites { Site }

pub const paper = "#15395b"
pub const chalk = "#8fd8ff"
pub const warning = "#ff8577"

// Which part of the bed a picture shows. `center` is in squares, with y to the north, and a square
// is `cell` wide.
pub data Frame { size: Dot, center: Dot, cell: F64 }

pub fn Frame.whole_bed(size: Dot) -> Frame {
  (width, depth) = (F64(bed_width), F64(bed_depth))
  Frame {
    size,
    center: Dot(width, depth) / 2.0,
    cell: min(size.x / (width + 1.2), size.y / (depth + 1.2)),
  }
}

pub fn Frame.dot(self, place: Dot) -> Dot {
  @size / 2.0 + Dot(place.x - @center.x, @center.y - place.y) * @cell
}

pub fn place_of(peg: Peg) -> Dot { Dot(F64(peg.x), F64(peg.y)) }

pub fn Frame.peg_dots(self, pegs: [Peg]) -> List<Dot> { pegs.map(peg => @dot(place_of(peg))) }

pub fn Frame.nearest_peg(self, dot: Dot) -> Peg {
  claim result.is_on_bed()

  // Over the bed, the peg is within half a square of the pointer, give or take rounding.
  spec east = @center.x + (dot.x - @size.x / 2.0) / @cell
  spec north = @center.y - (dot.y - @size.y / 2.0) / @cell
  claim if 0.0 <= east <= F64(bed_width) { (F64(result.x) - east).abs() <= 0.501 }
  claim if 0.0 <= north <= F64(bed_depth) { (F64(result.y) - north).abs() <= 0.501 }

  from_center = (dot - @size / 2.0) / @cell
  Peg {
    x: (@center.x + from_center.x).round().to_int_clamped(0, bed_width),
    y: (@center.y - from_center.y).round().to_int_clamped(0, bed_depth),
  }
}

// How far a thing on a site reaches from its peg. It stops growing in a close-up.
fn Frame.thing_radius(self) -> F64 { min(@cell * 0.42, 26.0) }

pub fn Frame.obstacle_areas(self, site: Site) -> List<Area> {
  size = Dot(2.0, 2.0) * @thing_radius()
  @peg_dots(site.obstacles.keys()).map(center => Area { center, size })
}

// The bed, with all that stands on it at a call-out.
pub fn grid(frame: Frame, site: Site?) -> Sketch {
  var sketch = Sketch(frame.size, paper)
  for x in 0..=bed_width {
    sketch.line(frame.peg_dots([Peg { x, y: 0 }, Peg { x, y: bed_depth }]), "#27517a", 1.0)
  }

  for y in 0..=bed_depth {
    sketch.line(frame.peg_dots([Peg { x: 0, y }, Peg { x: bed_width, y }]), "#27517a", 1.0)
    for x in 0..=bed_width {
      sketch.disc(frame.dot(place_of(Peg { x, y })), 2.2, "#5f8db8")
    }
  }

  if site is some(ground) {
    for peg, thing in ground.obstacles {
      things.draw(edit sketch, thing, frame.dot(place_of(peg)), frame.thing_radius())
    }

    things.stake(edit sketch, frame.dot(place_of(ground.stake)), frame.thing_radius())
  }

  sketch.tag("N ↑", compass(frame.size).center, 12.0, "#9dbbd6", paper)
  sketch
}

// Where a picture of this size says which way is north.
pub fn compass(size: Dot) -> Area {
  Area { center: Dot(size.x - 26.0, 16.0), size: tag_size("N ↑", 12.0) }
}

// The route that's being drawn. `preview` is what a click would make of it, and the part that costs
// more than `concrete` is red. So is a ring round the `obstacle` that has just stopped it.
pub fn draft(
  frame: Frame,
  drawn: Route?,
  preview: Route?,
  concrete: Int,
  site: Site? = none,
  obstacle: Peg? = none,
) -> Sketch {
  var sketch = grid(frame, site)
  if obstacle is some(peg) {
    ring(edit sketch, frame.dot(place_of(peg)), frame.cell * 0.56)
  }

  if preview is some(next) {
    sketch.line(frame.peg_dots(next.pegs()), "#4d86b3", 4.0, dash: 7.0)
    sketch.disc(frame.dot(place_of(next.end())), 7.0, "#4d86b3")
  }

  route = drawn else {
    // On a site, the hint would hide what's there.
    hint = "Drag from peg to peg to draw a test"
    if preview is none and site is none {
      sketch.tag(hint, frame.size / 2.0, 16.0, "#dcecf8", "#0e2a45")
    }

    return sketch
  }

  dots = frame.peg_dots(route.pegs())
  if route.length() > concrete { sketch.line(dots[concrete..], warning, 6.0) }
  sketch.line(dots[..=min(concrete, route.length())], chalk, 6.0)
  sketch.disc(dots[0], 9.0, chalk)
  sketch.disc(dots[0], 5.0, paper)
  for i in 0..route.length() {
    arrowhead(edit sketch, dots[i], dots[i + 1], if i < concrete { chalk } else { warning })
  }

  sketch.disc(dots[dots.size - 1], 7.0, "#fab82a")
  sketch
}

fn ring(edit sketch: Sketch, center: Dot, radius: F64) {
  turns = List.filled_by(25, i => tau * F64(i) / 24.0)
  sketch.line(turns.map(turn => center + Dot(turn.cos(), turn.sin()) * radius), warning, 3.0)
}

fn arrowhead(edit sketch: Sketch, from: Dot, to: Dot, color: Str) {
  (middle, ahead) = ((from + to) / 2.0, (to - from) * (7.0 / (to - from).length()))
  aside = Dot(ahead.y, -ahead.x)
  sketch.shape(
    [middle + ahead * 1.3, middle - ahead * 0.6 + aside, middle - ahead * 0.6 - aside],
    color,
  )
}
