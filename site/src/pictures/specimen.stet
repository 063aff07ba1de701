// A close-up of a printed test: the plan, the concrete and what the tape measure says.
import ./bed { Frame }
import ./labels { Ground }
import ./sketch { Dot, Sketch, first_part }
import ../rules/evidence { Survey }
import ../rules/faults { Faults }
import ../rules/printer { Flaw }
import ../rules/route { Peg }
import ../rules/sites { Site }
import ../rules/walls { Wall, steps_per_square }

pub const concrete = "#d8d0be"
pub const plan_color = "#9fdeff"
pub const forecast_color = "#f2661f"

// The camera moves in from the whole bed during this share of the printing.
const share_for_zoom = 0.15

// `done` is how much of the test has been printed, from 0 to 1. The orange line is the
// forecast: where the concrete would be if the dials were right.
pub fn draw(
  size: Dot,
  start: Peg,
  survey: Survey,
  dials: Faults?,
  done: F64,
  site: Site? = none,
) -> Sketch {
  planned = places(start, survey.walls, List.filled(survey.walls.size, Flaw {}))
  laid = places(start, survey.walls, survey.flaws)
  frame = between(Frame.whole_bed(size), close_up(size, planned + laid), done / share_for_zoom)
  trail = first_part(laid.map(place => frame.dot(place)), done)

  var sketch = bed.grid(frame, site)
  width = frame.cell * 0.1 + 9.0
  pour(edit sketch, trail, width)

  // The plan is pale enough to show on orange, so it needs a dark edge to show on concrete.
  plan = planned.map(place => frame.dot(place))
  sketch.line(plan, "#1c6cab", 4.5, dash: 7.0)
  forecast = if done < 1.0 { none } else { dials.map(guess => printer.print(guess, survey.walls)) }
  if forecast is some(flaws) {
    expected = places(start, survey.walls, flaws).map(place => frame.dot(place))
    sketch.disc(trail[trail.size - 1], 8.0, "#857c6a")
    sketch.line(expected, forecast_color, 5.5)
    sketch.disc(expected[expected.size - 1], 5.5, forecast_color)
  }

  // With the dials at 0 the forecast lies along the plan, so the plan is thinner and goes on top.
  sketch.line(plan, plan_color, 2.2, dash: 7.0)
  sketch.disc(trail[0], 7.0, plan_color)
  sketch.disc(trail[0], 4.0, bed.paper)
  if done < 1.0 {
    nozzle(edit sketch, trail[trail.size - 1], frame.cell)
    return sketch
  }

  obstacles = site.map(it => frame.obstacle_areas(it)) else []
  ground = Ground { size, corners: trail, width, plan, obstacles, compass: bed.compass(size) }
  letters = List.filled_by(survey.walls.size, i => letter(i))
  explained = List.filled_by(survey.walls.size, i => forecast?.get(i) == survey.flaws[i])
  labels.draw(edit sketch, labels.place(ground, letters, captions(frame, survey)), explained)
  sketch
}

// The corners of some walls, in squares from the bed's south-west peg.
fn places(start: Peg, walls: [Wall], flaws: [Flaw]) -> List<Dot> {
  printer.corners(walls, flaws).map(spot => {
    bed.place_of(start) + Dot(F64(spot.x), F64(spot.y)) / F64(steps_per_square)
  })
}

// Fits all the places in, with room round them for the labels.
fn close_up(size: Dot, shown: [Dot]) -> Frame {
  var low = shown[0], high = shown[0]
  for place in shown {
    low = Dot(min(low.x, place.x), min(low.y, place.y))
    high = Dot(max(high.x, place.x), max(high.y, place.y))
  }

  (room, span) = (Dot(size.x * 0.58, size.y - 130.0), high - low)
  cell = min(room.x / max(span.x, 1.0), room.y / max(span.y, 1.0))
  Frame { size, center: (low + high) / 2.0, cell: min(cell, size.y * 0.33) }
}

fn between(from: Frame, to: Frame, share: F64) -> Frame {
  eased = if share >= 1.0 { 1.0 } else { share * share * (3.0 - 2.0 * share) }
  Frame {
    size: to.size,
    center: from.center + (to.center - from.center) * eased,
    cell: from.cell + (to.cell - from.cell) * eased,
  }
}

fn pour(edit sketch: Sketch, trail: [Dot], width: F64) {
  sketch.line(trail.map(dot => dot + Dot(0.1, 0.2) * width), "#0c2640", width * 1.1)
  sketch.line(trail, "#a59c89", width)
  sketch.line(trail, concrete, width * 0.74)
}

fn nozzle(edit sketch: Sketch, tip: Dot, cell: F64) {
  bridge = [Dot(0.0, tip.y), Dot(sketch.size.x, tip.y)]
  sketch.line(bridge, "rgb(250 184 42 / 0.55)", cell * 0.09)
  sketch.disc(tip, cell * 0.24, "#343e4c")
  sketch.disc(tip, cell * 0.18, "#dd562a")
  sketch.disc(tip, cell * 0.06, "#343e4c")
}

// Each wall's letter and reading. The short walls of a long path have none, or they'd crowd it.
fn captions(frame: Frame, survey: Survey) -> List<Text?> {
  List.filled_by(survey.walls.size, i => {
    if survey.walls.size > 6 and F64(survey.walls[i].squares) * frame.cell < 110.0 { return none }
    "{letter(i)}: {reading(survey.flaws[i])}"
  })
}

// Walls are lettered from A to Z, and then from A2.
pub fn letter(index: Size) -> Text {
  first = Char(u8('A' + index % 26))
  if index < 26 { "{first}" } else { "{first}{index / 26 + 1}" }
}

// A flaw in words, such as "3 short" or "2 long, 8 east".
pub fn reading(flaw: Flaw) -> Text {
  var parts = List<Text>()
  if flaw.extra != 0 {
    parts.push("{flaw.extra.abs()} {if flaw.extra < 0 { "short" } else { "long" }}")
  }

  if flaw.drift != 0 {
    parts.push("{flaw.drift.abs()} {if flaw.drift < 0 { "west" } else { "east" }}")
  }

  if parts.is_empty() { "exact" } else { parts.join(", ") }
}
