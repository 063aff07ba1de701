import ./sketch { Mark, tag_size }
import ../rules/jobs
import ../rules/kit
import ../rules/route { Route }
import ../rules/shapes { Shape }
import ../rules/sites

const size = Dot(760.0, 460.0)
const hook: List<Wall> = [Wall(:east, 3), Wall(:north, 2), Wall(:west, 3)]

fn hook_picture(done: F64, dials: Faults = Faults {}) -> Sketch {
  survey = Survey { walls: hook, flaws: printer.print(Faults { slack_across: 5, skew: -1 }, hook) }
  draw(size, Peg { x: 4, y: 3 }, survey, dials, done)
}

fn line_in(picture: Sketch, wanted: Str) -> List<Dot> {
  picture.marks.flat_map(mark => match mark {
    :line(dots, color, _, _) if color == wanted => dots
    else => []
  })
}

// Reads a line back off the picture in steps, by the plan's first wall, which is 36 steps long.
fn steps_of(picture: Sketch, color: Str) -> List<(Int, Int)> {
  plan = line_in(picture, plan_color)
  step = (plan[1].x - plan[0].x) / 36.0
  line_in(picture, color).map(dot => (Dot(dot.x - plan[0].x, plan[0].y - dot.y) / step).rounded())
}

fn labels(picture: Sketch) -> List<Text> {
  picture.marks.filter_map(mark => if mark is :tag(text, _, _, _, _) { text } else { none })
}

test "the concrete is drawn where it was laid, to the same scale as the plan" {
  picture = hook_picture(1.0)
  expect steps_of(picture, plan_color) == [(0, 0), (36, 0), (36, 24), (0, 24)]
  expect steps_of(picture, concrete) == [(0, 0), (36, 0), (34, 24), (3, 24)]
  expect labels(picture) == ["N ↑", "A: exact ✓", "B: 2 west", "C: 5 short"]
}

test "the forecast follows the dials, and ticks the walls that it explains" {
  picture = hook_picture(1.0, dials: Faults { slack_across: 2, skew: -1 })
  expect steps_of(picture, forecast_color) == [(0, 0), (36, 0), (34, 24), (0, 24)]
  expect steps_of(picture, concrete) == [(0, 0), (36, 0), (34, 24), (3, 24)]
  expect labels(picture) == ["N ↑", "A: exact ✓", "B: 2 west ✓", "C: 5 short"]
}

test "with the dials at 0, the dashed plan is painted over a wider orange line" {
  picture = hook_picture(1.0)
  [.., :line(under, forecast, wide, _), :line(over, plan, thin, dash)] =
    picture.marks.filter(mark => mark is :line(_, _, _, _)) else panic("there are no lines")
  expect under == over and (forecast, plan) == (forecast_color, plan_color)
  expect wide >= thin + 3.0 and dash > 0.0
}

test "a test that's still printing has part of its concrete, and no readings" {
  picture = hook_picture(0.2)
  expect steps_of(picture, concrete) == [(0, 0), (18, 0)]
  expect labels(picture) == ["N ↑"]
}

test "however far a print strays, it stays in the picture" (faults: Faults, pegs: List<(u8, u8)>) {
  var route = Route(Peg { x: 0, y: 0 })
  route.step(:east)
  for (x, y) in pegs { route.reach(Peg { x: x % 13, y: 1 + y % 8 }) }
  survey = Survey { walls: route.walls(), flaws: printer.print(faults, route.walls()) }
  for dot in line_in(draw(size, route.start, survey, faults, 1.0), concrete) {
    expect 0.0 < dot.x < size.x and 0.0 < dot.y < size.y
  }
}

expect [letter(0), letter(25), letter(27)] == ["A", "Z", "B2"]
expect reading(Flaw { extra: 2, drift: 8 }) == "2 long, 8 east"

const phone = Dot(400.0, 320.0)

test "the folly's expert path and its orange line stay in a phone's picture, whatever the dials" (
  faults: Faults,
  dials: Faults,
) {
  walls = [
    Wall(:south, 2), Wall(:west, 2), Wall(:north, 6), Wall(:east, 5), Wall(:south, 2),
    Wall(:west, 1),
  ]
  survey = Survey { walls, flaws: printer.print(faults, walls) }
  picture = draw(phone, sites.folly.stake, survey, dials, 1.0, site: sites.folly)
  dots = line_in(picture, concrete) + line_in(picture, forecast_color)
  expect dots.size == 14
  for dot in dots {
    expect 6.0 < dot.x < phone.x - 6.0 and 6.0 < dot.y < phone.y - 6.0
  }
}

// The labels with a reading that overlap another label, as they're painted.
fn clashes(picture: Sketch) -> List<Text> {
  boxes = picture.marks.filter_map(mark => match mark {
    :tag(text, center, height, _, _) => (text, center, tag_size(text, height))
    else => none
  })

  boxes
    .filter(
      ((text, center, span)) => text.has(':') and boxes.any(((other, at, extent)) => {
        other != text
          and (center.x - at.x).abs() * 2.0 < span.x + extent.x
          and (center.y - at.y).abs() * 2.0 < span.y + extent.y
      })
    )
    .map(box => box.0)
}

test "the readings of two walls that stand side by side don't cover each other" {
  comb = [Wall(:north, 3), Wall(:east, 1), Wall(:south, 3), Wall(:east, 1), Wall(:north, 3)]
  survey = Survey { walls: comb, flaws: printer.print(Faults { skew: 2, gearing: 1 }, comb) }
  expect clashes(draw(each(size, phone), Peg { x: 3, y: 2 }, survey, none, 1.0)) == []
}

test "every wall has a label, and no reading overlaps another label" (
  faults: Faults,
  dials: Faults,
  pegs: List<(u8, u8)>,
) {
  var route = Route(Peg { x: 6, y: 4 })
  route.step(:east)
  for (x, y) in pegs { route.reach(Peg { x: x % 13, y: y % 9 }) }
  survey = Survey { walls: route.walls(), flaws: printer.print(faults, route.walls()) }
  picture = draw(each(size, phone), route.start, survey, dials, 1.0)
  expect clashes(picture) == []
  expect labels(picture).size == 1 + survey.walls.size
}

test "each wall of a built-in shape has its whole reading" (shape: Shape, faults: Faults) {
  survey = Survey { walls: shape.walls(), flaws: printer.print(faults, shape.walls()) }
  picture = draw(each(size, phone), Route.centered(survey.walls).start, survey, faults, 1.0)
  expect labels(picture).count(text => text.has(':')) == survey.walls.size
}

// A label as it's painted, and the tip of its tail.
data Painted { text: Text, center: Dot, size: Dot, tip: Dot }

// A picture ends with a tail for each wall, and then a label for each.
fn painted(picture: Sketch) -> List<Painted> {
  count = line_in(picture, concrete).size - 1
  last = picture.marks[picture.marks.size - 2 * count..]
  List.filled_by(count, i => {
    :shape(tail, _) = last[i] else panic("a wall has no tail")
    :tag(text, center, height, _, _) = last[count + i] else panic("a wall has no label")
    Painted { text, center, size: tag_size(text, height), tip: tail[0] }
  })
}

// How far a rectangle is from each wall's center line, found by walking along it in small steps.
fn distances(picture: Sketch, center: Dot, span: Dot) -> List<F64> {
  corners = line_in(picture, concrete)
  List.filled_by(corners.size - 1, wall => {
    var least = 9999.0
    for step in 0..=100 {
      at = corners[wall] + (corners[wall + 1] - corners[wall]) * (F64(step) / 100.0) - center
      gap = Dot(max(at.x.abs() - span.x / 2.0, 0.0), max(at.y.abs() - span.y / 2.0, 0.0))
      least = min(least, gap.length())
    }

    least
  })
}

// Whether a label is whole in the picture and off all concrete, and has a tail that touches its
// wall. A reading is also no nearer to another wall. A bare letter may have had no such place.
fn is_plain(picture: Sketch, wall: Size) -> Bool {
  label = painted(picture)[wall]
  some(:line(_, _, width, _)) = picture.marks.first_where(mark => mark is :line(_, "#a59c89", _, _))
    else panic("there's no concrete")
  away = distances(picture, label.center, label.size)
  (low, high) = (label.center - label.size / 2.0, label.center + label.size / 2.0)
  label.text.starts_with(letter(wall))
    and low.x >= 0.0
    and low.y >= 0.0
    and high.x <= picture.size.x
    and high.y <= picture.size.y
    and away.all(distance => distance > width / 2.0)
    and (not label.text.has(':') or away.all(distance => distance > away[wall] - 0.5))
    and distances(picture, label.tip, Dot {})[wall] < width / 2.0 + 0.5
}

test "on the worst spiral, every reading is off the concrete, and D's is on the far side from B" {
  spiral = [Wall(:east, 5), Wall(:north, 5), Wall(:west, 1), Wall(:south, 1)]
  faults = Faults { slack_across: 6, slack_along: 6, skew: 2, slip_across: 3, gearing: -2 }
  survey = Survey { walls: spiral, flaws: printer.print(faults, spiral) }
  picture = draw(each(size, phone), Peg { x: 3, y: 2 }, survey, each(Faults {}, faults), 1.0)
  expect painted(picture).all(label => label.text.has(':'))
  for wall in 0..4 { expect is_plain(picture, wall) }

  last = painted(picture)[3]
  expect last.text.replace("\n", " ").starts_with("D: 8 short, 2 west")
  expect last.center.x + last.size.x / 2.0 < line_in(picture, concrete)[4].x
}

test "no reading covers concrete or sits by the wrong wall" (
  faults: Faults,
  dials: Faults,
  pegs: List<(u8, u8)>,
) {
  var route = Route(Peg { x: 6, y: 4 })
  route.step(:east)
  for (x, y) in pegs { route.reach(Peg { x: x % 13, y: y % 9 }) }
  survey = Survey { walls: route.walls(), flaws: printer.print(faults, route.walls()) }
  picture = draw(each(size, phone), route.start, survey, dials, 1.0)
  expect painted(picture).size == survey.walls.size
  for wall, label in painted(picture) {
    if label.text.has(':') { expect is_plain(picture, wall) }
  }
}

test "a site's obstacles are drawn round a print, and under concrete that's laid as anywhere" {
  walls = [Wall(:south, 2), Wall(:east, 8)]
  survey = Survey { walls, flaws: printer.print(Faults { skew: 2, slip_across: 3 }, walls) }
  picture = draw(phone, sites.orchard.stake, survey, none, 1.0, site: sites.orchard)
  bare = draw(phone, sites.orchard.stake, survey, none, 1.0)
  expect line_in(picture, concrete) == line_in(bare, concrete) and labels(picture) == labels(bare)

  // The well is 4 squares east of the stake, which is half as far as the plan goes.
  plan = line_in(picture, plan_color)
  at = picture.marks.find_where(mark => mark is :oval(_, _, "#2b7fc0")) else panic("no well")
  :oval(water, _, _) = picture.marks[at] else panic("no well")
  expect (water.x - (plan[1].x + plan[2].x) / 2.0).abs() < 0.01
    and (water.y - plan[0].y).abs() < 5.0
  expect picture.marks[at..].any(mark => mark is :line(_, "#a59c89", _, _))
}

test "at a call-out, even a bare letter on a built-in shape is clear of the concrete" (
  faults: Faults,
) {
  (job, room) = (each(jobs.call_outs), each(size, phone))
  for shape in kit.shapes_for(job) {
    route = kit.lay(job, shape)
    survey = Survey { walls: route.walls(), flaws: printer.print(faults, route.walls()) }
    picture = draw(room, route.start, survey, faults, 1.0, site: job.site())
    for wall in 0..survey.walls.size { expect is_plain(picture, wall) }
  }
}
