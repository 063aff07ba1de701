// Finds room for each wall's label on a printed test. A label has a tail that points at its wall.
import ./area { Area }
import ./sketch { Dot, Sketch, tag_size }

const text_size = 14.0

// What the labels have to fit round. Wall i runs from `corners[i]` to the next corner, and its
// concrete is `width` wide. Labels keep off the `compass`, and if they can, off the `plan`
// and the `obstacles`.
pub data Ground {
  size: Dot,
  corners: List<Dot>,
  width: F64,
  plan: List<Dot>,
  obstacles: List<Area>,
  compass: Area,
}

// The tail's `tip` is at the edge of the concrete, and the label is `gap` further in the direction
// `out`. A `slide` of 1 or -1 moves it along the wall, until the tail is at one end of it.
data Perch { tip: Dot, out: Dot, gap: F64, slide: F64 }

fn Perch.along(self) -> Dot { Dot(@out.y, -@out.x) }

fn Perch.area(self, size: Dot) -> Area {
  (depth, breadth) = if @out.x == 0.0 { (size.y, size.x) } else { (size.x, size.y) }
  offset = @out * (@gap + depth / 2.0) + @along() * (@slide * (breadth / 2.0 - 10.0))
  Area { center: @tip + offset, size }
}

// `room` is enough for a tick too, so a label stays as the dials turn.
pub type Label { words: Text, perch: Perch, room: Area, tail: Area }

fn Label.new(words: Str, perch: Perch) -> Label {
  Label {
    words,
    perch,
    room: perch.area(tag_size(ticked(words), text_size)),
    tail: Area.between(perch.tip, perch.tip + perch.out * perch.gap),
  }
}

fn ticked(words: Str) -> Text { "{words} ✓" }

// Each wall gets its reading, if it has one and there's a clear place for it, and otherwise just
// its letter. The table has the rest.
pub fn place(ground: Ground, letters: [Text], readings: [Text?]) -> List<Label> {
  var placed = List<Label>()
  for wall, letter in letters { placed.push(best(ground, wall, [letter], placed).0) }

  // A letter that gives way to a reading may leave room for an earlier wall's.
  for _ in 0..2 {
    for wall, reading in readings {
      words = reading else continue
      if placed[wall].words != letters[wall] { continue }
      others = placed[..wall] + placed[wall + 1..]
      (label, cost) = best(ground, wall, [words, words.replace(", ", ",\n")], others)
      if cost < unclear { placed[wall] = label }
    }
  }

  placed
}

// A label that costs this much hides something, or could be taken for another wall's.
const unclear = 1000

// The cheapest way to show one of these wordings, and its cost.
fn best(ground: Ground, wall: Size, wordings: [Text], others: [Label]) -> (Label, Int) {
  choices = perches(ground, wall)
  var found = Label(wordings[0], choices[0].0), least = Int.max_value()
  for rank, words in wordings {
    for (perch, awkwardness) in choices {
      if 3 * rank + awkwardness >= least { continue }
      label = Label(words, perch)
      cost = 3 * rank + awkwardness + clutter(ground, wall, label, others)
      if cost < least { (found, least) = (label, cost) }
    }
  }

  (found, least)
}

// The places to try, each with a cost. The best is close to the middle of the wall, on the side
// that's away from the middle of the picture.
fn perches(ground: Ground, wall: Size) -> List<(Perch, Int)> {
  (from, to) = (ground.corners[wall], ground.corners[wall + 1])
  away = (from + to - ground.size) / 2.0
  outward = if from.y == to.y { Dot(0.0, side(away.y)) } else { Dot(side(away.x), 0.0) }

  var found = List<(Perch, Int)>()
  for far, gap in [10.0, 24.0, 42.0, 66.0] {
    for (share, off_middle) in [(0.5, 0), (0.3, 2), (0.7, 2), (0.1, 9), (0.9, 9)] {
      for (out, inward) in [(outward, 0), (outward * -1.0, 1)] {
        tip = from + (to - from) * share + out * (ground.width / 2.0)
        for (slide, slid) in [(0.0, 0), (1.0, 2), (-1.0, 2)] {
          found.push((Perch { tip, out, gap, slide }, 3 * far + off_middle + inward + slid))
        }
      }
    }
  }

  found
}

fn side(distance: F64) -> F64 {
  if distance < -1.0 { -1.0 } else { 1.0 }
}

// What it costs to put a wall's label here, by all that it covers or crowds.
fn clutter(ground: Ground, wall: Size, label: Label, others: [Label]) -> Int {
  (room, corners) = (label.room, ground.corners)
  if not room.is_inside(ground.size) or room.overlaps(ground.compass) { return 1000 * unclear }

  var cost = 4 * ground.obstacles.count(obstacle => room.overlaps(obstacle, margin: -4.0))
  own = room.distance(corners[wall], corners[wall + 1])
  for i in 0..corners.size - 1 {
    (from, to) = (corners[i], corners[i + 1])
    if room.is_near(from, to, ground.width / 2.0 + 3.0) { cost += 8 * unclear }
    if room.is_near(ground.plan[i], ground.plan[i + 1], 5.0) { cost += 5 }
    if i == wall { continue }
    if label.tail.is_near(from, to, ground.width * 0.4) { cost += unclear }

    // Two walls that meet are equally near to a label that's beyond their corner.
    if room.is_near(from, to, own + 8.0) {
      cost += if room.is_near(from, to, own - 0.01) { unclear } else { 2 }
    }
  }

  for other in others {
    if room.overlaps(other.room, margin: 2.0) { cost += 16 * unclear }
    if room.overlaps(other.tail, margin: 4.0) or label.tail.overlaps(other.room, margin: 4.0) {
      cost += unclear
    }
  }

  cost
}

// A label has a tick if the dials explain its wall. The tails go first, so that none hides a word.
pub fn draw(edit sketch: Sketch, placed: [Label], explained: [Bool]) {
  for i, label in placed {
    perch = label.perch
    (root, aside) = (perch.tip + perch.out * (perch.gap + 1.0), perch.along() * 4.0)
    sketch.shape([perch.tip, root + aside, root - aside], color(explained[i]))
  }

  for i, label in placed {
    text = if explained[i] { ticked(label.words) } else { label.words }
    center = label.perch.area(tag_size(text, text_size)).center
    sketch.tag(text, center, text_size, "#22303c", color(explained[i]))
  }
}

fn color(is_explained: Bool) -> Text {
  if is_explained { "#b4ecc0" } else { "#ffe3a1" }
}
