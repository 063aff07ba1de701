// A picture as a plain list of marks. The pictures are made without a canvas, so that tests can
// read them back, and page/picture.stet paints them.

// A point on the picture, with y pointing down.
pub data Dot { x: F64 = 0.0, y: F64 = 0.0 }
pub Dot is vector

pub fn Dot.new(x: F64, y: F64) -> Dot { Dot { x, y } }

pub fn Dot.length(self) -> F64 { (@x * @x + @y * @y).sqrt() }

pub fn Dot.rounded(self) -> (Int, Int) {
  (@x.round().to_int_clamped(-9999, 9999), @y.round().to_int_clamped(-9999, 9999))
}

pub type Mark =
  | shape(dots: List<Dot>, color: Text)
  | line(dots: List<Dot>, color: Text, width: F64, dash: F64)
  | oval(center: Dot, radius: Dot, color: Text)
  | tag(text: Text, center: Dot, size: F64, color: Text, background: Text)

pub type Sketch { pub readonly size: Dot, pub readonly marks: List<Mark> }

pub fn Sketch.new(size: Dot, background: Str) -> Sketch {
  Sketch { size, marks: [:shape([Dot {}, Dot(size.x, 0.0), size, Dot(0.0, size.y)], background)] }
}

pub fn Sketch.shape(edit self, dots: [Dot], color: Str) { @marks.push(:shape(dots, color)) }

pub fn Sketch.line(edit self, dots: [Dot], color: Str, width: F64, dash: F64 = 0.0) {
  @marks.push(:line(dots, color, width, dash))
}

pub fn Sketch.oval(edit self, center: Dot, radius: Dot, color: Str) {
  @marks.push(:oval(center, radius, color))
}

pub fn Sketch.disc(edit self, center: Dot, radius: F64, color: Str) {
  @oval(center, Dot(radius, radius), color)
}

pub fn Sketch.tag(edit self, text: Str, center: Dot, size: F64, color: Str, background: Str) {
  @marks.push(:tag(text, center, size, color, background))
}

// A tag's lines are this many times the size of its text apart.
pub const line_spacing = 1.15

// The width is a guess that errs on the wide side, since a sketch has no fonts to measure.
pub fn tag_size(text: Str, size: F64) -> Dot {
  var longest = 0, breaks = -1
  for line in text.split('\n') {
    (longest, breaks) = (max(longest, line.char_count()), breaks + 1)
  }

  Dot(F64(longest) * 0.58 + 1.0, 1.5 + F64(breaks) * line_spacing) * size
}

// The beginning of a line through `dots`, where a `share` of 1 is all of it.
pub fn first_part(dots: [Dot], share: F64) -> List<Dot> {
  if share >= 1.0 { return dots }

  var whole = 0.0
  for i in 1..dots.size { whole += (dots[i] - dots[i - 1]).length() }

  var left = whole * share
  for i in 1..dots.size {
    leg = dots[i] - dots[i - 1]
    if left < leg.length() {
      return dots[..i] + [dots[i - 1] + leg * (left / leg.length())]
    }

    left -= leg.length()
  }

  dots
}

test "part of a line is measured along its legs" {
  bend = [Dot(0.0, 0.0), Dot(6.0, 0.0), Dot(6.0, 2.0)]
  expect first_part(bend, 0.375) == [Dot(0.0, 0.0), Dot(3.0, 0.0)]
  expect first_part(bend, 0.875) == [Dot(0.0, 0.0), Dot(6.0, 0.0), Dot(6.0, 1.0)]
  expect first_part(bend, 1.0) == bend
}
