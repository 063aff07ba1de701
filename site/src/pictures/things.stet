// The things that stand on a call-out's site. Each differs from the rest in both shape and color,
// so that they can be told apart on a phone.
import ./sketch { Dot, Sketch }
import ../rules/sites { Thing }

pub const flag_color = "#ff5d4d"

// Draws in a square that runs from -1 to 1 each way, with its middle on a peg.
data Pen { center: Dot, radius: F64 }

fn Pen.dots(self, points: [(F64, F64)]) -> List<Dot> {
  points.map(((x, y)) => @center + Dot(x, y) * @radius)
}

fn Pen.shape(self, edit sketch: Sketch, points: [(F64, F64)], color: Str) {
  sketch.shape(@dots(points), color)
}

fn Pen.line(self, edit sketch: Sketch, points: [(F64, F64)], color: Str, width: F64) {
  sketch.line(@dots(points), color, width * @radius)
}

fn Pen.oval(self, edit sketch: Sketch, x: F64, y: F64, size: Dot, color: Str) {
  sketch.oval(@center + Dot(x, y) * @radius, size * @radius, color)
}

pub fn draw(edit sketch: Sketch, thing: Thing, center: Dot, radius: F64) {
  pen = Pen { center, radius }
  pen.oval(edit sketch, 0.0, 0.82, Dot(0.85, 0.2), "#0c2640")
  match thing {
    :tree => tree(edit sketch, pen)
    :well => well(edit sketch, pen)
    :rock => rock(edit sketch, pen)
    :haystack => haystack(edit sketch, pen)
  }
}

fn tree(edit sketch: Sketch, pen: Pen) {
  pen.line(edit sketch, [(0.0, 0.78), (0.0, 0.1)], "#b07f52", 0.3)
  for (x, y) in [(-0.42, -0.05), (0.42, -0.05), (0.0, -0.45)] {
    pen.oval(edit sketch, x, y, Dot(0.55, 0.53), "#4fa55b")
  }

  pen.oval(edit sketch, -0.2, -0.42, Dot(0.32, 0.28), "#7fcb7a")
}

fn well(edit sketch: Sketch, pen: Pen) {
  for x in [-0.58, 0.58] {
    pen.line(edit sketch, [(x, 0.3), (x, -0.5)], "#c99a68", 0.16)
  }

  pen.shape(edit sketch, [(-0.95, -0.4), (0.0, -1.0), (0.95, -0.4)], "#d9705a")
  pen.shape(edit sketch, [(-0.72, 0.2), (0.72, 0.2), (0.72, 0.88), (-0.72, 0.88)], "#b9c0c8")
  pen.line(edit sketch, [(-0.66, 0.62), (0.66, 0.62)], "#858f9b", 0.08)
  pen.oval(edit sketch, 0.0, 0.2, Dot(0.72, 0.24), "#e2e6ea")
  pen.oval(edit sketch, 0.0, 0.2, Dot(0.5, 0.14), "#2b7fc0")
}

fn rock(edit sketch: Sketch, pen: Pen) {
  west = [(-0.95, 0.8), (-0.75, -0.15), (-0.2, -0.72), (0.45, -0.55)]
  pen.shape(edit sketch, west + [(0.85, 0.05), (0.95, 0.8)], "#737e8c")
  pen.shape(edit sketch, west + [(0.1, 0.1), (0.2, 0.8)], "#a3adb9")
}

fn haystack(edit sketch: Sketch, pen: Pen) {
  pen.line(edit sketch, [(0.0, -0.95), (0.0, 0.0)], "#b07f52", 0.12)
  left = [(-0.9, 0.85), (-0.82, 0.1), (-0.5, -0.45), (0.0, -0.75)]
  pen.shape(edit sketch, left + left.reversed().map(((x, y)) => (-x, y)), "#d9b44f")
  for x in [-0.42, 0.0, 0.42] {
    pen.line(edit sketch, [(x * 0.6, -0.1), (x * 1.2, 0.62)], "#a17c28", 0.1)
  }
}

// The stake leans, so that no wall from its peg can hide it.
pub fn stake(edit sketch: Sketch, center: Dot, radius: F64) {
  pen = Pen { center, radius }
  pen.oval(edit sketch, 0.0, 0.0, Dot(0.55, 0.55), flag_color)
  pen.shape(edit sketch, [(0.95, -1.75), (2.0, -1.15), (0.55, -0.95)], flag_color)
  pen.line(edit sketch, [(0.0, 0.0), (0.95, -1.75)], "#f3dfb8", 0.2)
}
