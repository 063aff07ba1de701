// The countryside round a cottage, and the slab that it stands on.
import ./camera { Camera, Place }
import ./sketch { Dot, Sketch }
import ../rules/cottage { Design }

pub fn countryside(size: Dot, camera: Camera) -> Sketch {
  var sketch = Sketch(size, "#c4e4f0")
  (middle, unit) = (camera.anchor.x, size.y / 100.0)
  for (across, down, width) in [(-52.0, 13.0, 9.0), (50.0, 18.0, 11.0), (98.0, 9.0, 8.0)] {
    cloud(edit sketch, Dot(middle + across * unit, down * unit), width * unit)
  }

  hills(edit sketch, 38.0, 4.0, 5.0, "#d8edf0")
  hills(edit sketch, 49.0, 4.0, 1.0, "#bcd9b4")
  hills(edit sketch, 55.0, 2.0, 3.4, "#a8cd8e")
  for (across, down, height) in [(-60.0, 61.0, 15.0), (-52.0, 59.0, 10.0), (59.0, 61.0, 18.0)] {
    tree(edit sketch, Dot(middle + across * unit, down * unit), height * unit)
  }

  sketch
}

fn cloud(edit sketch: Sketch, center: Dot, width: F64) {
  sketch.line([center - Dot(width, 0.0), center + Dot(width, 0.0)], "#f6fbfd", width * 0.5)
  sketch.disc(center + Dot(-0.35, -0.25) * width, width * 0.48, "#f6fbfd")
  sketch.disc(center + Dot(0.35, -0.18) * width, width * 0.36, "#f6fbfd")
}

// `level` and `swell` are in hundredths of the picture's height.
fn hills(edit sketch: Sketch, level: F64, swell: F64, phase: F64, color: Str) {
  size = sketch.size
  skyline = List.filled_by(61, i => {
    x = size.x * F64(i) / 60.0
    Dot(x, (level + swell * (x / size.y * 4.0 + phase).sin()) * size.y / 100.0)
  })

  sketch.shape(skyline + [size, Dot(0.0, size.y)], color)
}

fn tree(edit sketch: Sketch, foot: Dot, height: F64) {
  sketch.oval(foot, Dot(0.3, 0.06) * height, "#8db877")
  sketch.line([foot, foot - Dot(0.0, height * 0.5)], "#7a5a40", height * 0.08)
  sketch.oval(foot - Dot(0.0, height * 0.68), Dot(0.3, 0.38) * height, "#5d9460")
  sketch.oval(foot - Dot(0.06, 0.74) * height, Dot(0.2, 0.27) * height, "#72a86c")
}

// The slab has the plan chalked on it, so that a wall that strays has something to stray from.
pub fn slab(edit sketch: Sketch, camera: Camera, design: Design) {
  (east, north) = (F64(design.width) + 0.8, F64(design.depth) + 0.8)
  rim = [Place(-0.8, -0.8), Place(east, -0.8), Place(east, north), Place(-0.8, north)]
  sketch.oval(camera.dot(camera.center), Dot(east * 0.6 + 2.6, 2.4) * camera.scale, "#9bc381")
  garden_path(edit sketch, camera, F64(design.width) - F64(design.porch_width) / 2.0)
  for i, color in ["#b0a793", "#968e7c"] {
    drop = Place(0.0, 0.0, 0.22)
    sketch.shape(camera.dots([rim[i], rim[i + 1], rim[i + 1] - drop, rim[i] - drop]), color)
  }

  sketch.shape(camera.dots(rim), "#cfc7b4")
  plan = design.corners().map(corner => Place.above(corner, 0.0))
  sketch.line(camera.dots(plan), "#2f6fb0", camera.scale * 0.05, dash: camera.scale * 0.16)
}

fn garden_path(edit sketch: Sketch, camera: Camera, x: F64) {
  for i in 0..4 {
    stone = Place(x + F64(i * i) * 0.12, -1.7 - F64(i) * 1.05, -0.22)
    sketch.oval(camera.dot(stone), Dot(0.55, 0.15) * camera.scale, "#e3dcc8")
  }
}
