// A building site, with a cottage on it.
import ./camera { Camera }
import ./masonry
import ./scenery
import ./sketch { Dot, Sketch }
import ../rules/cottage { Cottage }

// `middle` is how far across the picture the cottage stands, from 0 to 1.
pub fn draw(built: Cottage, size: Dot, middle: F64 = 0.5) -> Sketch {
  camera = Camera(built.design, size.x * middle, size.y)
  var sketch = scenery.countryside(size, camera)
  scenery.slab(edit sketch, camera, built.design)
  masonry.draw(edit sketch, camera, built, F64(built.courses.size))
  sketch
}
