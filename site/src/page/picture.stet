// Paints a sketch on a canvas.
import browser
import math { tau }
import ../pictures/sketch { Mark, Sketch, line_spacing, tag_size }

// The canvas has this many pixels for each of the sketch's units, to be sharp on a dense screen.
const sharpness = 2.0

pub view Picture(sketch: Sketch, ...canvas) {
  var surface: HTMLCanvasElement? = none

  task repaint {
    restart on sketch, @surface

    // A canvas is wiped when its size changes, so that has to happen first.
    await next_draw()
    if @surface?.get_context("2d") is some(pen) { paint(pen, sketch) }
  }

  <canvas
    width={(sketch.size.x * sharpness).to_int_clamped(1, 4096)}
    height={(sketch.size.y * sharpness).to_int_clamped(1, 4096)}
    on.mount={@surface = element}
    ...
  ></canvas>
}

fn paint(pen: CanvasRenderingContext2D, sketch: Sketch) {
  pen.set_transform(sharpness, 0, 0, sharpness, 0, 0)
  pen.line_cap = :round
  pen.line_join = :round
  pen.text_align = :center
  pen.text_baseline = :middle
  for mark in sketch.marks { paint_mark(pen, mark) }
}

fn paint_mark(pen: CanvasRenderingContext2D, mark: Mark) {
  pen.begin_path()
  match mark {
    :shape(dots, color) => {
      for dot in dots { pen.line_to(dot.x, dot.y) }
      fill(pen, color)
    }
    :line(dots, color, width, dash) => {
      for dot in dots { pen.line_to(dot.x, dot.y) }
      if dash > 0.0 { pen.set_line_dash([dash, dash]) }
      pen.stroke_style = color
      pen.line_width = width
      pen.stroke()
      if dash > 0.0 { pen.set_line_dash([]) }
    }
    :oval(center, radius, color) => {
      pen.save()
      pen.translate(center.x, center.y)
      pen.scale(radius.x, radius.y)
      pen.arc(0, 0, 1, 0, tau)
      pen.restore()
      fill(pen, color)
    }
    :tag(text, center, height, color, background) => {
      pen.font = "700 {height}px system-ui, sans-serif"
      size = tag_size(text, height)
      corner = center - size / 2.0
      pen.round_rect(corner.x, corner.y, size.x, size.y, 5)
      fill(pen, background)
      pen.fill_style = color
      for i, line in text.lines() {
        pen.fill_text(
          line,
          center.x,
          corner.y + height * (0.81 + F64(i) * line_spacing),
          size.x - 6.0,
        )
      }
    }
  }
}

fn fill(pen: CanvasRenderingContext2D, color: Str) {
  pen.fill_style = color
  pen.fill()
}
