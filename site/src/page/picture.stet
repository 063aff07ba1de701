// Paints a sketch on a canvas.
import browser
import math { tau }
import ../pictures/sketch { Mark, Sketch, tag_width }

// The canvas has this many pixels for each of the sketch's units, to be sharp on a dense screen.
const sharpness = 2.0

pub view Picture(sketch: Sketch, ...canvas) {
  var surface: HTMLCanvasElement? = none

  task repaint {
    restart on sketch, @surface

    // A canvas is wiped when its size changes, so that has to happen first.
    await next_draw()
    if @surface?.get_context("2d") is some(pen) { paint(pen, sketch) }
  }

  <canvas
    width={(sketch.size.x * sharpness).to_int_clamped(1, 4096)}
    height={(sketch.size.y * sharpness).to_int_clamped(1, 4096)}
    on.mount={@surface = element}
    ...
  ></canvas>
}

fn paint(pen: CanvasRenderingContext2D, sketch: Sketch) {
  pen.set_transform(sharpness, 0, 0, sharpness, 0, 0)
  pen.line_cap = :round
  pen.line_join = :round
  pen.text_align = :center
  pen.text_baseline = :middle
  for mark in sketch.marks { paint_mark(pen, mark) }
}

fn paint_mark(pen: CanvasRenderingContext2D, mark: Mark) {
  pen.begin_path()
  match mark {
    :shape(dots, color) => {
      for dot in dots { pen.line_to(dot.x, dot.y) }
      fill(pen, color)
    }
    :line(dots, color, width, dash) => {
      for dot in dots { pen.line_to(dot.x, dot.y) }
      if dash > 0.0 { pen.set_line_dash([dash, dash]) }
      pen.stroke_style = color
      pen.line_width = width
      pen.stroke()
      if dash > 0.0 { pen.set_line_dash([]) }
    }
    :oval(center, radius, color) => {
      pen.save()
      pen.translate(center.x, center.y)
      pen.scale(radius.x, radius.y)
      pen.arc(0, 0, 1, 0, tau)
      pen.restore()
      fill(pen, color)
    }
    :tag(text, center, height, color, background) => {
      pen.font = "700 {height}px system-ui, sans-serif"
      width = tag_width(text, height)
      pen.round_rect(center.x - width / 2.0, center.y - height * 0.75, width, height * 1.5, 5)
      fill(pen, background)
      pen.fill_style = color
      pen.fill_text(text, center.x, center.y + height * 0.06, width - 6.0)
    }
  }
}

fn fill(pen: CanvasRenderingContext2D, color: Str) {
  pen.fill_style = color
  pen.fill()
}
