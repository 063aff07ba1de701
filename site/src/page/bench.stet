// Where tests are drawn and printed.
import ./drawing { Drawing }
import ../pictures/sketch { Dot }
import ../rules/route { Route }
import ../rules/visit { Visit }

// A phone gets a smaller picture, so that its labels stay large enough to read.
fn picture_size() -> Dot {
  if Window.size().0 < 600 { Dot(400.0, 320.0) } else { Dot(760.0, 460.0) }
}

pub view Bench(visit: Visit) {
  var draft: Route? = none
  var size = picture_size()

  task follow_window {
    loop {
      await Window.wait_for(["resize"])
      @size = picture_size()
    }
  }

  <section class="panel" aria-label="Tests">
    <Drawing draft={edit @draft} size={@size} concrete={visit.concrete}></Drawing>
  </section>
}
