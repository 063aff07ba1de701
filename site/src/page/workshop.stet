// The screen for one job.
import icons { Icon }
import widgets/dialog
import ./floor { Floor }
import ./game
import ./handover { Handover }
import ./words
import ../rules/jobs { Job }

pub view Workshop(job: Job) {
  var has_just_built = false

  live visit = game.so_far.visit(job)
  live built = @visit?.latest_cottage()

  task deliver_printer {
    run while @visit is none

    game.start_over(job)
  }

  fn build() {
    game.print_cottage(job)
    @has_just_built = true
    Window.scroll_into_view("top")
  }

  fn start_over() {
    game.start_over(job)
    @has_just_built = false
  }

  <title>"{job.title} · The Crooked House Printer"</title>
  <main class="workshop">
    <header id="top">
      <a class="button ghost" href="/"><Icon name={icons.arrow_left}/>"The lane"</a>
      <hgroup>
        <h1>{job.title}</h1>
        <p>{words.story(job)}</p>
      </hgroup>
    </header>
    if @visit is some(visit) {
      if @built is some(built) and (built.is_true or @has_just_built) {
        <Handover
          visit={visit}
          built={built}
          is_new={@has_just_built}
          on.back={@has_just_built = false}
          on.again={start_over()}
        />
      } else {
        <Floor visit={visit} on.build={build()}/>
      }
    }
    <dialog.ConfirmDialog/>
  </main>
}
