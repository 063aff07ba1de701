// The screen for one job.
import icons { Icon }
import widgets/dialog
import widgets/toasts
import ./floor { Floor }
import ./game
import ./handover { Handover }
import ./held_keys
import ./help { Help }
import ./words
import ../rules/jobs { Job }
import ../rules/visit { Visit }

pub view Workshop(job: Job) {
  var has_just_built = false
  var is_help_open = false

  live visit = game.so_far.visit(job)
  live built = @visit?.latest_cottage()

  task deliver_printer {
    run while @visit is none

    _ = game.start_over(job, none)
  }

  fn build(seen: Visit) {
    if not game.print_cottage(seen) { return }
    @has_just_built = true
    Window.scroll_into_view("top")
  }

  fn start_over(seen: Visit?) {
    if game.start_over(job, seen) { @has_just_built = false }
  }

  action ask_to_start_over() {
    skip if running

    seen = copy @visit
    is_sure = await dialog.confirm(
      "Send for a new printer?",
      detail: "Its faults are drawn afresh, and it comes with all its concrete. "
        + "This one’s tests are thrown away.",
      accept: "Start again",
      decline: "Keep this one",
    )
    if is_sure { start_over(seen) }
  }

  <title>"{job.title} · The Crooked House Printer"</title>
  <main class="workshop" on.mount={held_keys.ignore_stray_repeats()}>
    <header id="top">
      <a class="button ghost" href="/"><Icon name={icons.arrow_left}/>"The lane"</a>
      <hgroup>
        <h1>{job.title}</h1>
        <p>{words.story(job)}</p>
      </hgroup>
      <button class="ghost" on.click={@is_help_open = true}>
        <Icon name={icons.book_open}/>"How to play"
      </button>
      <button class="ghost" on.click={ask_to_start_over()}>
        <Icon name={icons.refresh_cw}/>"New printer"
      </button>
    </header>
    if @visit is some(visit) {
      if @built is some(built) and (built.is_true or @has_just_built) {
        <Handover
          visit={visit}
          built={built}
          is_new={@has_just_built}
          on.back={@has_just_built = false}
          on.again={start_over(visit)}
        />
      } else {
        <Floor visit={visit} on.build={build(value)}/>
      }
    }
    if @is_help_open { <Help on.close={@is_help_open = false}/> }
    <dialog.ConfirmDialog/>
    <toasts.ToastList/>
  </main>
}
