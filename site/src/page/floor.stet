// The workshop floor, where a printer is tested and diagnosed.
import icons { Icon }
import extra/undo
import widgets/dialog
import ./bench { Bench }
import ./dials { Dials }
import ./exhibit { Exhibit }
import ./game
import ./layout
import ./playback
import ./selection { Selection }
import ./tape { Tape }
import ./words
import ../rules/evidence
import ../rules/jobs { Job }
import ../rules/route { Route }
import ../rules/visit { Visit }

// Each job's unprinted path and its Undo, which are kept while other screens are shown.
var drafts = List<Route?>.filled(Job.all.size, none)
var histories = List.filled(Job.all.size, undo.History<Route?>.new())

pub view Floor(visit: Visit, on.build: Visit) {
  var selected = Selection(visit.tests.size)

  // How much of the newest test is down, from 0 to 1.
  var poured = 1.0

  live surveys = evidence.surveys(visit)
  live job = visit.job
  live count = visit.tests.size
  live tab = @selected.tab(@count)

  // In a narrow window, the dials need a test beside them even while the draft is open.
  live pictured = if @tab != :draft or layout.current.is_narrow {
    @selected.pictured(@count)
  } else {
    none
  }

  // A new printer takes away a test that's still printing.
  live is_printing = @poured < 1.0 and not @surveys.is_empty()

  // A test says nothing until it has finished printing.
  live read_count = if @is_printing { @surveys.size - 1 } else { @surveys.size }
  live read: List<evidence.Survey> = @surveys[..@read_count]
  live known = evidence.weigh(@job, @read)
  live doubt = evidence.doubt(@job, @read, @known, visit.dials)

  fn print_draft() {
    slot = Int(@job)
    route = @drafts[slot] else return
    index = game.buy_test(visit, route) else return
    @drafts[slot] = none
    @histories[slot].clear()
    @selected.open(:test(index), index + 1)
    Window.focus("draw-another")
    pour(route.length())
  }

  action pour(squares: Size) {
    restart if running

    await playback.play(1.2 + 0.1 * F64(squares), share => @poured = share)
  }

  action ask_to_build() {
    skip if running

    seen = copy visit
    if @doubt is some(reason) {
      stakes = if visit.attempts.is_empty() { " A crooked cottage costs a star." } else { "" }
      is_sure = await dialog.confirm(
        "Print the cottage anyway?",
        detail: "{words.warning(reason)}{stakes}",
        accept: "Print anyway",
        decline: "Not yet",
      )
      if not is_sure { return }
    }

    await on.build(seen)
  }

  <div class="floor" class.drafting={@tab == :draft} class.pictured={@pictured is not none}>
    // allow(old-index): each job keeps its place in these lists.
    <Bench
      visit={visit}
      surveys={@surveys}
      is_printing={@is_printing}
      tab={@tab}
      draft={edit @drafts[Int(@job)]}
      history={edit @histories[Int(@job)]}
      on.open={@selected.open(value, @count)}
      on.print={print_draft()}
    >
      if @pictured is some(index) {
        <Exhibit
          visit={visit}
          surveys={@surveys}
          index={index}
          poured={@poured}
          on.pick={@selected.switch_picture(value, @count)}
        />
      }
    </Bench>
    <aside>
      <Hopper visit={visit}/>
      <Dials visit={visit} known={@known} doubt={@doubt} is_printing={@is_printing}>
        <button class.primary={@doubt is none} disabled={@is_printing} on.click={ask_to_build()}>
          <Icon name={icons.house}/>"Print the cottage"
        </button>
      </Dials>
    </aside>
    <Tape surveys={@read} dials={visit.dials}/>
  </div>
}

view Hopper(visit: Visit) {
  live job = visit.job

  <section class="panel hopper" aria-label="Test concrete">
    <header>
      <h2>"Test concrete"</h2>
      <strong class="number">"{visit.concrete} of {@job.budget} left"</strong>
    </header>
    <div class="gauge" aria-hidden="true">
      for i in 0..@job.budget {
        <span class.full={i < visit.concrete} class.par={i == @job.budget - @job.par}></span>
      }
    </div>
    <small class="muted">"A test costs 1 for each square of its length. Par is {@job.par}."</small>
  </section>
}
