// Where tests are drawn and looked at. Each printed test has a tab, and so has the draft.
import icons { Icon }
import extra/undo
import widgets/tabs
import ./drawing { Drawing }
import ./layout
import ./selection { Tab }
import ./tab_row { TabRow }
import ./will_test { WillTest }
import ../rules/evidence { Survey }
import ../rules/kit
import ../rules/route { Route }
import ../rules/shapes { Shape }
import ../rules/visit { Visit }
import ../rules/walls

// `children` are the picture of a printed test, if there is one. It's on that test's tab, or after
// the bench while the draft is open.
pub view Bench(
  visit: Visit,
  surveys: List<Survey>,
  is_printing: Bool,
  tab: Tab,
  edit draft: Route?,
  edit history: undo.History<Route?>,
  on.open: Tab,
  on.print,
  children: view(),
) {
  live site = visit.job.site()
  live has_buttons_beside = layout.current.has_buttons_beside_bed

  fn open(next: Tab) {
    // Side by side, the bed and its buttons need the whole height of the window.
    if next == :draft and tab != :draft and @has_buttons_beside { Window.scroll_to("bed") }
    on.open(next)
  }

  fn load(shape: Shape) {
    var route = @draft
    @history.change(edit route, it => it = kit.lay(visit.job, shape))
    @draft = route
    open(:draft)
  }

  fn draw_another() {
    Window.focus("bed")
    open(:draft)
  }

  <section class="panel bench" aria-label="Tests">
    <TabRow id="tests" test_count={visit.tests.size} selected={tab} on.select={open(value)}/>
    <tabs.Panel
      id="tests"
      class={if @has_buttons_beside and tab == :draft { "side-by-side" } else { "stacked" }}
    >
      if tab == :draft {
        <Drawing
          draft={edit @draft}
          history={edit @history}
          size={layout.current.bed}
          site={@site}
          concrete={visit.concrete}
          on.print={on.print()}
        >
          <PrintButton visit={visit} draft={@draft} on.print={on.print()}/>
        </Drawing>
      } else {
        children()
        <div class="toolbar">
          <p class="legend muted">
            <span class="plan">"Plan"</span>
            <span class="concrete">"Concrete"</span>
            <span class="forecast">"What the dials predict"</span>
            <span>"12 steps = 1 square"</span>
          </p>
          <button id="draw-another" on.click={draw_another()}>
            <Icon name={icons.pencil}/>"Draw another"
          </button>
        </div>
      }
      // It's there on every tab, since a screen reader may miss a status that comes with its text.
      <WillTest
        job={visit.job}
        surveys={surveys}
        route={if tab == :draft and not is_printing { @draft } else { none }}
      />
    </tabs.Panel>
    <div class="toolbar kit" role="group" aria-label="Built-in shapes">
      <span class="muted">"Built-in shapes"</span>
      for shape in kit.shapes_for(visit.job) {
        <button class="small" aria-label={shape.title} on.click={load(shape)}>
          <ShapeIcon shape={shape}/>
          {shape.title}
          <span class="muted">"{walls.length(kit.plan(visit.job, shape))}"</span>
        </button>
      }
    </div>
  </section>
  if tab == :draft { children() }
}

view PrintButton(visit: Visit, draft: Route?, on.print) {
  live cost = draft?.length() else 0

  <button class="primary" disabled={not 0 < @cost <= visit.concrete} on.click={on.print()}>
    if @cost == 0 {
      "Print test"
    } else if @cost > visit.concrete {
      "Needs {@cost}, and you have {visit.concrete}"
    } else {
      "Print test for {@cost}"
    }
  </button>
}

view ShapeIcon(shape: Shape) {
  live pegs = Route.centered(shape.walls()).pegs()

  <svg class="shape" viewBox="1.5 0 9 8" aria-hidden="true">
    for i in 1..@pegs.size {
      <line x1={@pegs[i - 1].x} y1={8 - @pegs[i - 1].y} x2={@pegs[i].x} y2={8 - @pegs[i].y}/>
    }
  </svg>
}
