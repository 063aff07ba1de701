// Where tests are drawn, paid for and printed. Each printed test has a tab, and so has the draft.
import browser
import icons { Icon }
import extra/undo
import widgets/tabs
import ./drawing { Drawing }
import ./game
import ./layout
import ./picture { Picture }
import ./playback
import ./will_test { WillTest }
import ../pictures/specimen
import ../rules/evidence { Survey }
import ../rules/route { Route }
import ../rules/shapes { Shape }
import ../rules/visit { Visit }
import ../rules/walls

type Tab = printed(Size) | draft

// `printed` is how much of the newest test is down, from 0 to 1.
pub view Bench(
  visit: Visit,
  surveys: List<Survey>,
  is_printing: Bool,
  edit draft: Route?,
  edit history: undo.History<Route?>,
  edit printed: F64,
) {
  var tab_row: HTMLElement? = none
  var chosen: Tab = if visit.tests.is_empty() { :draft } else { :printed(visit.tests.size - 1) }

  // The test that's pictured at the dials while the bed is open, if it isn't simply the latest.
  var picked: Size? = none

  live site = visit.job.site()
  live all_tabs = List.filled_by(visit.tests.size, i => Tab.printed(i)) + [Tab.draft]

  // Another window may have sent for a new printer, which takes the tests away.
  live shown = if @all_tabs.has(@chosen) { @chosen } else { Tab.draft }

  task keep_tab_in_sight {
    restart on @shown, @all_tabs, @tab_row

    loop {
      await next_draw()
      if @tab_row is some(row) { reveal_chosen_tab(row) }
      await Window.wait_for(["resize"])
    }
  }

  fn print_draft() {
    route = @draft else return
    index = game.buy_test(visit, route) else return
    (@draft, @chosen) = (none, :printed(index))
    @history.clear()
    Window.focus("draw-another")
    pour(route.length())
  }

  action pour(squares: Size) {
    restart if running

    await playback.play(1.2 + 0.1 * F64(squares), share => @printed = share)
  }

  fn load(shape: Shape) {
    var route = @draft
    @history.change(edit route, it => it = visit.job.lay(shape))
    @draft = route
    show(:draft)
  }

  fn draw_another() {
    Window.focus("bed")
    show(:draft)
  }

  fn show(tab: Tab) {
    if tab == :draft and @shown != :draft {
      @picked = none

      // Sideways, the bed and its buttons need the whole height of the window.
      if layout.current.buttons == :beside_bed { Window.scroll_to("bed") }
    }

    @chosen = tab
  }

  <section class="panel bench" aria-label="Tests">
    <tabs.Tabs
      id="tests"
      aria-label="Tests"
      items={@all_tabs}
      selected={@shown}
      on.select={show(value)}
      on.mount={@tab_row = element}
    >
      view label(tab) {
        match tab {
          :printed(i) => "Test {i + 1}"
          :draft => { <Icon name={icons.pencil}/> "New test" }
        }
      }
    </tabs.Tabs>
    <tabs.Panel
      id="tests"
      class.sideways={layout.current.buttons == :beside_bed and @shown == :draft}
    >
      match @shown {
        :draft => {
          <Drawing
            draft={edit @draft}
            history={edit @history}
            size={layout.bed_size}
            site={@site}
            concrete={visit.concrete}
            on.print={print_draft()}
          >
            <PrintButton visit={visit} draft={@draft} on.print={print_draft()}/>
          </Drawing>
        }
        :printed(i) => {
          <Specimen
            visit={visit}
            surveys={surveys}
            index={i}
            printed={@printed}
            on.pick={show(:printed(value))}
          />
          <div class="toolbar">
            <p class="legend muted">
              <span class="plan">"Plan"</span>
              <span class="concrete">"Concrete"</span>
              <span class="forecast">"What the dials predict"</span>
              <span>"12 steps = 1 square"</span>
            </p>
            <button id="draw-another" on.click={draw_another()}>
              <Icon name={icons.pencil}/>"Draw another"
            </button>
          </div>
        }
      }
      // It's there on every tab, since a screen reader may miss a status that comes with its text.
      <WillTest
        job={visit.job}
        surveys={surveys}
        route={if @shown == :draft and not is_printing { @draft } else { none }}
      />
    </tabs.Panel>
    <div class="toolbar kit" role="group" aria-label="Built-in shapes">
      <span class="muted">"Built-in shapes"</span>
      for shape in visit.job.kit() {
        <button class="small" aria-label={shape.title} on.click={load(shape)}>
          <ShapeIcon shape={shape}/>
          {shape.title}
          <span class="muted">"{walls.length(visit.job.plan(shape))}"</span>
        </button>
      }
    </div>
  </section>

  // The dials need a test beside them even while the bed is open. A new printer may have taken away
  // the one that was picked.
  if layout.is_narrow and @shown == :draft and not surveys.is_empty() {
    <Specimen
      visit={visit}
      surveys={surveys}
      index={min(@picked else surveys.size, surveys.size - 1)}
      printed={@printed}
      on.pick={@picked = value}
    />
  }
}

// Scrolls the row alone, since the player may be down at the dials. It leaves a little of the next
// tab showing, as a sign that there are more.
fn reveal_chosen_tab(row: HTMLElement) {
  tab = row.query_selector("[aria-selected=true]") else return
  (outer, inner) = (row.get_bounding_client_rect(), tab.get_bounding_client_rect())
  peek = 40.0
  row.scroll_left += max(inner.right + peek - outer.right, 0.0)
    - max(outer.left + peek - inner.left, 0.0)
}

// In a narrow window the picture leaves the tabs behind, so it has a name of its own, which can be
// switched to another test's.
view Specimen(visit: Visit, surveys: List<Survey>, index: Size, printed: F64, on.pick: Size) {
  live done = if index == surveys.size - 1 { printed } else { 1.0 }

  <div class="exhibit">
    <Picture
      class="bed specimen"
      sketch={specimen.draw(
        layout.specimen_size,
        visit.tests[index].start,
        surveys[index],
        visit.dials,
        @done,
        site: visit.job.site(),
      )}
      role="img"
      aria-label="Test {index + 1}, as it was printed"
    />
    if layout.is_narrow {
      <select aria-label="Test in the picture" value={index + 1} on.change={on.pick(value - 1)}>
        for number in 1..=surveys.size { <option value={number}>"Test {number}"</option> }
      </select>
    }
  </div>
}

view PrintButton(visit: Visit, draft: Route?, on.print) {
  live cost = draft?.length() else 0

  <button class="primary" disabled={not 0 < @cost <= visit.concrete} on.click={on.print()}>
    if @cost == 0 {
      "Print test"
    } else if @cost > visit.concrete {
      "Needs {@cost}, and you have {visit.concrete}"
    } else {
      "Print test for {@cost}"
    }
  </button>
}

view ShapeIcon(shape: Shape) {
  live pegs = Route.centered(shape.walls()).pegs()

  <svg class="shape" viewBox="1.5 0 9 8" aria-hidden="true">
    for i in 1..@pegs.size {
      <line x1={@pegs[i - 1].x} y1={8 - @pegs[i - 1].y} x2={@pegs[i].x} y2={8 - @pegs[i].y}/>
    }
  </svg>
}
