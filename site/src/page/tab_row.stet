// The bench's tabs, in a row that keeps the chosen one in sight.
import browser
import icons { Icon }
import widgets/tabs
import ./selection { Tab }

pub view TabRow(id: HtmlName, test_count: Size, selected: Tab, on.select: Tab) {
  var row: HTMLElement? = none

  task keep_tab_in_sight {
    restart on selected, test_count, @row

    loop {
      await next_draw()
      if @row is some(row) { reveal_chosen_tab(row) }
      await Window.wait_for(["resize"])
    }
  }

  <tabs.Tabs
    id={id}
    aria-label="Tests"
    items={List.filled_by(test_count, i => Tab.test(i)) + [Tab.draft]}
    selected={selected}
    on.select={on.select(value)}
    on.mount={@row = element}
  >
    view label(tab) {
      match tab {
        :test(i) => "Test {i + 1}"
        :draft => { <Icon name={icons.pencil}/> "New test" }
      }
    }
  </tabs.Tabs>
}

// Scrolls the row alone, since the player may be down at the dials. It leaves a little of the next
// tab showing, as a sign that there are more.
fn reveal_chosen_tab(row: HTMLElement) {
  tab = row.query_selector("[aria-selected=true]") else return
  (outer, inner) = (row.get_bounding_client_rect(), tab.get_bounding_client_rect())
  peek = 40.0
  row.scroll_left += max(inner.right + peek - outer.right, 0.0)
    - max(outer.left + peek - inner.left, 0.0)
}
