// How the floor is laid out on phones and in small windows.
import test_tabs { BrowserTab, css, wait }
import ./helpers { draw, folly_faults, folly_path, is_on_screen, open_phone, scrolled, swipe }
import ../pictures/bed { Frame }
import ../pictures/sketch { Dot }
import ../rules/faults { Faults }

with test_tabs

// Where a peg is, in pixels from the corner of the bed. The canvas has two pixels for each unit.
fn peg_place(tab: BrowserTab, x: Int, y: Int) -> Dot {
  [width, height] = ["width", "height"].map(side => {
    (tab.attribute(css("#bed"), side)?.to_float() else panic("the bed has no size")) / 2.0
  }) else panic("there are two sides")

  Frame.whole_bed(Dot(width, height)).dot(Dot(F64(x), F64(y)))
    * (tab.bounding_box(css("#bed")).width / width)
}

fn drag_through(tab: BrowserTab, pegs: [(Int, Int)]) {
  for i, (x, y) in pegs {
    at = peg_place(tab, x, y)
    if i == 0 {
      tab.finger_down(css("#bed"), at.x, at.y)
    } else {
      tab.finger_move(css("#bed"), at.x, at.y)
    }
  }

  tab.finger_up()
}

// Swipes up from 30 pixels to the right of the bed, and says whether the page moved.
fn scrolls_beside_bed(tab: BrowserTab) -> Bool {
  (box, whole) = (tab.bounding_box(css("#bed")), tab.bounding_box(css("html")))
  before = scrolled(tab)
  swipe(tab, css("html"), box.x + box.width + 30.0, box.y + 150.0 - whole.y, 0.0, -100.0)
  scrolled(tab) > before + 50.0
}

test "on a sideways phone, Draw another shows the bed and its buttons, with room to scroll" {
  set_time_limit(120s)
  (width, height) = each((844, 390), (568, 320), (667, 375), (932, 430))
  tab = open_phone(:barn, Faults { slack_across: 3, slip_across: 2 }, width, height)
  for button in ["Long wall", "Print test for 8", "Draw another"] { tab.tap(button) }
  for target in [css("#bed"), css(".will-test"), "Undo", "Print test"] {
    expect is_on_screen(tab, target, width, height)
  }

  drag_through(tab, [(0, 0), (1, 0), (1, 1), (0, 1)])
  expect tab.texts(css(".will-test")) == ["Will test: East–west slack"]
  for target in [css("#bed"), css(".will-test"), "Print test for 3"] {
    expect is_on_screen(tab, target, width, height)
  }

  expect scrolls_beside_bed(tab) and tab.texts(css(".route")) == ["east 1, north 1, west 1"]
}

fn resize(tab: BrowserTab, width: Int, height: Int) {
  tab.resize(width, height)
  wait(50ms)
}

// The folly has the longest "Will test" line, and a note about its site. A winding path is waiting
// on its bed.
fn crowded_bench() -> BrowserTab {
  tab = open_phone(:folly, folly_faults, 844, 390)
  draw(tab, "left enter")
  tab.tap("Draw another")
  draw(tab, folly_path)
  tab
}

test "however the bed is opened on any sideways phone, it can be seen, drawn on and scrolled past" {
  set_time_limit(120s)
  button = each("Draw another", "New test", "Tall wall")
  tab = crowded_bench()
  for width in [568, 599, 600, 740, 960, 961, 1100] {
    for height in [320, 412, 540] {
      resize(tab, width, height)
      tab.tap("Test 1")
      tab.tap(button)
      for target in [css("#bed"), css(".will-test"), "Undo", css(".bench .primary")] {
        expect is_on_screen(tab, target, width, height)
      }

      expect peg_place(tab, 1, 0).x - peg_place(tab, 0, 0).x >= 20.0
      path = tab.texts(css(".route"))
      expect scrolls_beside_bed(tab) and tab.texts(css(".route")) == path
      expect not tab.overflows_horizontally(css("html"))
    }
  }
}

test "in any narrow window, either way up, Draw another shows the whole bed" {
  set_time_limit(120s)
  tab = crowded_bench()
  for width in [320, 412, 559, 600, 960] {
    for height in [256, 320, 480, 600, 959, 1200] {
      resize(tab, width, height)
      tab.tap("Test 1")
      tab.scroll_by(css("html"), 0.0, 2000.0)
      tab.press_in("Draw another", "enter")
      expect is_on_screen(tab, css("#bed"), width, height)
    }
  }
}
