// How the floor is laid out on phones and in small windows.
import test_tabs { BrowserTab, css }
import ./helpers { is_on_screen, open_phone, scrolled, swipe }
import ../pictures/bed { Frame }
import ../pictures/sketch { Dot }
import ../rules/faults { Faults }

with test_tabs

// Where a peg is, in pixels from the corner of the bed. The canvas has two pixels for each unit.
fn peg_place(tab: BrowserTab, x: Int, y: Int) -> Dot {
  [width, height] = ["width", "height"].map(side => {
    (tab.attribute(css("#bed"), side)?.to_float() else panic("the bed has no size")) / 2.0
  }) else panic("there are two sides")

  Frame.whole_bed(Dot(width, height)).dot(Dot(F64(x), F64(y)))
    * (tab.bounding_box(css("#bed")).width / width)
}

fn drag_through(tab: BrowserTab, pegs: [(Int, Int)]) {
  for i, (x, y) in pegs {
    at = peg_place(tab, x, y)
    if i == 0 {
      tab.finger_down(css("#bed"), at.x, at.y)
    } else {
      tab.finger_move(css("#bed"), at.x, at.y)
    }
  }

  tab.finger_up()
}

// Swipes up from 30 pixels to the right of the bed, and says whether the page moved.
fn scrolls_beside_bed(tab: BrowserTab) -> Bool {
  (box, whole) = (tab.bounding_box(css("#bed")), tab.bounding_box(css("html")))
  before = scrolled(tab)
  swipe(tab, css("html"), box.x + box.width + 30.0, box.y + 150.0 - whole.y, 0.0, -100.0)
  scrolled(tab) > before + 50.0
}

test "on a sideways phone, Draw another shows the bed and its buttons, with room to scroll" {
  set_time_limit(120s)
  (width, height) = each((844, 390), (568, 320), (667, 375), (932, 430))
  tab = open_phone(:barn, Faults { slack_across: 3, slip_across: 2 }, width, height)
  for button in ["Long wall", "Print test for 8", "Draw another"] { tab.tap(button) }
  for target in [css("#bed"), css(".will-test"), "Undo", "Print test"] {
    expect is_on_screen(tab, target, width, height)
  }

  drag_through(tab, [(0, 0), (1, 0), (1, 1), (0, 1)])
  expect tab.texts(css(".will-test")) == ["Will test: East–west slack"]
  for target in [css("#bed"), css(".will-test"), "Print test for 3"] {
    expect is_on_screen(tab, target, width, height)
  }

  expect scrolls_beside_bed(tab) and tab.texts(css(".route")) == ["east 1, north 1, west 1"]
}
