import json
import test_tabs { BrowserTab, css, open_blank_tab }
import ../rules/faults { Faults }
import ../rules/jobs { Job }
import ../rules/route { Route }
import ../rules/visit { Visit }

pub const barn_faults = Faults { slack_across: 3, slip_across: 2 }
pub const orchard_faults = Faults { slack_across: 4, skew: 2 }

pub const manor_faults = Faults {
  slack_across: 1,
  slack_along: 1,
  skew: -2,
  slip_across: 3,
  gearing: -2,
}

pub const folly_faults = Faults {
  slack_across: 2,
  slack_along: 4,
  skew: 1,
  slip_across: 1,
  gearing: -1,
}

// Five large faults, which either the manor or the folly could have.
pub const severe_faults = Faults {
  slack_across: 5,
  skew: -2,
  slip_across: 3,
  slip_along: 1,
  gearing: 2,
}

// A visit at which these tests have been paid for.
pub fn visit_after(job: Job, faults: Faults, tests: [Route]) -> Visit {
  var visit = Visit(job, faults)
  for route in tests {
    if not visit.buy_test(route) { panic("a test was refused") }
  }

  visit
}

// The text of a saved game. `as_written` are more visits, each with its job's name, for those that
// are damaged or come from an older version.
pub fn saved_game(visits: [Visit], best: [(Job, Int)] = [], as_written: [Text] = []) -> Text {
  entries = visits.map(visit => json.encode((visit.job, visit))) + as_written
  "\{\"visits\": [{entries.join(", ")}], \"best\": {json.encode(best)}}"
}

// Saves a game as another window would. A tab that's frozen in the background doesn't hear of it.
pub fn save(tab: BrowserTab, game: Str, is_heard: Bool = true) {
  tab.store(:local, "crooked-house", game, is_heard: is_heard)
}

pub fn saved(tab: BrowserTab) -> Text? { tab.stored(:local, "crooked-house") }

// Goes to an address with this game saved, in a browser that skips animations.
fn load(tab: BrowserTab, game: Str, address: Str) -> BrowserTab {
  tab.set_reduced_motion(true)
  save(tab, game)
  tab.visit(address)
  tab
}

pub fn open_saved(game: Str, address: Str) -> BrowserTab { load(open_blank_tab(), game, address) }

// Opens a job whose printer has these faults.
pub fn open_job(job: Job, faults: Faults) -> BrowserTab {
  open_saved(saved_game([Visit(job, faults)]), "/?job={job.name}")
}

// The same on a touch screen of this size.
pub fn open_phone(job: Job, faults: Faults, width: Int, height: Int) -> BrowserTab {
  tab = open_blank_tab()
  tab.add_touch_screen()
  tab.resize(width, height)
  load(tab, saved_game([Visit(job, faults)]), "/?job={job.name}")
}

pub fn open_shed() -> BrowserTab { open_job(:shed, Faults { slack_along: 2 }) }

pub fn open_barn() -> BrowserTab { open_job(:barn, barn_faults) }

// The stake is at (4, 3), and there's a well at (8, 3).
pub fn open_orchard() -> BrowserTab { open_job(:orchard, orchard_faults) }

// The keys for a path that tells all the folly's printers apart.
pub const folly_path =
  "down down left left up up up up up up right right right right right down down left"

// The folly on a touch screen, after that path has been printed.
pub fn open_tested_folly(width: Int, height: Int) -> BrowserTab {
  tab = open_phone(:folly, folly_faults, width, height)
  draw(tab, "{folly_path} enter")
  tab
}

// Draws on the bed with the arrow keys, which are given as in "right right up".
pub fn draw(tab: BrowserTab, keys: Str) {
  for key in keys.split(' ') { tab.press_in(css("#bed"), key) }
}

// Draws walls with the arrow keys, and prints them.
pub fn print_path(tab: BrowserTab, walls: [(Text, Int)]) {
  tab.click("New test")
  for (key, squares) in walls {
    for _ in 0..squares { draw(tab, key) }
  }

  draw(tab, "enter")
}

// Prints a built-in shape that's 8 squares long.
pub fn print_shape(tab: BrowserTab, title: Str) {
  tab.click(title)
  tab.click("Print test for 8")
}

// Turns the dial of each fault that's present.
pub fn set_dials(tab: BrowserTab, faults: Faults) {
  for fault in faults.present() { tab.type(fault.title, "{faults.size(fault)}") }
}

pub fn only_text(tab: BrowserTab, selector: Str) -> Text {
  [text] = tab.texts(css(selector)) else panic("there isn't just one {selector}")
  text
}

// The path on the bed, in words.
pub fn drawn(tab: BrowserTab) -> Text { only_text(tab, ".route") }

pub fn advice(tab: BrowserTab) -> Text { only_text(tab, ".advice") }

pub fn concrete_left(tab: BrowserTab) -> Text { only_text(tab, ".hopper strong") }

// The dials that have a badge.
pub fn tested(tab: BrowserTab) -> List<Text> { tab.texts(css(".dial .name:has(.badge) strong")) }

// A column of the tape measure, counting from 1. The newest test comes first.
pub fn tape_column(tab: BrowserTab, number: Int) -> List<Text> {
  tab.texts(css(".tape tbody td:nth-child({number})"))
}

// What the tape measure found on each wall.
pub fn readings(tab: BrowserTab) -> List<Text> { tape_column(tab, 3) }

// Whether all of something is in a window of this size, give or take the browser's rounding.
pub fn is_on_screen(tab: BrowserTab, target: Str, width: Int, height: Int) -> Bool {
  box = tab.bounding_box(target)
  -1.0 < box.x < F64(width + 1) - box.width and -1.0 < box.y < F64(height + 1) - box.height
}

// Slides a finger from a point of the target, by `right` and `down` pixels, and lifts it.
pub fn swipe(tab: BrowserTab, target: Str, x: F64, y: F64, right: F64, down: F64) {
  tab.finger_down(target, x, y)
  tab.finger_move(target, x + right, y + down)
  tab.finger_up()
}

// How far down the page has been scrolled.
pub fn scrolled(tab: BrowserTab) -> F64 { -tab.bounding_box(css("html")).y }

// Scrolls the page until something is 10 pixels above the foot of a window of this height.
pub fn scroll_to_foot(tab: BrowserTab, target: Str, height: Int) {
  box = tab.bounding_box(target)
  tab.scroll_by(css("html"), 0.0, box.y + box.height + 10.0 - F64(height))
}

// Each way to make a move that can't be taken back.
pub type Move = print_test | print_cottage | print_anyway | start_again | play_again

// Takes every step of a move at the shed but the last, and returns the button that's left to press.
pub fn prepare(tab: BrowserTab, move: Move) -> Text {
  draw(tab, "up right down enter")
  if move != :print_anyway { tab.type("North–south slack", "2") }
  (first, last) = match move {
    :print_test => ("Hairpin", "Print test for 8")
    :print_cottage => ("Test 1", "Print the cottage")
    :print_anyway => ("Print the cottage", "Print anyway")
    :start_again => ("New printer", "Start again")
    :play_again => ("Print the cottage", "Play again, with faults drawn afresh")
  }

  tab.click(first)
  last
}
