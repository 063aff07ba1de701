import test_tabs { BrowserTab, css, role }
import ./helpers {
  Move, concrete_left, drawn, open_barn, open_shed, prepare, save, saved, saved_game,
}
import ../rules/faults { Faults }
import ../rules/visit { Visit }

with test_tabs

// Presses a key wherever the focus is, and lets it repeat before it's let go.
fn hold(tab: BrowserTab, key: Str, repeats: Int) {
  tab.key_down(key)
  for _ in 0..repeats { tab.key_repeat(key) }
  tab.key_up(key)
}

test "holding Enter on Draw another just opens the bed, and it takes a fresh press to print" {
  tab = open_barn()
  for button in ["Long wall", "Print test for 8", "Hairpin", "Test 1"] { tab.click(button) }
  tab.focus("Draw another")
  hold(tab, "enter", 5)
  expect concrete_left(tab) == "16 of 24 left" and tab.texts(role(:tab)) == ["Test 1", "New test"]
  expect drawn(tab) == "east 3, north 2, west 3"
  tab.press("enter")
  expect concrete_left(tab) == "8 of 24 left"
  expect tab.is_visible(role(:img, "Test 2, as it was printed"))
}

test "a held arrow goes on drawing, turning the dial that it was pressed on, or changing tabs" {
  tab = open_barn()
  tab.focus(css("#bed"))
  hold(tab, "right", 4)
  expect drawn(tab) == "east 5"
  tab.focus("East–west slack")
  hold(tab, "right", 3)
  expect tab.texts(css(".size")) == ["4", "0"]

  for button in ["Print test for 5", "Hairpin", "Print test for 8", "Test 1"] { tab.click(button) }
  hold(tab, "right", 1)
  expect tab.is_focused("New test")
}

test "a key that's still held from somewhere else saves nothing, whichever control it repeats on" {
  set_time_limit(120s)
  key = each("enter", "space", "right", "down", "end")
  tab = open_shed()
  tab.click("Hairpin")
  tab.press_in("North–south slack", "right")
  before = saved(tab)

  controls: List<Text> = [
    css("#bed"), "Print test for 8", "East–west slack", "North–south slack", "Print the cottage",
    "Print anyway", "Start again",
  ]
  for control in controls {
    tab.focus(role(:tabpanel))
    tab.key_down(key)
    if control == "Print anyway" { tab.click("Print the cottage") }
    if control == "Start again" { tab.click("New printer") }
    tab.focus(control)
    for _ in 0..2 { tab.key_repeat(key) }
    tab.key_up(key)
    expect saved(tab) == before
    if tab.is_visible(role(:dialog)) { tab.press("escape") }
    tab.click("Hairpin")
  }
}

test "a move that's refused isn't made by the same key's repeat" {
  set_time_limit(120s)
  move = each(Move.all)
  tab = open_shed()
  button = prepare(tab, move)
  theirs = saved_game([Visit(:shed, Faults { slack_across: 5 })])
  tab.focus(if move == :print_test { each(button, css("#bed")) } else { button })
  save(tab, theirs, is_heard: false)

  tab.key_down("enter")
  before = saved(tab)
  for _ in 0..4 { tab.key_repeat("enter") }
  tab.key_up("enter")
  expect saved(tab) == before and tab.is_visible("30 of 30 left")
}
