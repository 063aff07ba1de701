import test_tabs { BrowserTab, css, open_tab, role, wait }
import ./helpers { concrete_left, draw, drawn, open_barn, open_orchard, print_shape, readings }

with test_tabs

test "a built-in shape is free to look at, and is charged by its length when it's printed" {
  tab = open_barn()
  expect tab.is_disabled("Print test")
  expect tab.count(css(".gauge .par, .gauge .par ~ span")) == 7
  tab.click("Hairpin")
  expect concrete_left(tab) == "24 of 24 left"
  tab.click("Print test for 8")
  expect concrete_left(tab) == "16 of 24 left" and tab.count(css(".gauge .full")) == 16
  expect tab.is_visible(role(:img, "Test 1, as it was printed"))
}

test "a test is charged before it prints, so reloading halfway refunds nothing" {
  tab = open_barn()
  tab.set_reduced_motion(false)
  draw(tab, "right right up enter")
  wait(200ms)
  expect concrete_left(tab) == "21 of 24 left"
  tab.reload()
  expect concrete_left(tab) == "21 of 24 left"
  expect tab.texts(role(:tab)) == ["Test 1", "New test"]
}

test "a test that costs more than is left can't be printed, by button or by key" {
  tab = open_barn()
  for _ in 0..2 { print_shape(tab, "Long wall") }
  tab.click("Long wall")
  draw(tab, "up enter")
  expect tab.is_disabled("Needs 9, and you have 8") and concrete_left(tab) == "8 of 24 left"
  draw(tab, "down enter")
  expect concrete_left(tab) == "0 of 24 left"
}

test "a draft is kept while an earlier test is looked at" {
  tab = open_barn()
  draw(tab, "right enter")
  expect tab.is_focused("Draw another")
  tab.press("enter")
  expect tab.is_focused(css("#bed")) and tab.is_disabled("Undo")
  draw(tab, "up up")
  tab.click("Test 1")
  tab.click("New test")
  expect tab.is_visible("north 2")
}

test "Undo brings back a draft that a built-in shape replaced" {
  tab = open_barn()
  draw(tab, "up left")
  tab.click("Long wall")
  expect tab.is_visible("east 8")
  tab.click("Undo")
  expect tab.is_visible("north 1, west 1")
}

test "two windows spend from the same concrete" {
  first = open_barn()
  second = open_tab("/?job=barn")
  second.click("Hairpin")
  draw(first, "right enter")
  second.click("Print test for 8")
  expect second.is_visible(role(:img, "Test 2, as it was printed"))
  expect concrete_left(first) == "15 of 24 left" and concrete_left(second) == "15 of 24 left"
}

// The color near the middle of the bed's canvas, `below` pixels under its center line. A long wall
// has concrete there, with the forecast right on the line.
fn middle_color(tab: BrowserTab, below: F64 = 3.5) -> (Int, Int, Int) {
  box = tab.bounding_box(css(".bed"))
  color = tab.color_at(css(".bed"), box.width * 0.52, box.height * 0.5 + below)
  (color.r, color.g, color.b)
}

test "each tab paints its own test, with the forecast over it" {
  tab = open_barn()
  for shape in ["Hairpin", "Long wall"] { print_shape(tab, shape) }
  expect middle_color(tab) == (216, 208, 190) and middle_color(tab, below: 0.0) == (242, 102, 31)
  tab.click("Test 1")
  expect middle_color(tab) == (21, 57, 91)
}

test "with the dials at 0, both the plan and the orange line can be seen" {
  tab = open_barn()
  print_shape(tab, "Long wall")
  box = tab.bounding_box(css(".bed"))
  along = List.filled_by(8, i => {
    color = tab.color_at(css(".bed"), box.width * 0.52 + 2.0 * F64(i), box.height * 0.5)
    (color.r, color.g, color.b)
  })

  expect along.has((159, 222, 255)) and along.has((242, 102, 31))
}

test "the concrete is painted on the canvas, and again after the window changes size" {
  tab = open_barn()
  expect middle_color(tab) != (216, 208, 190)
  print_shape(tab, "Long wall")
  expect middle_color(tab) == (216, 208, 190)
  tab.resize(390, 800)
  wait(100ms)
  tab.resize(1280, 800)
  wait(100ms)
  expect middle_color(tab) == (216, 208, 190)
}

test "a draft is still there after a crooked cottage" {
  tab = open_barn()
  draw(tab, "up right down")
  for button in ["Print the cottage", "Print anyway", "Back to the dials"] { tab.click(button) }
  expect tab.is_visible("north 1, east 1, south 1")
}

test "a draft and its Undo are kept, whichever screens are visited meanwhile" {
  set_time_limit(120s)
  detour: List<Text> = each(
    ["How to play", "Close"],
    ["New printer", "Start again"],
    ["Print the cottage", "Print anyway", "Back to the dials"],
    ["The lane", css("h3", text: "3. The Long Barn")],
    ["The lane", "Go to The Potting Shed", "Arch", "The lane", css("h3", text: "3. The Long Barn")],
  )

  tab = open_barn()
  draw(tab, "up right down")
  for target in detour { tab.click(target) }
  expect tab.is_visible("north 1, east 1, south 1")
  tab.click("Undo")
  expect tab.is_visible("north 1, east 1")
}

test "a call-out's built-in shapes are drawn, measured and charged with their lead-ins" {
  tab = open_orchard()
  expect tab.texts(css(".kit button .muted")) == ["10", "12", "10"]
  for (shape, path, cost) in [
    ("Hairpin", "south 2, east 3, north 2, west 3", 10),
    ("Long wall", "south 2, east 8", 10),
    ("Set square", "west 2, south 2, east 4, north 4", 12),
  ] {
    tab.click(shape)
    expect drawn(tab) == path
    tab.click("Print test for {cost}")
  }

  expect readings(tab)[..4] == ["exact", "4 west", "4 short", "8 east"]
  expect concrete_left(tab) == "4 of 36 left"
}
