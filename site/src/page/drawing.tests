import test_tabs { BrowserTab, css, role }
import ./helpers { draw, drawn, open_job, open_orchard, open_shed }
import ../rules/faults { Faults }

with test_tabs

// Where a peg is on the canvas, whose 760 by 460 units have 50 to a square.
fn pixel(tab: BrowserTab, x: Int, y: Int) -> (F64, F64) {
  scale = tab.bounding_box(css("#bed")).width / 760.0
  ((80.0 + 50.0 * F64(x)) * scale, (430.0 - 50.0 * F64(y)) * scale)
}

fn point(tab: BrowserTab, x: Int, y: Int) {
  (left, top) = pixel(tab, x, y)
  tab.point_at(css("#bed"), left, top)
}

fn drag(tab: BrowserTab, pegs: [(Int, Int)]) {
  for i, (x, y) in pegs {
    point(tab, x, y)
    if i == 0 { tab.pointer_down() }
  }

  tab.pointer_up()
}

test "a drag draws walls, dragging back rubs them out, and Undo takes back a whole drag" {
  tab = open_shed()
  drag(tab, [(1, 1), (6, 1), (4, 1), (4, 3)])
  expect drawn(tab) == "east 3, north 2"
  drag(tab, [(4, 3), (2, 3), (2, 8)])
  expect drawn(tab) == "east 3, north 2, west 2, north 5"
  tab.click("Undo")
  expect drawn(tab) == "east 3, north 2"
}

test "clicks draw from peg to peg, and hovering draws nothing" {
  tab = open_shed()
  drag(tab, [(2, 2)])
  point(tab, 9, 7)
  expect drawn(tab) == "Now pick the next peg"
  drag(tab, [(7, 1)])
  expect drawn(tab) == "east 5, south 1"
}

test "a second finger is ignored, and a touch that's canceled leaves the draft as it was" {
  tab = open_shed()
  (from, to, other) = (pixel(tab, 1, 1), pixel(tab, 4, 1), pixel(tab, 9, 6))
  tab.finger_down(css("#bed"), from.0, from.1)
  tab.finger_down(css("#bed"), other.0, other.1, finger: 2)
  tab.finger_move(css("#bed"), other.0, other.1 + 60.0, finger: 2)
  tab.finger_up(finger: 2)
  tab.finger_move(css("#bed"), to.0, to.1)
  expect drawn(tab) == "east 3"
  tab.cancel_touch()
  expect drawn(tab) == "Nothing drawn" and tab.is_disabled("Undo")
}

test "the keys draw as far as the edge of the bed, and Clear can be undone" {
  tab = open_shed()
  draw(tab, "right down down down left")
  expect drawn(tab) == "east 1, south 2, west 1"
  tab.click("Clear")
  expect drawn(tab) == "Nothing drawn"
  draw(tab, "backspace backspace")
  expect drawn(tab) == "east 1, south 2"
}

// What a screen reader is told about obstacles.
fn warnings(tab: BrowserTab) -> List<Text> {
  tab.texts(role(:status)).filter(text => text.contains("in the way"))
}

test "at a call-out, keys and clicks lead from the stake, and stop before an obstacle" {
  tab = open_orchard()
  draw(tab, "right right right")
  expect warnings(tab) == []
  draw(tab, "right right")
  expect drawn(tab) == "east 3" and warnings(tab) == ["Something is in the way: a well."]
  expect tab.is_visible("Something is in the way: a well.") and tab.is_enabled("Print test for 3")

  tab.click("Clear")
  expect drawn(tab) == "Nothing drawn" and warnings(tab) == []
  drag(tab, [(9, 3)])
  expect drawn(tab) == "east 3" and warnings(tab) == ["Something is in the way: a well."]
  expect tab.is_visible("36 of 36 left")
}

test "the warning goes once the path has changed, and a key that was stopped isn't a step to undo" {
  (change, path) = each(("Undo", "west 1"), ("Long wall", "south 2, east 8"))
  tab = open_orchard()
  draw(tab, "left left left")
  expect drawn(tab) == "west 2" and warnings(tab) == ["Something is in the way: a tree."]
  tab.click(change)
  expect drawn(tab) == path and warnings(tab) == []
}

test "a drag can be led round an obstacle, but a shaky click doesn't go round by itself" {
  tab = open_orchard()
  (left, top) = pixel(tab, 8, 1)
  tab.point_at(css("#bed"), left, top)
  tab.pointer_down()
  tab.point_at(css("#bed"), left + 2.0, top)
  expect drawn(tab) == "east 3" and warnings(tab).size == 1
  point(tab, 7, 1)
  point(tab, 9, 1)
  tab.pointer_up()
  expect drawn(tab) == "east 3, south 2, east 2" and warnings(tab) == []
}

test "a right click draws nothing, and a path that's deleted comes back without its warning" {
  tab = open_job(:meadow, Faults { slack_along: 4, slip_along: 2 })
  draw(tab, "right up up")
  expect drawn(tab) == "east 1, north 1"
  expect warnings(tab) == ["Something is in the way: a haystack."]
  tab.right_click(css("#bed"))
  expect drawn(tab) == "east 1, north 1"
  draw(tab, "delete")
  expect drawn(tab) == "Nothing drawn"
  draw(tab, "backspace")
  expect drawn(tab) == "east 1, north 1" and warnings(tab) == [] and tab.is_visible("34 of 34 left")
}

test "an obstacle right beside the stake leaves nothing to print" {
  tab = open_job(:quarry, Faults { slip_across: 2, gearing: -1 })
  draw(tab, "up")
  expect warnings(tab) == ["Something is in the way: a rock."] and tab.is_disabled("Print test")
}
