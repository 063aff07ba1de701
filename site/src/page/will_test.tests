import test_tabs { BrowserTab, css, open_tab, wait }
import ./helpers {
  advice, draw, folly_path, only_text, open_barn, open_job, orchard_faults, print_shape, saved,
  tested,
}
import ../rules/faults { Faults }

with test_tabs

const no_dial = "No new dial is sure to be tested."

// The line has to be a status, and to be there even when it's blank, for a screen reader to hear
// it.
fn line(tab: BrowserTab) -> Text { only_text(tab, ".will-test[role=status]") }

test "the line follows the keys, Undo and Clear, and costs and saves nothing" {
  tab = open_job(:lodge, Faults { slack_across: 3, skew: -1 })
  before = saved(tab)
  expect line(tab) == ""
  draw(tab, "right")
  expect line(tab) == no_dial
  draw(tab, "up")
  expect line(tab) == "Will test: Skew"
  draw(tab, "left")
  expect line(tab) == "Will test: East–west slack, Skew"
  tab.click("Undo")
  expect line(tab) == "Will test: Skew"
  tab.click("Clear")
  expect line(tab) == "" and tab.is_visible("24 of 24 left")
  expect saved(tab) == before
}

test "the line ignores the dials and hovering, and leaves out what's already tested" {
  tab = open_barn()
  draw(tab, "right right right right")
  expect line(tab) == no_dial

  // A click here would make the wall long enough to slip.
  bed = tab.bounding_box(css("#bed"))
  tab.point_at(css("#bed"), bed.width * 0.85, bed.height * 0.72)
  expect line(tab) == no_dial

  draw(tab, "right")
  always(
    () => line(tab) == "Will test: East–west slip",
    () => {
      tab.type("East–west slack", "4")
      tab.type("East–west slip", "1")
      tab.hover(css("#bed"))
    },
  )

  tab.click("Print test for 5")
  expect tested(tab) == ["East–west slip"] and line(tab) == ""
  tab.click("Long wall")
  expect line(tab) == no_dial
  tab.click("Hairpin")
  expect line(tab) == "Will test: East–west slack"
  tab.click("Test 1")
  expect line(tab) == ""
}

test "the line is blank for a lone peg, and follows a drag before it's let go" {
  tab = open_barn()
  bed = tab.bounding_box(css("#bed"))
  tab.hover(css("#bed"))
  tab.pointer_down()
  expect tab.is_visible("Now pick the next peg") and line(tab) == ""
  tab.point_at(css("#bed"), bed.width * 0.9, bed.height * 0.5)
  expect line(tab) == "Will test: East–west slip"
}

test "the line shows for a path that costs more than is left" {
  tab = open_barn()
  for _ in 0..2 { print_shape(tab, "Long wall") }
  tab.click("New test")
  draw(tab, "right enter")
  tab.click("Hairpin")
  expect tab.is_disabled("Needs 8, and you have 7") and line(tab) == "Will test: East–west slack"
}

test "the line is blank until a test has finished printing" {
  tab = open_barn()
  tab.set_reduced_motion(false)
  print_shape(tab, "Long wall")
  tab.click("Hairpin")
  wait(1500ms)
  expect advice(tab) == "Printing…" and line(tab) == ""
  wait(1s)
  expect line(tab) == "Will test: East–west slack"
}

test "the line keeps up with another window's test, and with a new printer" {
  first = open_barn()
  draw(first, "right right right right right up left")
  expect line(first) == "Will test: East–west slack, East–west slip"
  second = open_tab("/?job=barn")
  print_shape(second, "Long wall")
  expect first.is_visible("16 of 24 left") and line(first) == "Will test: East–west slack"

  sender = if each(false, true) { second } else { first }
  sender.click("New printer")
  sender.click("Start again")
  expect line(first) == "Will test: East–west slack, East–west slip"
}

test "at a call-out, the line counts every wall from the stake, a lead-in too" {
  tab = open_job(:orchard, each(orchard_faults, Faults { slack_across: 1, slip_across: 3 }))
  draw(tab, "right right right")
  expect line(tab) == no_dial
  tab.click("Clear")
  draw(tab, "down down right right right right right down left")
  expect line(tab) == "Will test: East–west slack, Skew, East–west slip"

  // Only the lead-in runs south, which is what shows the skew.
  tab.click("Long wall")
  expect line(tab) == "Will test: Skew, East–west slip" and tab.is_visible("36 of 36 left")
}

test "the line can name all six dials, with none cut off, and without moving anything" {
  set_time_limit(120s)
  tab = open_tab("/?job=folly")
  tab.resize(each(390, 1280), 800)
  fixed = css("#bed, .will-test, .site-note")
  before = tab.bounding_boxes(fixed)
  draw(tab, "down")
  expect line(tab) == "Will test: Skew, Wrong gear" and tab.bounding_boxes(fixed) == before
  tab.click("Clear")
  draw(tab, folly_path)
  expect line(tab)
    == "Will test: East–west slack, North–south slack, Skew, East–west slip, North–south slip, "
      + "Wrong gear"
  expect tab.bounding_boxes(fixed) == before

  (bed, text) = (tab.bounding_box(css("#bed")), tab.bounding_box(css(".will-test span")))
  expect bed.y + bed.height <= text.y
    and text.y + text.height <= tab.bounding_box(css(".site-note")).y
  expect not tab.overflows_horizontally(css(".will-test span"))
  expect not tab.overflows_horizontally(css("html"))
}
