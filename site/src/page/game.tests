import json
import test_tabs { css, open_tab, role }
import ./helpers {
  Move, draw, open_barn, open_saved, open_shed, orchard_faults, prepare, print_shape, readings,
  save, saved, saved_game, visit_after,
}
import ../rules/faults { Faults }
import ../rules/route { Peg }
import ../rules/shapes { Shape }
import ../rules/walls { Wall }

with test_tabs

test "opening a job keeps the tests that another window has paid for, even if it missed them" {
  hairpin = Route.centered(Shape.hairpin.walls())
  played = visit_after(:barn, Faults { slack_across: 1, slip_across: 2 }, [hairpin])
  tab = open_tab("/")
  save(tab, saved_game([played]), is_heard: false)
  tab.click(css("h3", text: "3. The Long Barn"))
  expect tab.is_visible("16 of 24 left") and tab.is_visible("Test 1")
}

test "a yes about one printer doesn't print a cottage on the one that replaced it" {
  tab = open_shed()
  tab.type("North–south slack", "2")
  tab.click("Print the cottage")

  other = open_tab("/?job=shed")
  other.click("New printer")
  other.click("Start again")
  tab.click("Print anyway")
  expect not tab.is_visible("Still seasick")
  expect other.is_visible("30 of 30 left") and other.count(css(".dial .warning")) == 0
}

test "a move that can't be taken back is made only on the job that the player saw" {
  set_time_limit(120s)
  move = each(Move.all)
  tab = open_shed()
  button = prepare(tab, move)

  // A window can be overtaken if it misses a save, or while it's asking a question.
  is_heard = move is :print_anyway | :start_again and each(false, true)
  theirs = visit_after(:shed, Faults { slack_across: 5 }, [Route.centered(Shape.arch.walls())])
  save(tab, saved_game([theirs]), is_heard: is_heard)

  tab.click(button)
  now = json.decode<Progress>(saved(tab) else panic("nothing is saved"))
  expect now.visit(:shed) == theirs and tab.is_visible("22 of 30 left")
  expect tab.is_visible("Another window has changed this job, so nothing was done.")
}

test "a damaged job starts afresh, and the stars and the other jobs are kept" {
  tab = open_shed()
  draw(tab, "up right down enter")
  tab.type("North–south slack", "2")
  tab.click("Print the cottage")
  tab.click("Next: Skew-Whiff Lodge")

  text = saved(tab) else panic("nothing is saved")
  damaged = text.replace(`"concrete":24`, `"concrete":23`)
  save(tab, damaged)
  tab.reload()
  expect tab.is_visible("24 of 24 left") and tab.stored(:local, "crooked-house.replaced") == damaged
  tab.click("The lane")
  expect tab.count(role(:img, "3 of 3 stars")) == 1
  tab.click(css("h3", text: "1. The Potting Shed"))
  expect tab.is_visible("Straight as a die!")
}

// The barn with one test, just as it was saved before there were call-outs.
const old_barn = `["barn",{"job":"barn","faults":{"slack_across":3,"slack_along":0,"skew":0,`
  + `"slip_across":2,"slip_along":0,"gearing":0},"concrete":22,"tests":[{"start":{"x":8,"y":3},`
  + `"moves":["east","north"]}],"dials":{"slack_across":1,"slack_along":0,"skew":0,`
  + `"slip_across":0,"slip_along":0,"gearing":0},"attempts":[]}]`

test "a saved call-out whose test breaks its site's rules gets a new printer, and no more" {
  (x, wall, left) = each(
    (4, Wall(:east, 3), "33 of 36 left"),
    (4, Wall(:east, 4), "36 of 36 left"),
    (5, Wall(:north, 1), "36 of 36 left"),
  )

  route = Route.from_walls(Peg { x, y: 3 }, [wall])
  orchard = json.fill(
    `["orchard", {"job": "orchard", "faults": ?, "concrete": ?, "tests": [?], "dials": {}, "attempts": []}]`,
    orchard_faults,
    36 - route.length(),
    route,
  )

  text = saved_game([], best: [(:orchard, 2), (:shed, 3)], as_written: [orchard, old_barn])
  tab = open_saved(text, "/?job=orchard")
  expect tab.is_visible(left) and tab.is_visible("Test 1") == (left == "33 of 36 left")
  tab.click("The lane")
  expect tab.has_text(css(".job:has([aria-label='2 of 3 stars']) h3"), "Pippin Orchard")
  expect tab.has_text(css(".job:has([aria-label='3 of 3 stars']) h3"), "The Potting Shed")
  tab.click(css("h3", text: "3. The Long Barn"))
  expect tab.is_visible("22 of 24 left") and tab.is_visible("Test 1")
}

test "a game from before the call-outs opens whole, and the barn plays as it did" {
  tab = open_saved(saved_game([], best: [(:shed, 3)], as_written: [old_barn]), "/")
  expect tab.texts(css(".job:has([aria-label='3 of 3 stars']) h3")) == ["1. The Potting Shed"]
  expect tab.count(css("[aria-label='Call-outs'] [aria-label='0 of 3 stars']")) == 9

  tab.click(css("h3", text: "3. The Long Barn"))
  expect tab.is_visible("22 of 24 left") and tab.texts(css(".size")) == ["1", "0"]
  expect tab.is_visible("Test 1")
  tab.click("Long wall")
  expect tab.is_visible("east 8") and tab.is_enabled("Print test for 8")

  // The middle of the picture is the peg at (6, 4).
  tab.click("Clear")
  tab.click(css("#bed"))
  draw(tab, "down down down down down")
  expect tab.is_visible("south 4")
}

test "with storage full the page warns, and a reload refunds the test and keeps the faults" {
  tab = open_barn()
  tab.set_storage_full(true)
  print_shape(tab, "Long wall")
  expect readings(tab) == ["8 short"] and tab.is_visible("16 of 24 left")
  expect tab.has_text(role(:alert), "Your changes couldn't be saved on this device.")

  tab.reload()
  expect tab.is_visible("24 of 24 left") and tab.texts(role(:tab)) == ["New test"]
  print_shape(tab, "Long wall")
  expect readings(tab) == ["8 short"]
}

test "a saved game that isn't JSON is set aside without a word" {
  tab = open_saved("not a game", "/?job=barn")
  expect tab.is_visible("24 of 24 left") and not tab.is_visible(role(:alert))
  expect tab.stored(:local, "crooked-house.unread") == "not a game"
}
