import test_tabs { BrowserTab, css, role, wait }
import ./helpers {
  advice, draw, folly_faults, manor_faults, open_barn, open_job, open_orchard, open_shed,
  open_tested_folly, print_path, print_shape, readings, saved, scroll_to_foot, scrolled, set_dials,
  swipe, tested,
}
import ../rules/faults { Faults }

with test_tabs

test "the advice leads from the first test to a full diagnosis" {
  tab = open_barn()
  expect advice(tab).starts_with("Start with a test.") and tested(tab).is_empty()

  print_shape(tab, "Long wall")
  expect advice(tab).starts_with("The dials don’t explain test 1 yet.")
  expect tested(tab) == ["East–west slip"]

  tab.type("East–west slip", "2")
  expect advice(tab)
    == "The dials explain your tests, but 6 printers would lay the same walls. "
      + "East–west slack is still open, and the hairpin shows it up."

  print_shape(tab, "Hairpin")
  expect advice(tab).starts_with("The dials don’t explain test 2 yet.")
  tab.type("East–west slack", "3")
  expect advice(tab).ends_with("Go ahead!")
}

test "one square at the manor measures only the gear, and the advice counts the printers left" {
  tab = open_job(:manor, manor_faults)
  draw(tab, "right enter")
  expect readings(tab) == ["2 short"] and tested(tab) == ["Wrong gear"]
  tab.type("Wrong gear", "-2")
  expect advice(tab)
    == "The dials explain your tests, but 1,620 printers would lay the same walls. "
      + "East–west slack is still open, and the hairpin shows it up."
}

test "each dial says what it claims, and keeps its setting after a reload" {
  tab = open_job(:mill, Faults { slack_across: 1, skew: 1, gearing: 1 })
  tab.type("North–south slack", "1")
  tab.type("Skew", "-2")
  tab.type("Wrong gear", "2")
  tab.reload()
  expect tab.texts(css(".size")) == ["0", "1", "−2", "+2"]
  expect tab.texts(css(".dial small")) == [
    "Loses steps each time this motor turns back.",
    "Loses 1 step each time this motor turns back.",
    "Drifts 2 steps west on each square north.",
    "Makes every square 2 steps too long.",
  ]
}

test "a test settles nothing until it has printed" {
  tab = open_shed()
  tab.set_reduced_motion(false)
  draw(tab, "up right down enter")
  wait(500ms)
  expect tested(tab).is_empty() and advice(tab) == "Printing…"
  expect not tab.is_visible("1A") and tab.is_disabled("Print the cottage")
  wait(2s)
  expect tested(tab) == ["East–west slack", "North–south slack"]
  expect tab.is_visible("1A") and tab.is_enabled("Print the cottage")
}

test "the advice counts the faults that the dials name" {
  tab = open_job(:shed, Faults { slack_across: 2 })
  draw(tab, "right up left enter")
  tab.type("East–west slack", "2")
  tab.type("North–south slack", "1")
  expect advice(tab) == "The dials name 2 faults, but this printer has 1."
  tab.click("Print the cottage")
  expect tab.has_text(css("dialog"), "The dials name the wrong number of faults.")
}

test "the advice names a shape only while there's concrete for it" {
  tab = open_job(:barn, Faults { slack_across: 1, slip_across: 2 })
  tab.type("East–west slip", "2")
  for _ in 0..2 { print_shape(tab, "Long wall") }
  expect advice(tab).ends_with("the hairpin shows it up.")
  tab.click("Draw another")
  draw(tab, "right enter")
  expect advice(tab).ends_with("you can’t afford its built-in shape.")
}

test "a dial that's turned the other way says the opposite" {
  tab = open_job(:mill, Faults { slack_across: 1, skew: 1, gearing: 1 })
  tab.type("Skew", "1")
  tab.type("Wrong gear", "-1")
  expect tab.texts(css(".dial small"))[2..]
    == ["Drifts 1 step east on each square north.", "Makes every square 1 step too short."]
}

// All that's on the screen as each dial is tried, before and after a test that shows neither slack.
fn free_clues(faults: Faults) -> List<Text> {
  tab = open_job(:shed, faults)
  var screens = List<Text>()
  for keys in ["right up", "enter"] {
    draw(tab, keys)
    for dial in ["East–west slack", "North–south slack"] {
      for size in ["2", "5", "0"] {
        tab.type(dial, size)
        screens.push("{tab.screen()} {tab.count(css(".ready, .primary, .success, .warning"))}")
      }
    }
  }

  tab.close()
  screens
}

test "the screen gives away nothing about a fault that no test has paid for" {
  expect free_clues(Faults { slack_across: 2 }) == free_clues(Faults { slack_along: 5 })
}

test "at a call-out, a path of par length that muddles two faults doesn't earn the star" {
  tab = open_job(:orchard, Faults { slack_across: 2, slip_across: 1 })
  print_path(tab, [("left", 2), ("down", 2), ("right", 5)])
  expect readings(tab) == ["exact", "exact", "3 short"] and tab.is_visible("27 of 36 left")
  expect tested(tab) == ["Skew"]

  tab.type("East–west slack", "2")
  tab.type("East–west slip", "1")
  expect advice(tab)
    == "The dials explain your tests, but 2 printers would lay the same walls. "
      + "East–west slack is still open, and the hairpin shows it up."

  tab.click("Print the cottage")
  tab.click("Print anyway")
  expect tab.is_visible("Straight as a die!") and tab.is_visible(role(:img, "2 of 3 stars"))
}

test "the advice and the button count a built-in shape's lead-in" {
  tab = open_orchard()
  for squares in [8, 8, 5] { print_path(tab, [("down", 2), ("right", squares)]) }
  tab.type("East–west slack", "4")
  tab.type("Skew", "2")
  expect advice(tab)
    == "The dials explain your tests, but 6 printers would lay the same walls. "
      + "East–west slack is still open, and you can’t afford its built-in shape."

  tab.click("Hairpin")
  expect tab.is_disabled("Needs 10, and you have 9")
  draw(tab, "enter")
  expect tab.is_visible("9 of 36 left") and not tab.is_visible("Test 4")
}

test "a swipe up from a dial only scrolls, but a sideways drag or a tap turns it" {
  set_time_limit(120s)
  tab = open_tested_folly(390, 800)
  set_dials(tab, folly_faults)
  dial = "North–south slack"
  scroll_to_foot(tab, dial, 800)
  (track, before) = (tab.bounding_box(dial), scrolled(tab))
  middle = track.height / 2.0

  swipe(tab, dial, 3.0, middle, 0.0, -120.0)
  expect scrolled(tab) > before + 60.0
  expect tab.value(dial) == "4" and advice(tab).ends_with("Go ahead!")
  tab.reload()
  expect tab.value(dial) == "4" and advice(tab).ends_with("Go ahead!")

  scroll_to_foot(tab, dial, 800)
  swipe(tab, dial, track.width * 0.64, middle, track.width * 0.36, 0.0)
  expect tab.value(dial) == "6" and tab.texts(css(".size"))[1] == "6"
  tab.finger_down(dial, 3.0, middle)
  tab.finger_up()
  expect tab.value(dial) == "0" and tab.texts(css(".size"))[1] == "0"
}

// Each is the way that a finger goes, as its corners in pixels from where it lands.
const scrolling_swipes: List<List<(F64, F64)>> = [
  [(0.0, -120.0)],
  [(0.0, 90.0)],
  [(60.0, -90.0)],
  [(-76.0, -80.0)],
  [(12.0, 0.0), (12.0, -120.0)],
  [(0.0, -60.0), (-90.0, -60.0)],
]

test "no swipe that scrolls changes a dial, wherever on one it starts and however it wanders" {
  set_time_limit(120s)
  (width, height) = each((390, 800), (844, 390))
  tab = open_tested_folly(width, height)
  game = saved(tab)
  for dial in ["North–south slack", "Wrong gear"] {
    for share in [0.05, 0.5, 0.95] {
      for corners in scrolling_swipes {
        scroll_to_foot(tab, dial, height - 100)
        (track, before) = (tab.bounding_box(dial), scrolled(tab))
        (x, y) = (track.x + track.width * share, track.y + track.height / 2.0)
        tab.finger_down(dial, x - track.x, y - track.y)
        for (right, down) in corners {
          tab.finger_move(css("html"), x + right, y + down + scrolled(tab))
        }

        tab.finger_up()
        expect scrolled(tab) != before
        expect tab.value(dial) == "0" and saved(tab) == game
      }
    }
  }

  // The keys and the mouse still work on a dial that a swipe has passed over.
  tab.press_in("Wrong gear", "right")
  tab.click("North–south slack")
  expect tab.texts(css(".size")) == ["0", "3", "0", "0", "0", "+1"]
}

test "a second finger that lands on a dial while the page scrolls doesn't turn it" {
  tab = open_tested_folly(390, 800)
  scroll_to_foot(tab, "Wrong gear", 800)
  swiped = css(".dial small", text: "Makes every square too long or too short.")
  tab.finger_down(swiped, 20.0, 5.0)
  tab.finger_move(swiped, 20.0, -60.0)
  tab.finger_down("Wrong gear", 3.0, 12.0, finger: 2)
  for finger in [2, 1] { tab.finger_up(finger: finger) }
  expect tab.value("Wrong gear") == "0"
}

test "a dial follows a sideways drag before it's let go, and goes back if the touch is canceled" {
  tab = open_tested_folly(390, 800)
  dial = "East–west slack"
  scroll_to_foot(tab, dial, 800)
  track = tab.bounding_box(dial)
  tab.finger_down(dial, 8.0, 12.0)
  tab.finger_move(dial, track.width / 2.0, 16.0)
  expect tab.texts(css(".size"))[0] == "3"
  tab.cancel_touch()
  expect tab.texts(css(".size"))[0] == "0" and tab.value(dial) == "0"
}
