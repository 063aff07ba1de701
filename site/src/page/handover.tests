import test_tabs { BrowserTab, css, open_tab, role, wait }
import ./helpers {
  draw, folly_path, open_job, print_path, readings, saved, set_dials, severe_faults,
}
import ../rules/faults { Faults }
import ../rules/lineup

with test_tabs

// The lodge, with a test of par length printed and the dials set to match it.
fn diagnosed_lodge() -> BrowserTab {
  tab = open_job(:lodge, Faults { slack_across: 4, skew: -1 })
  draw(tab, "right up left enter")
  tab.type("East–west slack", "4")
  tab.type("Skew", "-1")
  tab
}

test "a diagnosis within par earns three stars, and straightens the cottage in the lane" {
  tab = diagnosed_lodge()
  tab.click("Print the cottage")
  expect tab.is_visible(role(:img, "Skew-Whiff Lodge, standing straight"))
  expect tab.is_visible(role(:img, "3 of 3 stars"))
  expect tab.texts(css(".findings strong")) == ["East–west slack, 4", "Skew, −1"]
  expect tab.texts(css(".awards li"))[2] == "Proved with 3 squares of concrete, and par is 3"

  expect not tab.is_visible("See the expert’s path")

  tab.click("Next: The Long Barn")
  expect tab.is_visible("24 of 24 left") and tab.is_visible("East–west slip")
  tab.click("The lane")
  expect tab.is_visible("1 of 6 cottages stand straight")
  expect tab.count(role(:img, "A straight cottage")) == 1
  expect tab.has_text(css(".job:has([aria-label='3 of 3 stars']) h3"), "Skew-Whiff Lodge")
}

// README.md's example, which never looks at the printer's faults.
fn play_lodge_by_its_readings(tab: BrowserTab) {
  draw(tab, "right up left enter")
  [first, second, third] = readings(tab) else panic("there aren't three walls")
  expect tab.is_visible("21 of 24 left") and first == "exact"

  (drift, some(way)) = second.cut(' ') else panic("the second wall has no drift")
  (steps, some("short")) = third.cut(' ') else panic("the third wall isn't short")
  tab.type("Skew", if way == "west" { "-{drift}" } else { drift })
  tab.type("East–west slack", steps)
  expect tab.has_text(css(".advice"), "Go ahead!")
  tab.click("Print the cottage")
  expect tab.is_visible(role(:img, "3 of 3 stars"))
}

test "in a new game, the lodge can be played to three stars by its readings alone" {
  tab = open_tab("/")
  tab.set_reduced_motion(true)
  tab.click(css("h3", text: "2. Skew-Whiff Lodge"))
  play_lodge_by_its_readings(tab)
}

test "so it can with every printer that the lodge may have" {
  set_time_limit(120s)
  play_lodge_by_its_readings(open_job(:lodge, each(lineup.printers_for(:lodge))))
}

test "a dial that no test has measured is called a guess, and is the only one blamed" {
  tab = open_job(:lodge, Faults { slack_across: 4, skew: -1 })
  draw(tab, "right up enter")
  tab.type("Skew", "-1")
  tab.type("East–west slack", "3")
  tab.click("Print the cottage")
  expect tab.has_text(
    role(:dialog),
    "East–west slack is still a guess. A crooked cottage costs a star.",
  )
  tab.click("Print anyway")
  expect tab.has_text(css(".verdict"), "The worst corner is 1 step off the plan.")
  expect tab.texts(css(".findings strong")) == ["The dial for east–west slack"]
  expect tab.texts(css(".findings small"))
    == ["Every other course steps out, so the walls are ribbed."]
}

test "a doubtful diagnosis asks first, and a crooked cottage can be tried again" {
  tab = diagnosed_lodge()
  tab.type("East–west slack", "1")
  tab.click("Print the cottage")
  expect tab.has_text(role(:dialog), "The dials don’t explain test 1.")
  tab.click("Not yet")
  tab.click("Print the cottage")
  tab.click("Print anyway")
  expect tab.is_visible(role(:img, "Skew-Whiff Lodge, standing crooked"))
  expect tab.has_text(css(".verdict"), "The worst corner is 3 steps off the plan.")
  expect tab.texts(css(".findings strong")) == ["The dial for east–west slack"]

  tab.click("Back to the dials")
  tab.type("East–west slack", "4")
  expect tab.texts(css(".dial .warning")) == ["Not 1"]
  tab.click("Print the cottage")
  expect tab.is_visible(role(:img, "2 of 3 stars"))
  expect tab.texts(css(".awards li:not(.earned)"))
    == ["It took 2 cottages. Get it right first time for a star."]
}

// Whether the lodge's red roof is painted, a little above the middle of the picture.
fn has_roof(tab: BrowserTab) -> Bool {
  box = tab.bounding_box(css("canvas"))
  color = tab.color_at(css("canvas"), box.width * 0.45, box.height * 0.42)
  color.r > 160 and color.g < 120
}

test "the verdict waits for the printing, which can be skipped" {
  tab = diagnosed_lodge()
  tab.set_reduced_motion(false)
  tab.set_frame_rate(4)
  tab.click("Print the cottage")
  wait(2s)
  expect tab.is_visible("Course 4 of 14, with your corrections.")
  expect not tab.is_visible("Straight as a die!") and not has_roof(tab)
  tab.click("Skip to the end")
  wait(1s)
  expect tab.is_visible("Straight as a die!") and has_roof(tab)
}

test "a finished job stays finished until it's played again, and keeps its stars" {
  tab = diagnosed_lodge()
  tab.click("Print the cottage")
  tab.reload()
  tab.click("Play again, with faults drawn afresh")
  expect tab.is_visible("24 of 24 left") and tab.texts(css(".size")) == ["0", "0"]
  tab.click("The lane")
  expect tab.count(role(:img, "3 of 3 stars")) == 1
}

test "the inspector gives a large error in full, and blames each wrong dial" {
  // The far corner is 6 squares east and 5 north, so it's out by 6 × 4 for the gear and 5 for skew.
  tab = open_job(:mill, Faults { slack_along: 1, skew: 1, gearing: 2 })
  tab.type("North–south slack", "1")
  tab.type("Wrong gear", "-2")
  tab.click("Print the cottage")
  expect tab.has_text(
    role(:dialog),
    "You haven’t printed a test yet. A crooked cottage costs a star.",
  )
  tab.click("Print anyway")
  expect tab.has_text(css(".verdict"), "The worst corner is 29 steps off the plan.")
  expect tab.texts(css(".findings strong")) == ["The dial for skew", "The dial for wrong gear"]
  expect tab.texts(css(".findings small"))
    == ["The corners aren’t square.", "The cottage is the wrong size for its roof."]

  // That star has gone, so it's no longer at stake.
  tab.click("Back to the dials")
  tab.click("Print the cottage")
  expect tab.is_visible("You haven’t printed a test yet.")
}

test "the verdict says whether par was missed by concrete or by doubt" {
  (keys, why) = each(
    ("right right up left enter", "You used 4 squares of concrete. "),
    ("right up right enter", "Your tests left some doubt. "),
  )

  tab = open_job(:lodge, Faults { slack_across: 4, skew: -1 })
  draw(tab, keys)
  tab.type("East–west slack", "4")
  tab.type("Skew", "-1")
  tab.click("Print the cottage")
  if why.contains("doubt") { tab.click("Print anyway") }
  expect tab.is_visible(role(:img, "2 of 3 stars"))
  expect tab.has_text(css(".awards li:not(.earned)"), why)

  tab.click("The lane")
  expect tab.count(role(:img, "2 of 3 stars")) == 1
}

test "each crooked cottage is counted, and a dial is marked with its latest wrong setting" {
  tab = diagnosed_lodge()
  for wrong in ["1", "6"] {
    tab.type("East–west slack", wrong)
    tab.click("Print the cottage")
    tab.click("Print anyway")
    tab.click("Back to the dials")
    expect tab.texts(css(".dial .warning")) == ["Not {wrong}"]
  }

  tab.type("East–west slack", "4")
  tab.click("Print the cottage")
  expect tab.texts(css(".awards li:not(.earned)"))
    == ["It took 3 cottages. Get it right first time for a star."]
}

// The orchard, with a test of par length printed and the dials set to match it.
fn diagnosed_orchard() -> BrowserTab {
  tab = open_job(:orchard, Faults { skew: -1, slip_across: 2 })
  print_path(tab, [("down", 2), ("right", 5), ("down", 1), ("left", 1)])
  tab.type("Skew", "-1")
  tab.type("East–west slip", "2")
  tab
}

test "a call-out shows the expert's path only while its printer's cottage stands straight" {
  tab = diagnosed_orchard()
  expect readings(tab) == ["2 east", "2 short", "1 east", "exact"]
  expect tab.is_visible("27 of 36 left") and tab.count(css(".badge", text: "Tested")) == 3
  expect not tab.is_visible("See the expert’s path")

  tab.click("Print the cottage")
  expect tab.is_visible(role(:img, "3 of 3 stars"))
  before = saved(tab)
  tab.click("See the expert’s path")
  expect tab.is_visible(role(:img, "The expert’s path on the site"))
  expect tab.texts(css("dialog strong")) == ["south 2, east 5, south 1, west 1"]
  tab.click("Close")
  expect saved(tab) == before

  tab.click("Play again, with faults drawn afresh")
  expect tab.is_visible("36 of 36 left") and not tab.is_visible("See the expert’s path")
  tab.click("The lane")
  expect tab.texts(css(".job:has([aria-label='3 of 3 stars']) h3")) == ["1. Pippin Orchard"]
}

test "the expert's path closes if another window sends for a new printer" {
  tab = diagnosed_orchard()
  tab.click("Print the cottage")
  tab.click("See the expert’s path")
  open_tab("/?job=orchard").click("Play again, with faults drawn afresh")
  expect not tab.is_visible(role(:dialog)) and tab.is_visible("36 of 36 left")
}

test "the last call-out can be played to par, and leads back to the lane" {
  tab = open_job(:folly, severe_faults)
  draw(tab, "{folly_path} enter")
  set_dials(tab, severe_faults)
  tab.click("Print the cottage")
  expect tab.is_visible(role(:img, "3 of 3 stars")) and tab.is_visible("See the whole lane")
}
