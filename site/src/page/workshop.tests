import test_tabs { css, open_tab, role }
import ./helpers {
  advice, draw, open_job, open_shed, print_shape, readings, save, saved, saved_game, set_dials,
  severe_faults,
}
import ../rules/faults { Faults }

with test_tabs

test "the manual opens over a draft, and leaves it as it was" {
  tab = open_shed()
  draw(tab, "up up")
  tab.click("How to play")
  expect tab.count(css("dialog figure canvas")) == 4
  expect tab.has_text(role(:dialog), "Every test starts at the flagged stake")
  expect tab.has_text(role(:dialog), "the line under the bed names the dials")
  tab.press("escape")
  expect not tab.is_visible(role(:dialog)) and tab.is_visible("north 2")
}

test "a new printer asks first, and then clears the tests and the dials" {
  tab = open_shed()
  draw(tab, "up right down enter")
  tab.type("North–south slack", "2")
  tab.click("New printer")
  expect tab.has_text(role(:dialog), "Its faults are drawn afresh")
  tab.click("Keep this one")
  expect tab.is_visible("27 of 30 left")

  tab.click("New printer")
  tab.click("Start again")
  expect tab.is_visible("30 of 30 left") and tab.is_visible("Nothing drawn")
  expect tab.texts(role(:tab)) == ["New test"] and tab.texts(css(".size")) == ["0", "0"]
}

test "a new printer has faults of its own" {
  tab = open_job(:manor, Faults {
    slack_across: 1,
    slack_along: 1,
    skew: 1,
    slip_along: 1,
    gearing: 1,
  })

  var games = Set<Text?>()
  for _ in 0..3 {
    tab.click("New printer")
    tab.click("Start again")
    games.add(saved(tab))
  }

  expect games.size == 3
}

test "playing another job, and sending for its new printer, leaves the first as it was" {
  tab = open_shed()
  draw(tab, "up right down enter")
  tab.type("North–south slack", "5")

  tab.click("The lane")
  tab.click(css("h3", text: "3. The Long Barn"))
  draw(tab, "right enter")
  tab.type("East–west slack", "1")
  tab.click("New printer")
  tab.click("Start again")

  tab.visit("/?job=shed")
  expect tab.is_visible("27 of 30 left") and tab.texts(css(".size")) == ["0", "5"]
  tab.click("Draw another")
  draw(tab, "down left up enter")
  expect readings(tab) == ["exact", "exact", "2 short", "exact", "exact", "2 short"]
}

test "two windows take turns at different jobs, and neither loses a charge" {
  shed = open_shed()
  barn = open_tab("/?job=barn")
  barn.click("Long wall")
  draw(shed, "up right down enter")
  barn.click("Print test for 8")
  shed.type("North–south slack", "2")
  barn.type("East–west slip", "3")

  shed.reload()
  barn.reload()
  expect shed.is_visible("27 of 30 left") and shed.texts(css(".size")) == ["0", "2"]
  expect barn.is_visible("16 of 24 left") and barn.texts(css(".size")) == ["0", "3"]
}

test "one spiral of par length measures all six suspects at the manor" {
  tab = open_job(:manor, severe_faults)
  draw(tab, "right right right right right up up up up up left down enter")
  expect readings(tab) == ["7 long", "9 long, 10 west", "3 short", "2 long, 2 east"]
  expect tab.count(css(".dial .badge")) == 6

  set_dials(tab, severe_faults)
  tab.click("Print the cottage")
  expect tab.is_visible(role(:img, "3 of 3 stars")) and tab.is_visible("Next: Pippin Orchard")
}

test "a job can be finished with no concrete left" {
  tab = open_job(:barn, Faults { slack_across: 1, slip_across: 2 })
  for _ in 0..3 { print_shape(tab, "Long wall") }
  tab.type("East–west slip", "2")
  tab.type("East–west slack", "1")
  expect tab.has_text(
    css(".advice"),
    "East–west slack is still open, and there’s no concrete left.",
  )
  tab.click("Print the cottage")
  tab.click("Print anyway")
  expect tab.is_visible(role(:img, "2 of 3 stars"))
}

test "a saved game that can't be read gives way to a new one" {
  tab = open_shed()
  save(tab, saved_game([], as_written: [`["shed", {"concrete": 999}]`]))
  tab.reload()
  expect tab.is_visible("30 of 30 left")
}

test "the game goes on if the browser can't save it" {
  tab = open_shed()
  tab.set_storage_full(true)
  draw(tab, "up right down enter")
  expect tab.is_visible("27 of 30 left") and tab.is_visible("Test 1")
}

test "nothing that's clicked or typed at random makes the page panic" {
  set_time_limit(120s)
  tab = open_job(:mill, Faults { slack_along: 2, skew: 1, gearing: -1 })
  draw(tab, "up right down enter")
  tab.run_random_steps(60)
}

test "a new printer isn't held up by the old one's test" {
  tab = open_shed()
  tab.set_reduced_motion(false)
  print_shape(tab, "Hairpin")
  expect advice(tab) == "Printing…"
  tab.click("New printer")
  tab.click("Start again")
  expect tab.has_text(css(".advice"), "Start with a test.") and tab.is_enabled("Print the cottage")
}

test "the page says that it's printing only while it has a test to print" {
  set_time_limit(120s)
  tab = open_shed()
  tab.set_reduced_motion(false)
  tab.set_frame_rate(4)
  sender = if each(false, true) { open_tab("/?job=shed") } else { tab }
  always(
    () => tab.texts(css(".advice")) != ["Printing…"] or tab.is_visible("Test 1"),
    () => {
      for _ in 0..2 {
        print_shape(tab, "Hairpin")
        expect advice(tab) == "Printing…"
        sender.click("New printer")
        sender.click("Start again")
      }
    },
  )
}

test "nothing that's done at random at a call-out makes the page panic" {
  set_time_limit(120s)
  tab = open_job(:orchard, Faults { slack_across: 2, skew: 1 })
  draw(tab, "down right right right right right up enter")
  tab.run_random_steps(60)
}
