import json
import test_tabs { css, open_tab }
import ./helpers { open_job }
import ../rules/faults { Faults }
import ../rules/shapes { Shape }
import ../rules/visit { Visit }

with test_tabs

test "opening a job keeps the tests that another window has paid for, even if it missed them" {
  var played = Visit(:barn, Faults { slack_across: 1, slip_across: 2 })
  _ = played.buy_test(Route.centered(Shape.hairpin.walls()))

  // A tab that's frozen in the background doesn't hear of other windows' saves.
  tab = open_tab("/")
  tab.store(
    :local,
    "crooked-house",
    json.fill(`{"visits": [["barn", ?]]}`, played),
    is_heard: false,
  )
  tab.click(css("h3", text: "3. The Long Barn"))
  expect tab.is_visible("16 of 24 left") and tab.is_visible("Test 1")
}

test "a yes about one printer doesn't print a cottage on the one that replaced it" {
  tab = open_job(:shed, Faults { slack_along: 2 })
  tab.type("North–south slack", "2")
  tab.click("Print the cottage")

  other = open_tab("/?job=shed")
  other.click("New printer")
  other.click("Start again")
  tab.click("Print anyway")
  expect not tab.is_visible("Still seasick")
  expect other.is_visible("30 of 30 left") and other.count(css(".dial .warning")) == 0
}
