import test_tabs { css, role }
import ./helpers { draw, open_job }
import ../rules/faults { Faults }

with test_tabs

test "the manual opens over a draft, and leaves it as it was" {
  tab = open_job(:shed, Faults { slack_along: 2 })
  draw(tab, "up up")
  tab.click("How to play")
  expect tab.count(css("dialog figure canvas")) == 4
  tab.press("escape")
  expect not tab.is_visible(role(:dialog)) and tab.is_visible("north 2")
}

test "a new printer asks first, and then clears the tests and the dials" {
  tab = open_job(:shed, Faults { slack_along: 2 })
  draw(tab, "up right down enter")
  tab.type("North–south slack", "2")
  tab.click("New printer")
  tab.click("Keep this one")
  expect tab.is_visible("27 of 30 left")

  tab.click("New printer")
  tab.click("Start again")
  expect tab.is_visible("30 of 30 left") and tab.is_visible("Nothing drawn")
  expect tab.texts(role(:tab)) == ["New test"] and tab.texts(css(".size")) == ["0", "0"]
}
