import test_tabs { BrowserTab, css }
import ./helpers { draw, open_job, print_shape, readings, tape_column }

with test_tabs

test "the tape lists each wall, what came out and what the dials predict" {
  faults = Faults { slack_across: 4, slack_along: 1, skew: -2, slip_across: 3, gearing: 1 }
  tab = open_job(:manor, faults)
  expect tab.is_visible("Each wall that you print is measured here.")

  print_shape(tab, "Long wall")
  tab.click("Draw another")
  draw(tab, "up up right down left enter")
  tab.type("Wrong gear", "1")
  tab.type("Skew", "-2")

  expect tape_column(tab, 1) == ["2A", "2B", "2C", "2D", "1A"]
  expect tape_column(tab, 2)
    == ["↑ north 2", "→ east 1", "↓ south 1, turning back", "← west 1, turning back", "→ east 8"]
  expect readings(tab) == ["2 long, 4 west", "1 long", "2 east", "3 short", "4 short"]
  expect tape_column(tab, 4)
    == ["2 long, 4 west ✓", "1 long ✓", "1 long, 2 east ✗", "1 long ✗", "8 long ✗"]
}
