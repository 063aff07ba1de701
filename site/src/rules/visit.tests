import json
import ./helpers { small_loop }
import ./route { Peg }
import ./walls { Wall }

fn shed() -> Visit { Visit(:shed, Faults { slack_along: 4 }) }

test "the last of the concrete can be spent, and no more" {
  var visit = shed()
  long = Route.centered([Wall(:east, 12), Wall(:north, 1)])
  expect visit.buy_test(long) and visit.buy_test(long) and visit.concrete == 4
  expect not visit.buy_test(Route.centered([Wall(:east, 5)]))
  expect not visit.buy_test(Route(Peg { x: 0, y: 0 }))
  expect visit.buy_test(small_loop()) and visit.concrete == 0 and visit.tests.size == 3
}

test "a test prints the same after the dials are turned and a cottage is built" {
  var visit = shed()
  _ = visit.buy_test(small_loop())
  visit.turn_dial(:slack_along, 3)
  visit.print_cottage()
  _ = visit.buy_test(small_loop())
  expect visit.flaws(each(0, 1)) == [Flaw {}, Flaw {}, Flaw {}, Flaw { extra: -4 }]
}

test "only a suspect's dial turns, and only within its range" {
  var visit = shed()
  visit.turn_dial(:skew, 1)
  visit.turn_dial(:slack_across, 7)
  visit.turn_dial(:slack_along, 6)
  expect visit.dials == Faults { slack_along: 6 }
}

test "the inspector names the dials that the cottage was printed with" {
  var visit = shed()
  visit.turn_dial(:slack_across, 4)
  visit.print_cottage()
  visit.turn_dial(:slack_across, 0)
  expect visit.wrong_dials() == [:slack_across, :slack_along]
}

test "a finished job can't be changed" {
  var visit = shed()
  visit.turn_dial(:slack_along, 4)
  visit.print_cottage()
  finished = copy visit
  visit.turn_dial(:slack_along, 1)
  visit.print_cottage()
  expect not visit.buy_test(small_loop())
  expect visit.is_finished() and visit == finished
}

test "a saved visit reads back, unless it breaks the rules" {
  var visit = shed()
  _ = visit.buy_test(small_loop())
  saved = json.encode(visit)
  expect json.try_decode<Visit>(saved) == visit
  expect json.try_decode<Visit>(saved.replace(`"concrete":26`, `"concrete":30`)) is none
  expect json.try_decode<Visit>(saved.replace(`"skew":0`, `"skew":1`)) is none
}

test "a call-out charges only for a test from its stake that touches no obstacle" {
  var visit = Visit(:orchard, Faults { slack_across: 4, skew: 2 })
  stake = Peg { x: 4, y: 3 }
  expect not visit.buy_test(Route.from_walls(stake, [Wall(:east, each(4, 5))]))
  expect not visit.buy_test(Route.from_walls(Peg { x: 5, y: 3 }, [Wall(:west, 1)]))
  expect visit.concrete == 36
  expect visit.buy_test(Route.from_walls(stake, [Wall(:east, 3)])) and visit.concrete == 33
}
