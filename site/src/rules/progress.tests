import ./faults { Faults }
import ./helpers { small_loop }
import ./kit
import ./walls { Wall }

// Plays the shed, whose par is one small loop, and prints a cottage for each guess.
fn played(loops: Int, guesses: [Int]) -> Visit {
  var visit = Visit(:shed, Faults { slack_along: 4 })
  for _ in 0..loops { _ = visit.buy_test(small_loop()) }
  for guess in guesses {
    visit.turn_dial(:slack_along, guess)
    visit.print_cottage()
  }

  visit
}

expect stars(played(1, [3])).is_empty()
expect stars(played(1, [4])) == Star.all
expect stars(played(2, [4])) == [:true_cottage, :first_try]
expect stars(played(1, [3, 4])) == [:true_cottage, :within_par]
expect stars(played(0, [4])) == [:true_cottage, :first_try]
expect stars(played(1, [2, 3, 4])) == [:true_cottage, :within_par]

// Prints one test, and then a cottage with the right dials.
fn solved(job: Job, faults: Faults, plan: [Wall]) -> Visit {
  var visit = Visit(job, faults)
  _ = visit.buy_test(Route.centered(plan))
  for fault in Fault.all { visit.turn_dial(fault, faults.size(fault)) }
  visit.print_cottage()
  visit
}

test "one square over par loses its star" {
  faults = Faults { slack_across: 4, skew: -1 }
  at_par = solved(:lodge, faults, [Wall(:east, 1), Wall(:north, 1), Wall(:west, 1)])
  over = solved(:lodge, faults, [Wall(:east, 2), Wall(:north, 1), Wall(:west, 1)])
  expect stars(at_par) == Star.all
  expect stars(over) == [:true_cottage, :first_try]
}

test "one other printer that fits loses the star for par" {
  // The last wall is 3 steps short, which could be 2 + 1 or 1 + 2. At 2 short, it has to be 1 + 1.
  muddled: List<Wall> = [Wall(:west, 1), Wall(:north, 1), Wall(:east, 5)]
  expect stars(solved(:barn, Faults { slack_across: 2, slip_across: 1 }, muddled))
    == [:true_cottage, :first_try]
  expect stars(solved(:barn, Faults { slack_across: 1, slip_across: 1 }, muddled)) == Star.all
}

test "a new printer starts afresh, and the job keeps its stars" {
  var progress = Progress()
  progress.visits[:shed] = played(1, [])
  progress.turn_dial(:shed, :slack_along, 4)
  expect progress.print_cottage(copy progress.visits[:shed])
  expect progress.start(:shed, progress.visit(:shed), 1)
  expect progress.print_cottage(copy progress.visits[:shed])
  expect progress.best_stars(:shed) == 3 and progress.best_stars(:barn) == 0
  expect progress.visit(:shed)?.concrete == 30
}

test "a job that hasn't been started can't be tested, dialed or built" {
  var progress = Progress()
  expect not progress.buy_test(played(0, []), small_loop())
  progress.turn_dial(:shed, :slack_along, 4)
  expect not progress.print_cottage(played(0, []))
  expect progress == Progress()
}

// A game in which every job has a printer, a test and some stars.
fn game_in_progress() -> Progress {
  var progress = Progress()
  for job in Job.all {
    var visit = Visit(job, lineup.pick_printer(job, 1))
    route = if job.is_call_out() { kit.lay(job, kit.shapes_for(job)[0]) } else { small_loop() }
    if not visit.buy_test(route) { panic("the test was refused") }
    progress.visits[job] = visit
    progress.best[job] = 1 + Int(job) % 3
  }

  progress
}

const whole_game = game_in_progress()

// Changes one letter or digit of some JSON, wherever `place` falls among them.
fn garbled(text: Str, place: Size) -> Text {
  places = List.filled_by(text.size, i => i).filter(i => text[i] is 'a'..='z' | '0'..='9')
  at = places[place % places.size]
  "{text[..at]}{if text[at].is_digit() { "7" } else { "z" }}{text[at + 1..]}"
}

test "damage to one job's visit or stars loses nothing else" (
  damaged: Job,
  is_visit: Bool,
  place: u16,
) {
  entry = if is_visit {
    json.encode((damaged, whole_game.visits[damaged]))
  } else {
    json.encode((damaged, whole_game.best[damaged]))
  }

  text = json.encode(whole_game)
  expect text.contains(entry)
  kept = Progress.read(text.replace(entry, garbled(entry, place))) else Progress()
  for job in Job.all {
    if job != damaged or not is_visit { expect kept.visit(job) == whole_game.visit(job) }
    if job != damaged or is_visit { expect kept.best_stars(job) == whole_game.best_stars(job) }
  }
}

expect Progress.read(json.encode(whole_game)) == whole_game

test "a saved game needn't have both its parts" {
  expect Progress.read(`{"best": [["barn", 2]]}`)?.best_stars(:barn) == 2
  text = json.fill(`{"visits": [["shed", ?]]}`, played(1, []))
  expect Progress.read(text)?.visit(:shed) == played(1, [])
}

test "a visit that's saved under another job's name is left out" {
  text = json.fill(`{"visits": [["barn", ?]], "best": [["barn", 2]]}`, played(1, []))
  kept = Progress.read(text) else Progress()
  expect kept.visits.is_empty() and kept.best_stars(:barn) == 2
}
