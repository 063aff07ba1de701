import ./faults { Faults }
import ./helpers { small_loop }

// Plays the shed, whose par is one small loop, and prints a cottage for each guess.
fn played(loops: Int, guesses: [Int]) -> Visit {
  var visit = Visit(:shed, Faults { slack_along: 4 })
  for _ in 0..loops { _ = visit.buy_test(small_loop()) }
  for guess in guesses {
    visit.turn_dial(:slack_along, guess)
    visit.print_cottage()
  }

  visit
}

expect stars(played(1, [3])).is_empty()
expect stars(played(1, [4])) == Star.all
expect stars(played(2, [4])) == [:true_cottage, :first_try]
expect stars(played(1, [3, 4])) == [:true_cottage, :within_par]
expect stars(played(0, [4])) == [:true_cottage, :first_try]

test "a new printer starts afresh, and the job keeps its stars" {
  var progress = Progress()
  progress.visits[:shed] = played(1, [])
  progress.turn_dial(:shed, :slack_along, 4)
  progress.print_cottage(:shed)
  progress.start(:shed, 1)
  progress.print_cottage(:shed)
  expect progress.best_stars(:shed) == 3 and progress.best_stars(:barn) == 0
  expect progress.visit(:shed)?.concrete == 30
}

test "a job that hasn't been started can't be tested, dialed or built" {
  var progress = Progress()
  expect not progress.buy_test(:shed, small_loop())
  progress.turn_dial(:shed, :slack_along, 4)
  progress.print_cottage(:shed)
  expect progress == Progress()
}
