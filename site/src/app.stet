import calls { CallError }
import ./page/game
import ./page/lane { Lane }
import ./page/workshop { Workshop }
import ./rules/jobs { Job }
import ./rules/par
import ./rules/sites { Paths }

// Nothing else on any screen writes to the saved game, so it can't get round the rules.
claim never uses Storage.set except [
  game.start_over,
  game.buy_test,
  game.turn_dial,
  game.print_cottage,
]

// No screen can get at an expert's path before it has been earned.
claim never uses Paths.expert_plan except [par.expert_path]

// The job is in the query string, so that Back works and any static host can serve the page.
view Home(job: Job? = none) at "/" {
  if job is some(chosen) { <Workshop job={chosen} key={chosen}/> } else { <Lane/> }
}

view Lost(_: CallError) at else { <Lane/> }
