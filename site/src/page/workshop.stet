// The screen for one job.
import icons { Icon }
import ./bench { Bench }
import ./game
import ./words
import ../rules/jobs { Job }

pub view Workshop(job: Job) {
  live visit = game.so_far.visit(job)

  task deliver_printer {
    run while @visit is none

    game.start_over(job)
  }

  <title>"{job.title} · The Crooked House Printer"</title>
  <main class="workshop">
    <header>
      <a class="button ghost" href="/"><Icon name={icons.arrow_left}/>"The lane"</a>
      <hgroup>
        <h1>{job.title}</h1>
        <p>{words.story(job)}</p>
      </hgroup>
    </header>
    if @visit is some(visit) { <Bench visit={visit}/> }
  </main>
}
