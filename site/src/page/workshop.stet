// The screen for one job.
import icons { Icon }
import ./bench { Bench }
import ./dials { Dials }
import ./game
import ./tape { Tape }
import ./words
import ../rules/evidence
import ../rules/jobs { Job }
import ../rules/visit { Visit }

pub view Workshop(job: Job) {
  live visit = game.so_far.visit(job)

  task deliver_printer {
    run while @visit is none

    game.start_over(job)
  }

  <title>"{job.title} · The Crooked House Printer"</title>
  <main class="workshop">
    <header>
      <a class="button ghost" href="/"><Icon name={icons.arrow_left}/>"The lane"</a>
      <hgroup>
        <h1>{job.title}</h1>
        <p>{words.story(job)}</p>
      </hgroup>
    </header>
    if @visit is some(visit) { <Floor visit={visit}/> }
  </main>
}

view Floor(visit: Visit) {
  var printed = 1.0
  live surveys = evidence.surveys(visit)
  live job = visit.job

  // A test says nothing until it has finished printing.
  live read_count = if @printed < 1.0 { max(@surveys.size - 1, 0) } else { @surveys.size }
  live read = @surveys[..@read_count].map(survey => survey)
  live known = evidence.weigh(@job, @read)
  live doubt = evidence.doubt(@job, @read, @known, visit.dials)

  <div class="floor">
    <Bench visit={visit} surveys={@surveys} printed={edit @printed}/>
    <aside>
      <Hopper visit={visit}/>
      <Dials visit={visit} known={@known} doubt={@doubt} is_printing={@printed < 1.0}></Dials>
    </aside>
    <Tape surveys={@read} dials={visit.dials}/>
  </div>
}

view Hopper(visit: Visit) {
  live job = visit.job

  <section class="panel hopper" aria-label="Test concrete">
    <header>
      <h2>"Test concrete"</h2>
      <strong class="number">"{visit.concrete} of {@job.budget} left"</strong>
    </header>
    <div class="gauge" aria-hidden="true">
      for i in 0..@job.budget {
        <span class.full={i < visit.concrete} class.par={i == @job.budget - @job.par}></span>
      }
    </div>
    <small class="muted">"A test costs 1 for each square of its length. Par is {@job.par}."</small>
  </section>
}
