// The first screen: a printer at work, and a lane of cottages that straighten as they're mended.
import ./game
import ./picture { Picture }
import ./playback
import ./stars { Stars }
import ./words
import ../pictures/scene
import ../pictures/sketch { Dot }
import ../rules/cottage
import ../rules/faults { Faults }
import ../rules/jobs { Job }

// These are only for show. A job's real faults are drawn when it starts.
table sample_faults(job: Job) -> Faults {
  :shed     => Faults { slack_across: 5 }
  :lodge    => Faults { slack_across: 3, skew: 2 }
  :barn     => Faults { slack_across: 1, slip_across: 2 }
  :corner   => Faults { slip_across: 2, slip_along: 1 }
  :mill     => Faults { slack_across: 4, slack_along: 3, gearing: -1 }
  :manor    => Faults { slack_across: 2, skew: 1, slip_across: 2, slip_along: 1 }
  :orchard  => Faults { slack_across: 4, skew: 2 }
  :meadow   => Faults { slack_along: 4, slip_along: 2 }
  :green    => Faults { slack_along: 3, slip_across: 2 }
  :quarry   => Faults { slip_across: 2, gearing: -1 }
  :farm     => Faults { slack_along: 2, skew: -2, slip_across: 1 }
  :copse    => Faults { slack_across: 3, skew: 1, slip_along: 2 }
  :stones   => Faults { slack_across: 2, slack_along: 4, slip_along: 1, gearing: 1 }
  :vicarage => Faults { slack_across: 5, skew: -1, slip_across: 1, slip_along: 2 }
  :folly    => Faults { slack_across: 3, slack_along: 2, skew: 2, slip_across: 1, slip_along: 2 }
}

pub view Lane() {
  <title>"The Crooked House Printer"</title>
  <Hero/>
  <main class="lane">
    <JobList title="Crooked Lane" listed={jobs.in_lane}/>
    <JobList title="Call-outs" listed={jobs.call_outs}/>
  </main>
}

view JobList(title: Str, listed: List<Job>) {
  <section aria-label={title}>
    <header>
      <h2>{title}</h2>
      <p class="muted">
        "{listed.count(job => is_mended(job))} of {listed.size} cottages stand straight"
      </p>
    </header>
    <ol>
      for i, job in listed key job { <li><JobCard job={job} number={i + 1}/></li> }
    </ol>
  </section>
}

fn is_mended(job: Job) -> Bool { game.so_far.best_stars(job) > 0 }

view Hero() {
  var done = 1.0
  live next_job = Job.all.first_where(job => not is_mended(job))
  live is_lane_straight = jobs.in_lane.all(job => is_mended(job))
  live faults = if @is_lane_straight {
    Faults {}
  } else {
    Faults { slip_across: 1, slack_along: 1 }
  }

  live built = cottage.build(cottage.design_for(:corner), @faults, Faults {})

  task print_once { await playback.play(9.0, share => @done = 0.2 + 0.8 * share) }

  <header class="hero">
    <Picture
      sketch={scene.draw(:lodge, @built, Dot(1500.0, 460.0), done: @done, middle: 0.68)}
      role="img"
      aria-label="A giant nozzle prints a {if @built.is_true { "straight" } else { "swaying" }} cottage"
    />
    <div class="pitch">
      <h1>"The " <span class="crooked">"Crooked"</span> " House Printer"</h1>
      <p>
        "A giant nozzle prints houses layer by layer, and lately they look seasick. "
        "Draw test paths, read the walls that come out, and find what’s wrong with it."
      </p>
      if @is_lane_straight {
        <p>
          <strong>
            "The whole lane stands straight. Every job’s faults are drawn afresh each time."
          </strong>
        </p>
      }
      if @next_job is some(job) {
        <a class="button primary" href="/?job={job.name}">"Go to {job.title}"</a>
      }
    </div>
  </header>
}

view JobCard(job: Job, number: Int) {
  live faults = if is_mended(job) { Faults {} } else { sample_faults(job) }
  live built = cottage.build(cottage.design_for(job), @faults, Faults {})

  <a class="job" href="/?job={job.name}">
    <Picture
      sketch={scene.draw(job, @built, Dot(380.0, 250.0))}
      role="img"
      aria-label={if @built.is_true { "A straight cottage" } else { "A crooked cottage" }}
    />
    <div class="caption">
      <h3>"{number}. {job.title}"</h3>
      <Stars count={game.so_far.best_stars(job)}/>
      <p>{words.story(job)}</p>
      <small class="muted">{words.line_up(job)}</small>
    </div>
  </a>
}
