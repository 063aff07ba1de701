// The cottage is printed, and then the inspector gives a verdict.
import icons { Icon }
import widgets/dialog
import ./picture { Picture }
import ./playback
import ./stars { Stars }
import ./words
import ../pictures/bed { Frame }
import ../pictures/scene
import ../pictures/sketch { Dot }
import ../rules/cottage { Cottage }
import ../rules/jobs { Job }
import ../rules/par
import ../rules/progress { Star }
import ../rules/route { Route }
import ../rules/visit { Visit }

// A cottage that `is_new` is printed while the player watches.
pub view Handover(visit: Visit, built: Cottage, is_new: Bool, on.back, on.again) {
  var done = if is_new { 0.0 } else { 1.0 }
  live course = scene.courses_laid(built, @done).ceil().to_int_clamped(1, built.courses.size)
  live look = if @done < 1.0 {
    "being printed"
  } else if built.is_true {
    "standing straight"
  } else {
    "standing crooked"
  }

  task print {
    run while @done < 1.0

    await playback.play(9.0, share => @done = share)
  }

  <div class="handover">
    <div class="panel">
      <Picture
        class="bed"
        sketch={scene.draw(visit.job, built, Dot(760.0, 560.0), done: @done)}
        role="img"
        aria-label="{visit.job.title}, {@look}"
      />
    </div>
    <section class="panel verdict" aria-label="Inspection">
      if @done < 1.0 {
        <h2>"Printing…"</h2>
        <p>"Course {@course} of {built.courses.size}, with your corrections."</p>
        <progress aria-label="Printing" value={@done}></progress>
        <button autofocus on.click={@done = 1.0}>"Skip to the end"</button>
      } else if built.is_true {
        <Passed visit={visit} on.again={on.again()}/>
      } else {
        <Failed visit={visit} built={built} on.back={on.back()}/>
      }
    </section>
  </div>
}

view Passed(visit: Visit, on.again) {
  live earned = progress.stars(visit)

  <Stars count={@earned.size}/>
  <h2 tabindex="-1" autofocus>"Straight as a die!"</h2>
  <p>"Every corner of every course is on the plan. You found:"</p>
  <ul class="findings">
    for fault in visit.dials.present() {
      size = visit.dials.size(fault)
      <li>
        <strong>"{fault.title}, {words.signed(fault, size)}"</strong>
        <small class="muted">{words.effect(fault, size)}</small>
      </li>
    }
  </ul>
  <ul class="awards">
    for star in Star.all {
      is_earned = @earned.has(star)
      <li class.earned={is_earned}>
        <Icon name={icons.star}/>
        <span>{words.award(star, visit, is_earned)}</span>
      </li>
    }
  </ul>
  if par.expert_path(visit) is some(route) { <ExpertPath job={visit.job} route={route}/> }
  if visit.job.next() is some(job) {
    <a class="button primary" href="/?job={job.name}">"Next: {job.title}"</a>
  } else {
    <a class="button primary" href="/">"See the whole lane"</a>
  }
  <button on.click={on.again()}>"Play again, with faults drawn afresh"</button>
}

view ExpertPath(job: Job, route: Route) {
  var is_open = false
  live frame = Frame.whole_bed(Dot(560.0, 420.0))

  <button on.click={@is_open = true}><Icon name={icons.route}/>"See the expert’s path"</button>
  if @is_open {
    <dialog.Dialog class="expert" aria-label="The expert’s path" on.close={@is_open = false}>
      <header>
        <h2>"The expert’s path"</h2>
        <button autofocus on.click={@is_open = false}>"Close"</button>
      </header>
      <Picture
        class="bed"
        sketch={bed.draft(@frame, copy route, none, route.length(), site: job.site())}
        role="img"
        aria-label="The expert’s path on the site"
      />
      <p>"From the stake: " <strong>{words.path(route)}</strong></p>
      <p class="muted">
        "Its {route.length()} squares tell all the printers here apart, and no shorter path does."
      </p>
    </dialog.Dialog>
  }
}

view Failed(visit: Visit, built: Cottage, on.back) {
  <h2 tabindex="-1" autofocus>"Still seasick"</h2>
  <p>
    "The worst corner is {built.worst_error().with_noun("step", "steps")} off the plan. "
    "The inspector blames:"
  </p>
  <ul class="findings">
    for fault in visit.wrong_dials() {
      <li>
        <strong>"The dial for {fault.title.lower_ascii()}"</strong>
        <small class="muted">{words.symptom(fault)}</small>
      </li>
    }
  </ul>
  <button class="primary" on.click={on.back()}>"Back to the dials"</button>
}
