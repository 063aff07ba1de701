// The diagnosis: a dial for each suspect, and advice on whether the tests bear it out.
import ./game
import ./slider { Slider }
import ./words
import ../rules/evidence { Doubt, Evidence }
import ../rules/faults { Fault }
import ../rules/visit { Visit }

// `children` go at the foot of the panel.
pub view Dials(visit: Visit, known: Evidence, doubt: Doubt?, is_printing: Bool, children: view()) {
  <section class="panel dials" aria-label="Diagnosis">
    <header>
      <h2>"Diagnosis"</h2>
      <span class="muted">{words.line_up(visit.job)}</span>
    </header>
    for fault in visit.job.suspect_list() {
      <Dial
        fault={fault}
        size={visit.dials.size(fault)}
        is_settled={known.settled.has(fault)}
        blamed={ruled_out(visit, fault)}
        on.turn={game.turn_dial(visit.job, fault, value)}
      />
    }
    <p class="advice" class.ready={doubt is none and not is_printing} role="status">
      if is_printing { "Printing…" } else { {words.advice(visit, known, doubt)} }
    </p>
    children()
  </section>
}

// The setting that the inspector blamed for the last cottage.
fn ruled_out(visit: Visit, fault: Fault) -> Int? {
  if visit.wrong_dials().has(fault) { visit.attempts.last()?.size(fault) } else { none }
}

view Dial(fault: Fault, size: Int, is_settled: Bool, blamed: Int?, on.turn: Int) {
  <div class="dial" class.named={size != 0}>
    <div class="name">
      <strong>{fault.title}</strong>
      if is_settled { <span class="badge">"Tested"</span> }
      if blamed is some(wrong) {
        <span class="badge warning">"Not {words.signed(fault, wrong)}"</span>
      }
    </div>
    <Slider
      aria-label={fault.title}
      min={fault.least}
      max={fault.most}
      size={size}
      on.turn={on.turn(value)}
    />
    <span class="size" aria-hidden="true">{words.signed(fault, size)}</span>
    <small class="muted">{words.effect(fault, size)}</small>
  </div>
}
