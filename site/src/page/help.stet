// The printer's manual.
import widgets/dialog
import widgets/shortcuts
import ./drawing
import ./picture { Picture }
import ../pictures/sketch { Dot, Sketch }
import ../pictures/specimen
import ../rules/evidence { Survey }
import ../rules/faults { Fault, Faults }
import ../rules/printer
import ../rules/route { Route }
import ../rules/shapes { shape_for }

table Example | title: Str   | fault: Fault  | size: Int {
  slack       | "Slack"      | :slack_across | 5
  skew        | "Skew"       | :skew         | 2
  slip        | "Slip"       | :slip_across  | 3
  gear        | "Wrong gear" | :gearing      | -2
}

table explanation(example: Example) -> Str {
  :slack => "A loose belt loses steps when its motor turns back. This slack is 5."
  :skew  => "Axes that are out of square make north–south walls drift. This skew is +2 a square."
  :slip  => "A tired motor loses steps on each square of a wall after the 4th. This slip is 3."
  :gear  => "Every square comes out too long or too short. This gear is −2."
}

// The examples come from the same printer as the game's tests.
fn picture_of(example: Example) -> Sketch {
  var faults = Faults {}
  faults.set(example.fault, example.size)
  walls = shape_for(example.fault).walls()
  survey = Survey { walls, flaws: printer.print(faults, walls) }
  specimen.draw(Dot(400.0, 230.0), Route.centered(walls).start, survey, none, 1.0)
}

pub view Help(on.close) {
  <dialog.Dialog class="manual" aria-label="How to play" on.close={on.close()}>
    <header>
      <h2>"How to play"</h2>
      <button autofocus on.click={on.close()}>"Close"</button>
    </header>
    <ol>
      <li>
        <strong>"Test. "</strong>
        "Draw a path and print it. It costs 1 concrete a square, paid first. Each test starts from "
        "a reset with no corrections, so the same path always prints the same way."
      </li>
      <li>
        <strong>"Diagnose. "</strong>
        "Each wall is measured in motor steps, 12 to a square. Turn the dials until they explain "
        "every wall. A dial at 0 says that its part is sound."
      </li>
      <li>
        <strong>"Build. "</strong>
        "Your dials become the printer’s corrections. You get a star for a straight cottage, one "
        "for doing it first time, and one for tests that leave no doubt within par. The built-in "
        "shapes can always find the faults, but par usually takes a path of your own."
      </li>
    </ol>
    <div class="examples">
      for example in Example.all {
        <figure>
          <Picture
            class="bed"
            sketch={picture_of(example)}
            role="img"
            aria-label="A test with {example.title.lower_ascii()}"
          />
          <figcaption><strong>"{example.title}. "</strong>{explanation(example)}</figcaption>
        </figure>
      }
    </div>
    <h3>"What a path will test"</h3>
    <p>
      "As you draw, the line under the bed names the dials that printing your path will mark "
      "“Tested”, leaving out any that already are. It counts your earlier tests, and looking costs "
      "nothing. It names a dial only if that’s sure whichever printer you may have, so a lucky "
      "print can mark more."
    </p>
    <h3>"Call-outs"</h3>
    <p>
      "At a call-out, the ground decides what you can draw. Every test starts at the flagged stake, "
      "and stops at the peg before a tree, a well or anything else that’s in the way. Only your "
      "plan has to keep clear, and crooked concrete is measured as usual."
    </p>
    <p>
      "A built-in shape may need a lead-in from the stake, which is printed and paid for like any "
      "other wall. Built-in shapes alone never make par, which is the length of the shortest "
      "single path that tells all the site’s printers apart. Once your cottage stands straight, "
      "you can see such a path for nothing."
    </p>
    <h3>"Keys, while the bed has the focus"</h3>
    <shortcuts.Sheet commands={drawing.commands}/>
  </dialog.Dialog>
}
