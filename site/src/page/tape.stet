// The tape measure's log: every wall of every test, beside what the dials predict for it.
import fields
import extra/data_table
import ../pictures/specimen { letter, reading }
import ../rules/evidence { Survey }
import ../rules/faults { Faults }
import ../rules/printer

data Entry { wall: Text, run: Text, laid: Text, predicted: Text }
Entry is fields.Fields

pub view Tape(surveys: List<Survey>, dials: Faults) {
  live columns = [
    ("wall", "Wall"), ("run", "Plan"), ("laid", "Came out"), ("predicted", "Dials predict"),
  ].map(((field, label)) => data_table.column(field, label, sortable: false))
  live table =
    data_table.table(entries(surveys, dials), entry => entry.wall, @columns, is_paged: false)

  <section class="panel tape" aria-label="Tape measure">
    <header>
      <h2>"Tape measure"</h2>
      <span class="muted">"In motor steps"</span>
    </header>
    <data_table.Table
      table={@table}
      label="Walls"
      cards={false}
      empty="Each wall that you print is measured here."
    >
      view cell(entry, field) {
        if field == "predicted" {
          is_explained = entry.predicted == entry.laid
          <span class={if is_explained { "badge success" } else { "badge warning" }}>
            "{entry.predicted} {if is_explained { "✓" } else { "✗" }}"
          </span>
        } else {
          "{@table.cell_text(entry, field)}"
        }
      }
    </data_table.Table>
  </section>
}

// The newest test comes first.
fn entries(surveys: [Survey], dials: Faults) -> List<Entry> {
  var found = List<Entry>()
  for test, survey in reverse surveys {
    forecast = printer.print(dials, survey.walls)
    for i, wall in survey.walls {
      note = if printer.is_reversal(survey.walls[..i], wall) { ", turning back" } else { "" }
      found.push(Entry {
        wall: "{test + 1}{letter(i)}",
        run: "{wall.heading.arrow} {wall.heading.name} {wall.squares}{note}",
        laid: reading(survey.flaws[i]),
        predicted: reading(forecast[i]),
      })
    }
  }

  found
}
