// What a path is sure to show, worked out before it's printed. Nothing here sees the real printer,
// so the answer gives nothing away.
import ./evidence
import ./faults { Fault, Faults }
import ./printer { Flaw }
import ./walls { Wall }

// The faults that these printers don't agree on yet, and that printing the walls will settle,
// whichever of them does it.
pub fn will_test(printers: [Faults], walls: [Wall]) -> List<Fault> {
  runs = distinct_runs(walls)
  var sure = Fault.all.filter(fault => not evidence.agree_on(printers, fault))
  var seen = Map<List<Flaw>, Faults>()
  for faults in printers {
    flaws = runs.map(run => printer.flaw(faults, run.wall, run.reverses))
    if seen.get(flaws) is some(twin) {
      sure.retain(fault => twin.size(fault) == faults.size(fault))
    } else {
      seen[flaws] = faults
    }
  }

  sure
}

// All that a wall's flaw depends on, apart from the printer.
data Run { wall: Wall, reverses: Bool }

// A winding path repeats a few runs many times. Each is tried on thousands of printers at every
// step of the drawing, so the repeats are left out.
fn distinct_runs(walls: [Wall]) -> List<Run> {
  var runs = List<Run>()
  for i, wall in walls {
    run = Run { wall, reverses: printer.is_reversal(walls[..i], wall) }
    if not runs.has(run) { runs.push(run) }
  }

  runs
}
