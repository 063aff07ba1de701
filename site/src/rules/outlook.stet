// What a path is sure to show, worked out before it's printed. Nothing here sees the real printer,
// so the answer gives nothing away.
import ./evidence
import ./faults { Fault, Faults }
import ./printer { Flaw }
import ./walls { Wall }

// The faults that these printers don't agree on yet, and that printing the walls will settle,
// whichever of them does it.
pub fn will_test(printers: [Faults], walls: [Wall]) -> List<Fault> {
  var sure = Fault.all.filter(fault => not evidence.agree_on(printers, fault))
  var seen = Map<List<Flaw>, Faults>()
  for faults in printers {
    flaws = printer.print(faults, walls)
    if seen.get(flaws) is some(twin) {
      sure.retain(fault => twin.size(fault) == faults.size(fault))
    } else {
      seen[flaws] = faults
    }
  }

  sure
}
