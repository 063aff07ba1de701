// The printers that a job may be sent.
import random
import ./faults { Fault, Faults }
import ./jobs { Job }

// Every printer that the job could have, once each.
pub fn printers_for(job: Job) -> List<Faults> {
  claim every faults: Faults { result.has(faults) == job.allows(faults) }
  claim result.all_distinct(faults => faults)

  suspects = job.suspect_list()
  var found: List<Faults> = [Faults {}]
  for at, fault in suspects {
    invariant every faults: Faults { found.has(faults) == is_sound_except(faults, suspects[..at]) }
    invariant found.all_distinct(faults => faults)

    found = with_each_size(found, fault)
  }

  found.filter(faults => job.allows(faults))
}

spec fn is_sound_except(faults: Faults, parts: [Fault]) -> Bool {
  every fault: Fault { parts.has(fault) or faults.size(fault) == 0 }
}

// Each of these printers, whose `fault` is 0 so far, with every size of that fault.
fn with_each_size(printers: [Faults], fault: Fault) -> List<Faults> {
  proved require every faults in printers { faults.size(fault) == 0 }
  proved require printers.all_distinct(faults => faults)
  claim every faults: Faults {
    result.has(faults) == printers.has(resized(faults, fault, 0))
  }

  claim result.all_distinct(faults => faults)

  printers.flat_map(faults => each_size(faults, fault))
}

fn each_size(faults: Faults, fault: Fault) -> List<Faults> {
  claim every other: Faults {
    result.has(other) == (resized(other, fault, 0) == resized(faults, fault, 0))
  }

  claim result.all_distinct(other => other)

  List.filled_by(fault.most - fault.least + 1, i => resized(faults, fault, fault.least + i))
}

fn resized(faults: Faults, fault: Fault, size: Int) -> Faults {
  require fault.allows(size)

  var varied = faults
  varied.set(fault, size)
  varied
}

pub fn pick_printer(job: Job, seed: Int) -> Faults {
  claim job.allows(result)

  var rng = random.new(seed)
  rng.choice(printers_for(job)) else panic("every job has a printer")
}
