// What can be wrong with a printer. Every size is a whole number of motor steps.
import json { Json }

pub table Fault | title: Str          | least: Int | most: Int {
  slack_across  | "East–west slack"   | 0          | 6
  slack_along   | "North–south slack" | 0          | 6
  skew          | "Skew"              | -2         | 2
  slip_across   | "East–west slip"    | 0          | 3
  slip_along    | "North–south slip"  | 0          | 3
  gearing       | "Wrong gear"        | -2         | 2
}

pub fn Fault.allows(self, size: Int) -> Bool { @least <= size <= @most }

pub type Slack = Int where 0 <= it <= 6
pub type Slip = Int where 0 <= it <= 3
pub type Bias = Int where -2 <= it <= 2

// The size of each fault, where 0 means that the part is sound. The player's dials are a guess at
// these, so they have the same type.
pub data Faults {
  slack_across: Slack = 0,
  slack_along: Slack = 0,
  skew: Bias = 0,
  slip_across: Slip = 0,
  slip_along: Slip = 0,
  gearing: Bias = 0,
}

Faults is Json

pub fn Faults.size(self, fault: Fault) -> Int {
  claim fault.least <= result <= fault.most
  claim result
    == [@slack_across, @slack_along, @skew, @slip_across, @slip_along, @gearing][Int(fault)]

  match fault {
    :slack_across => @slack_across
    :slack_along => @slack_along
    :skew => @skew
    :slip_across => @slip_across
    :slip_along => @slip_along
    :gearing => @gearing
  }
}

pub fn Faults.set(edit self, fault: Fault, size: Int) {
  require fault.allows(size)
  claim @size(fault) == size
  claim every other: Fault { other == fault or @size(other) == old @size(other) }

  match fault {
    :slack_across => @slack_across = size
    :slack_along => @slack_along = size
    :skew => @skew = size
    :slip_across => @slip_across = size
    :slip_along => @slip_along = size
    :gearing => @gearing = size
  }
}

// The faults whose size isn't 0.
pub fn Faults.present(self) -> List<Fault> { Fault.all.filter(fault => @size(fault) != 0) }

expect Faults {}.present().is_empty()
expect Faults { skew: -1, slip_along: 2 }.present() == [:skew, :slip_along]
