// The temperatures at which a crew has chosen to time each section.
import json { Json }

import ./firing { Scale }
import ./numerals { are_digits }

const most_milestones = 4

// Whole degrees, of the log's own scale.
pub type Milestone = Int where 1 <= it <= 3000

pub table Refusal | message: Str {
  not_degrees     | "A milestone is a whole number of degrees, from 1 to 3000, in figures alone."
  repeated        | "That's a milestone already."
  too_many        | "There's no room for a fifth milestone. Remove one first."
}

pub type Milestones { pub readonly rising: List<Milestone> }
  claim @rising.size <= 4

  // allow(slow-guard): a list of more than four is refused above.
  claim every later in 0..@rising.size {
    every earlier in 0..later { @rising[earlier] < @rising[later] }
  }

pub Milestones is Json

pub fn Milestones.usual(scale: Scale) -> Milestones {
  match scale {
    :celsius => Milestones { rising: [600, 1000, 1200] }
    :fahrenheit => Milestones { rising: [1100, 1800, 2200] }
  }
}

pub fn read(typed: Str) -> Milestone fails Refusal {
  spec figures = typed.trim().bytes
  claim succeeds == (are_digits(figures) and 1 <= value_of_digits(figures, 10) <= 3000)
  claim if succeeds { result == value_of_digits(figures, 10) }

  degrees = typed.trim().parse_digits(10) else fail Refusal.not_degrees
  Milestone.of(degrees) else fail Refusal.not_degrees
}

pub fn Milestones.add(edit self, added: Milestone) fails Refusal {
  claim succeeds == (not (old @rising).has(added) and old @rising.size < 4)
  claim if succeeds { is_permutation(@rising, old @rising + [added]) }
  claim if fails { identical(self, old self) }

  if @rising.has(added) { fail Refusal.repeated }
  if @rising.size >= most_milestones { fail Refusal.too_many }
  @rising.insert(@rising.partition_point(other => other < added), added)
}

pub fn Milestones.remove(edit self, removed: Milestone) {
  claim @rising == (old @rising).filter(other => other != removed)

  @rising.retain(other => other != removed)
}
