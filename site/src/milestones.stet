// The crew's milestones, which the browser keeps for each scale.
import json { Json }
import storage

import ./logbook
import ./rules/firing { Scale }
import ./rules/milestone { Milestone, Milestones }
import ./rules/timing { Timing }

data Kept { celsius: Milestones, fahrenheit: Milestones }
Kept is Json

fn Kept.in_scale(self, scale: Scale) -> edit Milestones {
  if scale == :celsius { @celsius } else { @fahrenheit }
}

live saved = storage.slot("milestones", Kept {
  celsius: Milestones.usual(:celsius),
  fahrenheit: Milestones.usual(:fahrenheit),
})

pub live chosen: List<Milestone> = @saved.value.in_scale(logbook.shown.scale).rising
pub live timings = @chosen.map(degrees => Timing(logbook.studied, degrees))

pub fn add(typed: Str) fails milestone.Refusal {
  (added, scale) = (milestone.read(typed), logbook.shown.scale)
  @saved.change(kept => kept.in_scale(scale).add(added))
}

pub fn remove(removed: Milestone) {
  scale = logbook.shown.scale
  @saved.change(kept => kept.in_scale(scale).remove(removed))
}
