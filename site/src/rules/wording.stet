// What a study found, in words.
import ./clock { duration }
import ./delay { Delay, least_shared }
import ./study { Study }

pub fn climb_sentence(study: Study) -> Text {
  sections = study.firing.sections
  (bottom, top) = (sections[0].name, sections[sections.size - 1].name)
  declined = study.delays.count(found => found.minutes() is none)
  match study.whole_climb() {
    none => "The log can't time the whole climb, since {declined.with_noun("step has", "steps have")} no delay."
    some(0) => "{top} heated in step with {bottom}."
    some(minutes) if minutes < 0 => "{top} ran {duration(-minutes)} ahead of {bottom}."
    some(minutes) => "The heat took {duration(minutes)} to climb from {bottom} to {top}."
  }
}

pub fn stall_sentence(study: Study) -> Text {
  var names = List<Text>()
  for i, section in study.firing.sections {
    if study.stalls[i] is not none { names.push(section.name) }
  }

  if names.pop() is some(last) {
    return if names.is_empty() {
      "{last} stalled."
    } else {
      "{names.join(", ")} and {last} stalled."
    }
  }

  if study.delays.all(found => found.minutes() is none) { return "Stalls can't be judged." }
  "No stall shows in the readable time."
}

pub fn delay_label(found: Delay) -> Text {
  minutes = found.minutes() else return "No delay given"
  if minutes > 0 { "+{duration(minutes)}" } else { duration(minutes) }
}

pub fn evidence(found: Delay) -> Text {
  match found {
    :found(_, shared) => "{duration(shared)} compared"
    :too_little_shared(shared) =>
      "Only {duration(shared)} shared, of the {duration(least_shared)} needed"
    :no_clear_fit(shared) => "{duration(shared)} shared, but no slide clearly fits best"
  }
}

pub fn stall_label(study: Study, section: Int) -> Text {
  stall = study.stalls[section] else {
    return if study.can_judge(section) { "None seen" } else { "Can't tell" }
  }

  "{duration(stall.to - stall.from)}, from {study.firing.style.format(stall.from)}"
}
