// What a study found, in words.
import ./clock { duration }
import ./delay { Delay, least_shared }
import ./doubts
import ./firing { Firing }
import ./study { Study }
import ./timing { Lag, Timing }
import ./visit { Visit }

// A notice names this many readings or lines, and counts the rest.
const most_named = 5

pub fn climb_sentence(study: Study) -> Text {
  sections = study.firing.sections
  (bottom, top) = (sections[0].name, sections[sections.size - 1].name)
  match study.whole_climb() {
    none =>
      "The log doesn't show how long the heat took to reach {list_of(without_delay(study), "or")}."
    some(0) => "{top} heated in step with {bottom}."
    some(minutes) if minutes < 0 => "{top} ran {duration(-minutes)} ahead of {bottom}."
    some(minutes) => "The heat took {duration(minutes)} to climb from {bottom} to {top}."
  }
}

pub fn stall_sentence(study: Study) -> Text {
  if study.delays.all(found => found.minutes() is none) { return "Stalls can't be judged." }
  stalled = names_where(study, section => study.stalls[section] is not none)
  unjudged = names_where(study, section => not study.can_judge(section))
  ending = if unjudged.is_empty() {
    "."
  } else {
    ", but {list_of(unjudged, "and")} can't be judged."
  }

  if stalled.is_empty() { return "No stall shows in the readable time{ending}" }
  "{list_of(stalled, "and")} stalled{ending}"
}

// Whatever in the log puts the findings in doubt.
pub fn notices(study: Study) -> List<Text> {
  [wild_notice(study), backward_notice(study.firing)].filter_map(notice => notice)
}

fn wild_notice(study: Study) -> Text? {
  firing = study.firing
  names = doubts.wild_readings(firing, study.longest_gap).map(wild => {
    (name, time) = (firing.sections[wild.section].name, firing.style.format(wild.reading.minute))
    "{name}'s {firing.scale.quote(wild.reading)} at {time}"
  })

  match names.size {
    0 => none
    1 => "Is this a slip? {names[0]} is far from the readings before and after. It still counts, and may have changed the delays and stalls, and the arrivals, lags and soaks too. To set it aside, put a question mark after it in the log."
    else => "Are these slips? {first_few(names)} are far from the readings before and after. They still count, and may have changed the delays and stalls, and the arrivals, lags and soaks too. To set one aside, put a question mark after it in the log."
  }
}

fn backward_notice(firing: Firing) -> Text? {
  names = doubts.backward_lines(firing.lines).map(line => "line {line.number} (“{line.written}”)")
  if names.is_empty() { return none }
  "Time runs backward at {first_few(names)}. Times are taken as written, so check for a wrong day or a change of the clocks."
}

fn first_few(names: [Text]) -> Text {
  if names.size <= most_named { return list_of(names, "and") }
  "{names[..most_named].join(", ")} and {(names.size - most_named).with_commas()} more"
}

// What someone has to know to read the chart while the lever is pulled.
pub fn slid_caption(study: Study) -> Text {
  caption = "Slid to match {study.firing.sections[0].name}, whose times these are."
  if without_delay(study).is_empty() { return caption }
  "{caption} The unknown delay to {list_of(without_delay(study), "and")} is left in."
}

// The same for a milestone. It's true at any pull, since unknown lags may leave nothing to move.
pub fn lined_up_caption(study: Study, timing: Timing) -> Text {
  (milestone, bottom) = (study.firing.scale.label(timing.degrees), study.firing.sections[0].name)
  caption = "The lever lines up by {milestone}, to match {bottom}, whose times these are."
  unknown =
    names_where(study, section => section > 0 and timing.lags[section - 1].minutes() is none)
  match unknown.size {
    0 => caption
    1 => "{caption} {unknown[0]}'s unknown lag is left in."
    else => "{caption} The unknown lags of {list_of(unknown, "and")} are left in."
  }
}

// The sections that have no delay behind the one below.
fn without_delay(study: Study) -> List<Text> {
  names_where(study, section => section > 0 and study.delays[section - 1].minutes() is none)
}

fn names_where(study: Study, is_wanted: fn(Int) -> Bool) -> List<Text> {
  var names = List<Text>()
  for i, section in study.firing.sections {
    if is_wanted(i) { names.push(section.name) }
  }

  names
}

fn list_of(names: [Text], conjunction: Str) -> Text {
  if names.size <= 1 { return names.join("") }
  "{names[..names.size - 1].join(", ")} {conjunction} {names[names.size - 1]}"
}

expect list_of(["A", "B", "C"], "and") == "A, B and C"

pub fn delay_label(found: Delay) -> Text { found.minutes().map(signed) else "No delay given" }

fn signed(minutes: Int) -> Text {
  if minutes > 0 { "+{duration(minutes)}" } else { duration(minutes) }
}

pub fn evidence(found: Delay) -> Text {
  match found {
    :found(_, shared) => "{duration(shared)} compared"
    :too_little_shared(shared) =>
      "Only {duration(shared)} shared, of the {duration(least_shared)} needed"
    :no_clear_fit(shared) => "{duration(shared)} shared, but no slide clearly fits best"
  }
}

pub fn stall_label(study: Study, section: Int) -> Text {
  stall = study.stalls[section] else {
    return if study.can_judge(section) { "None seen" } else { "Can't tell" }
  }

  duration(stall.to - stall.from)
}

pub fn arrival_label(study: Study, section: Int, visit: Visit) -> Text {
  time = study.firing.style.format(visit.arrival)
  if not visit.is_timed { return "by {time}" }
  if study.heat_at(section, visit.arrival) is :logged(_) { time } else { "≈{time}" }
}

pub fn lag_label(lag: Lag) -> Text { lag.minutes().map(signed) else "No lag given" }

pub fn why_no_lag(lag: Lag) -> Text {
  needed = "of the {duration(least_shared)} needed"
  match lag {
    :found(_) | :not_seen => ""
    :untimed => "Its arrival is untimed"
    :not_seen_below => "No arrival seen below"
    :untimed_below => "The arrival below is untimed"
    :too_little_as_logged(shared) => "Only {duration(shared)} shared as logged, {needed}"
    :too_little_slid(shared) => "Only {duration(shared)} shared after sliding, {needed}"
  }
}

pub fn whole_climb_label(timing: Timing) -> Text {
  minutes = timing.whole_climb() else return "No whole climb without every lag"
  "Whole climb: {duration(minutes)}"
}
