// The log that's on show, and what has been worked out from it.
import ./keeping { Pasted }
import ./rules/firing { Firing, Scale }
import ./rules/notebook
import ./rules/problems { Unreadable }
import ./rules/study { Study }

const autumn_log: Str = embed "samples/autumn.csv"
const short_handed_log: Str = embed "samples/short-handed.csv"

pub table Sample | log: Str         | scale: Scale {
  autumn         | autumn_log       | :celsius
  short_handed   | short_handed_log | :fahrenheit
}

fn Sample.read(self) -> Firing {
  notebook.read(@log, @scale) catch _ { panic("the samples are readable") }
}

live own_firing: Firing? = notebook.read(keeping.own_log.text, keeping.own_log.scale) catch _ {
  none
}

// An earlier version of the page may have saved a log that this one refuses.
pub live is_own_log_refused = @own_firing is none and not keeping.own_log.text.is_empty()

// The crew's own firing comes first, if there is one.
pub live firings = [@own_firing].filter_map(own => own) + Sample.all.map(sample => sample.read())

// Another tab may save or erase the crew's log, so a choice isn't kept as a position in the list.
var chosen_sample: Sample? = none
live first_sample = @firings.size - Sample.all.size
pub live chosen: Int = if @chosen_sample is some(sample) { @first_sample + Int(sample) } else { 0 }

var longest_gap = 120

pub live shown = @firings[@chosen]
pub live studied = Study(@shown, @longest_gap)

pub fn choose(position: Int) { @chosen_sample = Sample.all.get(position - @first_sample) }

pub fn set_longest_gap(minutes: Int) { @longest_gap = minutes }

// A log that can't be read changes nothing.
pub fn keep(log: Pasted) fails Unreadable {
  _ = notebook.read(log.text, log.scale)
  keeping.save(log)
  @chosen_sample = none
}
