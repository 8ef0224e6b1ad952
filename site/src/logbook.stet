// The log that's on show, and what has been worked out from it.
import ./rules/notebook
import ./rules/study { Study }

const autumn: Str = embed "samples/autumn.csv"

var longest_gap = 120

pub live firing = notebook.read(autumn, :celsius) catch _ { panic("the sample is readable") }
pub live studied = Study(@firing, @longest_gap)
