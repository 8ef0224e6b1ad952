// Slides and adds up the offsets, which say how many minutes each section was behind the one below.
// They're either the delays or a milestone's lags, with none for each that's unknown.

// How far the lever is pulled, in percent.
pub type Pull = Int where 0 <= it <= 100

// How many minutes earlier the lever shows each section than it really was.
pub fn slides(offsets: [Int?], pull: Pull) -> List<Int> {
  claim result.size == offsets.size + 1 and result[0] == 0
  claim if pull == 0 {
    every slide in result { slide == 0 }
  }

  claim every i, offset in offsets {
    match offset {
      some(minutes) => pull < 100 or result[i + 1] - result[i] == minutes

      // The lever never acts on a figure that the page declined to give.
      none => result[i + 1] == result[i]
    }
  }

  // Part of the way, it takes out that share of each known offset, less any fraction of a minute.
  claim every i, offset in offsets {
    if offset is some(minutes) { result[i + 1] - result[i] == minutes * pull / 100 }
  }

  claim if pull == 100 { result[offsets.size] == offsets.sum(offset => offset else 0) }

  var slid: List<Int> = [0]
  for i, offset in offsets { slid.push(slid[i] + (offset else 0) * pull / 100) }

  slid
}

// Pulling further never moves a pair back apart, and never slides one past its match.
pub proof fn pulling_closes_in(offsets: [Int?], i: Int, less: Pull, more: Pull) {
  require 0 <= i < offsets.size and less <= more

  spec at_less = slides(offsets, less)[i + 1] - slides(offsets, less)[i]
  spec at_more = slides(offsets, more)[i + 1] - slides(offsets, more)[i]
  claim if offsets[i] is some(minutes) {
    0 <= at_less <= at_more <= minutes or minutes <= at_more <= at_less <= 0
  }
}

// The time from the bottom to the top is the sum of the offsets, and needs every one of them.
pub spec fn is_whole_climb(offsets: [Int?], given: Int?) -> Bool {
  total = given else return any offset in offsets { offset is none }
  (every offset in offsets { offset is not none }) and total == offsets.sum(offset => offset else 0)
}

pub fn whole_climb(offsets: [Int?]) -> Int? {
  claim is_whole_climb(offsets, result)

  // The words agree with the chart, in which the lever moves the top section just this far.
  claim if result is some(total) { total == slides(offsets, 100)[offsets.size] }

  if offsets.any(offset => offset is none) { return none }
  offsets.sum(offset => offset else 0)
}
