import ./rules/wording

test "the delays and the stall that the sample was made with are found through its noise" {
  found = Study(notebook.read(autumn_log, :celsius), 120)
  for i, made_with in [170, 215, 250, 200, 230] {
    expect found.delays[i].minutes() is some(minutes) and (minutes - made_with).abs() <= 6
  }

  expect found.stalls.map(stall => stall is not none) == [false, false, false, true, false, false]
}

test "the samples have no notices" {
  expect wording.notices(Study(each(Sample.all).read(), each(120, 360))).is_empty()
}
