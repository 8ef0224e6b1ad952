test "a milestone is a whole number from 1 to 3000" {
  expect ["1", "3000", " 900 ", "0950"].map(typed => read(typed)) == [1, 3000, 900, 950]

  typed = each("0", "3001", "950.5", "hot", "", " ", "-5", "1,200", "9e2", "99999999999999999999")
  expect read(typed) fails Refusal.not_degrees
}

test "milestones stay in rising order, and a repeat or a fifth is refused" {
  var chosen = Milestones.usual(:celsius)
  expect chosen.add(1000) fails Refusal.repeated
  chosen.add(900)
  expect chosen.add(1100) fails Refusal.too_many
  expect chosen.rising == [600, 900, 1000, 1200]
  chosen.remove(1000)
  chosen.add(1100)
  expect chosen.rising == [600, 900, 1100, 1200]
}

test "a saved list that breaks the rules isn't read" {
  expect json.try_decode<Milestones>(`{"rising":[5,9]}`) is not none

  list = each("[9,5]", "[5,5]", "[0]", "[1,2,3,4,5]")
  expect json.try_decode<Milestones>("\{\"rising\":{list}}") is none
}
