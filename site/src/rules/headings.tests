import ./helpers { complaints }
import ./notebook { read }

test "a log needs a header, two sections and two times" {
  expect complaints(" \n") == ["1: There's no log here yet."]
  expect complaints("18:00,20,20\n19:00,90,40")[0].contains("has to name the columns")
  expect complaints("min,A\n0,1\n1,2")[0].contains("name 2 to 12 sections")
  expect complaints("min,a,b,c,d,e,f,g,h,i,j,k,l,m")[0].contains("name 2 to 12 sections")
  expect complaints("min,A,A") == ["1: Each section needs a name of its own."]
  expect complaints("min,A,B\n0,1,2")[0].contains("two different times")
  expect complaints("min,A,B\n0\n1")[0].contains("two different times")
}

test "a column that's headed °F isn't shown as °C" {
  expect complaints("min,Low (°F),High (°F)\n0,2300,2200\n5,2310,2210")
    == ["1: “Low (°F)” isn't in °C. Choose the log's own scale below."]
}

test "wherever a log names its scale, it's accepted in just that one" (
  named: Scale,
  chosen: Scale,
) {
  text =
    each("min,A U,B\n0,1,2", "min,A,B (U)\n0,1,2", "min,A,B\n0,1U,2").replace("U", named.symbol)
  is_accepted = (read("{text}\n5,3,4", chosen).scale == chosen) catch _ { false }
  expect is_accepted == (named == chosen)
}
