import ./helpers { complaints, listed }
import ./notebook { read }

test "the first comment is the title, and a last column may hold notes" {
  firing = read("# May, \"wet\"\n# more\nmin,A,B,Notes\n9,1,2,Rain, 2\" deep\n3,,,Lit", :celsius)
  expect (firing.title, firing.start, firing.end) == ("May, \"wet\"", 3, 9)
  expect firing.notes.map(note => note.text) == ["Lit", "Rain, 2\" deep"]
}

test "the title is the first comment with any words, whatever pads it" {
  (above, separator) = (each("", "#\n", "#,,\n", "######\n"), each(",", ";", "\t"))
  text = "{above}# Spring,,\nmin,A,B\n0,1,2\n5,3,4".replace(",", separator)
  expect read(text, :celsius).title == "Spring"
}

test "a spreadsheet's empty cells aren't part of the title" {
  expect read("# Spring,,\nmin,A,B\n0,1,2\n5,3,4", :celsius).title == "Spring"
}

expect read("# #3 kiln\nmin,A,B\n0,1,2\n5,3,4", :celsius).title == "#3 kiln"

test "a comment is skipped, even if it's a rule of hashes or a line that was struck out" {
  comment = each("########", "####,,", "#May, 2027", "# MAY, 2027", "#3,9,9", "#18:30, 9, 9", "#")
  expect listed("min,A,B\n0,1,2\n{comment}\n5,3,4") == ["0=1 5=3", "0=2 5=4"]
}

test "a spreadsheet's error in place of a time doesn't turn its line into a comment" {
  error = each("#REF!", "#VALUE!", "#N/A")
  expect complaints("min\tA\tB\n0\t1\t2\n{error}\t3\t4\n9\t5\t6")[0]
    .starts_with("3: “{error}” isn't a time")
}

test "nor does any other error, or the hashes of a column that's too narrow" {
  error = each("########", "#NULL!", "#WERT!", "#NV")
  expect complaints("min\tA\tB\n0\t1\t2\n{error}\t3\t4\n9\t5\t6")
    .any(complaint => complaint.starts_with("3: “{error}” isn't a time"))
}
