import ../helpers { staircase }
import ../rules/notebook

test "each sign has its own section's delay" {
  written = of(Study(notebook.read(staircase, :celsius), 120))
  expect written.map(sign => "{sign.name}/{sign.delay}") == ["Low/", "Mid/+1 h", "Top/+2 h"]
}
