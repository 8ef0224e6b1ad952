import ../logs { staircase, top_unread }
import ../rules/notebook

test "each sign has its own section's delay" {
  written = of(Study(notebook.read(staircase, :celsius), 120), none)
  expect written.map(sign => "{sign.name}/{sign.behind}") == ["Low/", "Mid/+1 h", "Top/+2 h"]
}

test "lined up by a milestone, the signs have its lags" {
  studied = Study(notebook.read(top_unread(), :celsius), 120)
  expect of(studied, Timing(studied, 600)).map(sign => sign.behind) == ["", "+1 h"]
  expect of(studied, Timing(studied, 1000))[1].behind == "No lag given"
}
