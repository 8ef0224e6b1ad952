import ./helpers { ramp, study_of }
import ./notebook

type Course = steady | stuck | unread

fn readings_for(course: Course, lit_at: Int) -> List<(Int, Int)> {
  match course {
    :steady => ramp(lit_at, 900)
    :stuck => ramp(lit_at, 900).map(((minute, degrees)) => (minute, min(degrees, 680)))
    :unread => []
  }
}

test "the sentence on stalls names just the sections that the table doesn't clear" {
  courses = [each(Course.all), each(Course.all), each(Course.all), each(Course.all)]
  studied = study_of(List.filled_by(4, i => readings_for(courses[i], 50 * i)))
  sentence = stall_sentence(studied)
  for i, section in studied.firing.sections {
    label = stall_label(studied, i)
    if sentence == "Stalls can't be judged." {
      expect label == "Can't tell"
    } else {
      expect sentence.contains(section.name) == (label != "None seen")
    }
  }
}

test "the five earliest wild readings are quoted as written, and the rest are counted" {
  log = "Time;A;B\nFri 18:00;20;20\n19:00;30;1,500\n20:00;812,50;40\n21:00;050;900\n22:00;700;60\n23:00;80"
  expect wild_notice(Study(notebook.read(log, :celsius), 120))
    == "Are these slips? B's 1,500°C at Fri 19:00, A's 812,50°C at Fri 20:00, B's 40°C at Fri 20:00, A's 050°C at Fri 21:00, B's 900°C at Fri 21:00 and 1 more are far from the readings before and after. They still count, and may have changed the delays and stalls, and the arrivals, lags and soaks too. To set one aside, put a question mark after it in the log."
}

expect first_few(["A", "B", "C", "D", "E"]) == "A, B, C, D and E"
