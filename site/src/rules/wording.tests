import ./firing { Firing, Section }
import ./helpers { curve_of, ramp }

type Course = steady | stuck | unread

fn readings_for(course: Course, lit_at: Int) -> List<(Int, Int)> {
  match course {
    :steady => ramp(lit_at, 900)
    :stuck => ramp(lit_at, 900).map(((minute, degrees)) => (minute, min(degrees, 680)))
    :unread => []
  }
}

test "the sentence on stalls names just the sections that the table doesn't clear" {
  courses = [each(Course.all), each(Course.all), each(Course.all), each(Course.all)]
  sections = List.filled_by(4, i => Section {
    name: "#{i}",
    curve: curve_of(readings_for(courses[i], 50 * i)),
  })

  firing = Firing {
    title: "",
    scale: :celsius,
    style: :minutes,
    sections,
    notes: [],
    start: 0,
    end: 1,
  }

  studied = Study(firing, 120)
  sentence = stall_sentence(studied)
  for i, section in sections {
    label = stall_label(studied, i)
    if sentence == "Stalls can't be judged." {
      expect label == "Can't tell"
    } else {
      expect sentence.contains(section.name) == (label != "None seen")
    }
  }
}
