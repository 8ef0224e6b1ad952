import ./helpers { complaints, listed }
import ./notebook { read }

// Readings.

test "readings may be uneven, missing and out of order" {
  expect listed("min,Low,High\n50,300.50,?\n0,20\n\n7,,019°C\n") == ["0=20 50=300.50", "7=019"]
}

test "any kind of blank is no reading, and any heading of notes may be padded with empty ones" {
  log = "Minutes;A;B;REMARKS;;\n0;20;N/A;Lit\n30;--;25\n60;90;—\n90;–;70"
  expect listed(log) == ["0=20 60=90", "30=25 90=70"]
  expect read(log, :celsius).notes == [Note { minute: 0, text: "Lit" }]
}

test "every reading in a log is kept, as written, at its minute" (rows: Map<u8, (u8?, u8?)>) {
  var text = "minutes,A,B\n300,1,1\n301,1,1"
  for minute, (a, b) in rows { text.add("\n{minute},{cell_for(a)},{cell_for(b)}") }

  sections = read(text, :celsius).sections
  for minute, (a, b) in rows {
    for i, degrees in [a, b] {
      heat = sections[i].curve.heat_at(minute, 120)
      expect (if heat is :logged(reading) { reading.written } else { "" }) == cell_for(degrees)
    }
  }
}

fn cell_for(degrees: u8?) -> Text { "{degrees else return ""}.50" }

test "a set-aside reading is kept apart from the curve" {
  section = read("min;A;B\n9;812,5 ?;1\n0;20;?\n5;1,250?;2", :celsius).sections[0]
  expect section.curve.readings.map(reading => reading.minute) == [0]
  expect section.set_aside.readings.map(reading => (reading.minute, reading.tenths))
    == [(5, 12_500), (9, 8125)]
}

test "a set-aside reading is still its section's one reading for that minute" {
  (first, second) = each(("700", "710?"), ("700?", "710"), ("700?", "710?"))
  expect complaints("min,A,B\n0,1,2\n5,3,{first}\n5,,{second}")
    == ["4: B already has a reading at this minute."]
}

// Times.

test "the day on which the kiln is opened isn't taken for a day of the firing" {
  expect complaints("Time,A,B\nThu 18:00,20,20\nSun 12:00,1280,1250\nFri 10:00,60,70")
    .any(complaint => complaint.starts_with("4: “Fri 10:00” could be before or after"))
}

test "a weekday that wasn't changed at midnight doesn't move the night back a day" {
  expect complaints("Time,A,B\nFri 23:00,500,400\nFri 00:30,600,500\n01:30,700,600").size == 1
}

// Notes.

test "two notes at one minute are both shown" {
  firing = read("min,A,B,Notes\n0,1,,Lit\n0,,2,Rain\n5,3,4", :celsius)
  expect firing.latest_note(0)?.text == "Lit; Rain"
}

test "every note is on show at its minute, in whatever order the lines come" (minutes: List<u8>) {
  var text = "min,A,B,Notes\n0,1,2\n9,3,4"
  for i, minute in minutes { text.add("\n{minute % 10},,,<{i}>") }

  firing = read(text, :celsius)
  for i, minute in minutes {
    expect firing.latest_note(minute % 10) is some(note)
      and note.minute == minute % 10
      and note.text.contains("<{i}>")
  }
}

test "a note that asks about a number is still a note" {
  (cell, note) = each(("about 1200?", "about 1200?"), ("\"Lit\n18:30, 700?\"", "Lit\n18:30, 700?"))
  expect read("min,A,B,Notes\n0,1,2,{cell}\n5,3,4", :celsius).notes
    == [Note { minute: 0, text: note }]
  expect complaints("min,A,B\n0,1,2,1200?\n5,3,4")[0].starts_with("2: “1200?” comes after")
}

test "a reading can't slip into the notes" {
  expect complaints("min,A,B,Notes\n0,1,2\n5,,10,20")[0].starts_with("3: “20” comes after")
}

test "a reading can't slip into the notes behind a dash" {
  expect complaints("min,A,B,Notes\n0,1,2\n5,,,-,950")
    == ["3: “950” comes after the last section. Is there a comma too many?"]
}

// Limits.

test "a firing may last 31 days" {
  expect complaints("min,A,B\n0,1,2\n44640,1,2").is_empty()
  expect complaints("min,A,B\n0,1,2\n44641,1,2")[0].contains("longer than 31 days")
}

test "a log may have 50,000 readings" {
  var text = "min,A,B"
  for minute in 0..25_000 { text.add("\n{minute},1,2") }

  expect complaints(text).is_empty()
  expect complaints("{text}\n25000,1") == ["1: The page can replay up to 50,000 readings."]
}

test "set-aside readings count toward the 50,000" {
  var text = "min,A,B"
  for minute in 0..25_000 { text.add("\n{minute},1?,2?") }

  expect complaints(text).is_empty()
  expect complaints("{text}\n25000,1?") == ["1: The page can replay up to 50,000 readings."]
}
