# Reviews

## 2027-01-08, of 0785933

### What was tried

Everything was tried on the page itself, in headless Chromium.

- Sixty made-up logs with gaps, stalls and set-aside readings, a third of them newest first, against a separate model written from README.md. Every delay, peak, stall, arrival, lag and soak agreed.
- About sixty logs by hand: question marks beside commas, quotes and notes, headings that name a scale, odd times and dates, markup in names, and a log with nothing counted.
- A reload, a file over a saved log, full storage, another tab's replacing the log in mid-replay, 150 random steps, and pictures on a desktop and at 360 px.
- Five logs of 31 days and 45,000 to 49,000 readings. Four took 4 to 8 s and one of pure noise took 12 s, counting the browser's start.

Below, *the ticket's log* is Firebox `100 300 500 700 900 1100 1200 1260 1260 1260 1260 1140 1020 900 780` and Top `100 100 300 500 700 700 700 700 900 1100 1200 1260 1140 1020 900`, in °C, at hours 0 to 14.

### Bugs, worst first

**1. In the last section, a set-aside reading with a comma in it is cut in two, and its front is counted.** The log needs a Notes column, and commas between its cells, as the editor's own example has.

    Hours, Firebox, Top, Notes
    0, 900, 800
    1, 1100, 1000
    2, 1200, 1,150?

- Right: the log is refused, with line 4 named. README.md refuses a comma between figures "if the row's time has a space after its comma". Plain `1,150` is refused there, and such a cell is refused under Firebox, or with no Notes column.
- Seen: it's accepted, with no notice. Top's gauge reads `1°C`, logged, and there's a note `150?`. So a reading is changed, and one that the crew set aside is counted.
- In the ticket's log, written the same way, `1290,5 ?` for Top at hour 11 makes Top's peak `1290°C`, with no notice. `1,260?` there gives "Firebox and Top stalled.", where `1260?` gives "Top stalled.", and a notice asks about a `1°C` that nobody wrote.
- It needs no question mark: `1,150 cone 6 down` and `1,150°F` in line 4 are also taken as `1°C`.

**2. A comma in a time moves the row's readings into the wrong sections.**

    Hours, A, B, C
    0, 100, 50, 20
    1, 200
    2,5, 350, 300
    4, 500, 400, 300

- Right: line 4 is refused, or is read as A 350 and B 300 at 2 h 30 min. README.md says that a mark which could be read in two ways gets the log refused.
- Seen: it's accepted, with no notice, as A `5°C`, B `350°C` and C `300°C` at 2 h, and the page says "C stalled".
- Under `Minutes, A, B, C`, the rows `900, 800, 700, 600`, `960, 850, 750` and `1,020, 900, 800` give A `020°C` at minute 1, with only a notice that time runs backward. README.md says that such a number "is refused if the rows differ in width".

**3. A tab whose own save once failed saves over another tab's log without asking.** Open two tabs. In the first, with storage full, paste a log and light the kiln. Make room, and save a different log in the second. Then, in the first, choose Edit your log and Light the kiln.

- Right: "Another tab has saved a log since you began this one". README.md says that the page asks "before it saves over another tab's changes".
- Seen: the dialog closes, and the second tab's log is gone from storage, with no undo.

**4. A heading in Fahrenheit is shown as Celsius, unless it has exactly `°F`.** Leave the scale at °C.

    Hours,Firebox (Fahrenheit),Top (Fahrenheit)
    0,100,70
    1,1200,900
    2,2300,2200

- Right: it's refused, as `Firebox °F` is. README.md refuses a log "if a heading or a cell names the scale that wasn't chosen".
- Seen: it's accepted, and "Firebox (Fahrenheit)" peaks at `2300°C`. So it is with `(F)`, `deg F`, `℉` and `ºF` (an ordinal sign), and with `Hours / °F` over the times.

**5. On a phone, the chart's caption hides a set-aside reading's cross.** At 360 px, open the ticket's log with `1700?` for Top at hour 5, and pull the lever.

- Right: a cross at 1 h, as the ticket's case 2 says.
- Seen: the word "match", in "Slid to match Firebox", covers all but two specks of it.

### For the owner to decide

These follow README.md's rules, but could mislead a crew. None of them brings a notice.

- **Should a hold of the whole kiln be called a stall?** Firebox reads `200 300 400 500 600 700 800 900 900 900 900 1000 1100 1200 1300` hourly, and Top is always exactly 100 cooler. The page says "Firebox and Top stalled." With 50 cooler it finds no stall.
- **Should a section's soak at its peak be blamed for its neighbor's slow climb?** In the ticket's log, let Top read `900 1000 1050 1100 1150` at hours 5 to 9. Top falls from 1 h behind to 4 h behind, and the page says "Firebox stalled."
- **Should set-aside readings turn a stretch to ash?** This is README.md's open question. In the ticket's log, `900?` and `1100?` for Top at hours 8 and 9 lie on the straight line, yet they change the delay from 4 h to 1 h.
- **Should more slips be asked about?** In the ticket's log, Top's `1700` at both hours 5 and 6 gives a delay of 56 min and "Firebox stalled." Its `1000` at hour 5, or `1900` at hour 14, gives "Firebox and Top stalled."
- **Should stoking cycles get a delay?** For 10 hours, read every 10 minutes, A swings evenly between 1100 and 1220 each hour. B does so 80 minutes later and 30 cooler. The page says "B ran 5 h 33 min ahead of A."
- **Should a set-aside reading be able to slip into the notes?** With a comma too many, as in `5, 1100, , 1700?` under `Hours, Firebox, Top, Notes`, it becomes a note, and is missing from the chart and "Every reading".
- **Should `Hour` or `Time (hrs)` always mean elapsed hours?** The clock time `18.45` is read as 18 h 27 min, and `1400` and `1430` as 30 hours apart.

## 2027-01-08, second review, of 481f5dd

The code is the same as in the review above, so its findings stand, and weren't tried again.

### What was tried

This looked where that review didn't: at quote marks, files, the editor, and the page under a real pointer. It used the built site in headless Chromium, with mouse, touch and key events.

- About seventy logs by hand: ditto marks, commas in headings, notes of several lines, a missing heading, a log pasted twice, late entries, years from 0000 to 9999, and delays of over a day.
- Files with a byte order mark, in UTF-16, in Latin-1 and with nothing in them. A file over a log that couldn't be saved.
- 400 random steps in two tabs of one browser, with logs of 2 to 12 sections replacing each other in mid-replay. Nothing panicked, and the controls agreed with what was on show.
- Letting go of a drag outside the chart, changing the milestones while lined up by one, and the pointer's label at 320 to 414 px.
- Work on logs of about 50,000 readings. Sorting, searching, the lever, the gap and a key in the editor each took under a second, and a paste took under two. Text that's inserted without a key, as an input method does, took 18 s in a log of 25,000 lines. It does in a bare text box too, so that's Chromium's.

Below, `→` stands for a tab, and *the ticket's log* is as above.

### Bugs, worst first

**6. In a log with tabs, two ditto marks in one row move its readings into the wrong sections.**

    Hours→Firebox→Middle→Top
    0→900→800→600
    1→"→"→700
    2→1000→900→800

- Right: the log is refused, with line 3 named, as it is with commas or semicolons, or with one ditto mark. At the least, the 700 stays Top's. SPEC.md says that every reading is shown unchanged, and README.md that a line which can't be read gets the log refused.
- Seen: it's accepted, with no notice. At 1 h, Middle reads `700°C`, logged, and Top has only an estimate. With `1→"→200→"`, Middle's 200 becomes Firebox's.
- It changes the findings. Give the ticket's log a Middle of `100 200 400 600 800 1000 1150 1230 1260 1260 1260 1200 1080 960 840`, and the heat takes 3 h 56 min to climb. Write hour 9 as `9→"→"→1100`, since Firebox and Middle are unchanged, and it takes **1 h**, with no notice. Two blanks there give 3 h 56 min.

**7. A file replaces a log that couldn't be saved, without asking.** With storage full, paste the ticket's log and light the kiln. The page says that it couldn't be saved. Choose Edit your log, and open another log's file.

- Right: "Replace your unsaved text with this file?", as it asks if the kiln hasn't been lit. README.md says that the page "asks before unsaved text is left or replaced by a file".
- Seen: the text is replaced at once, and closing and reopening the editor doesn't bring it back. Light the kiln then discards the only copy, also without asking.

**8. On a phone, the pointer's label loses a reading's first figures, and so shows another temperature.** Give the ticket's log the times `2027-05-14 5:00` to `2027-05-14 19:00`. At 360 px, tap Firebox's dot at 11:00.

- Right: `1200°C at 2027-05-14 11:00`.
- Seen: `0°C at 2027-05-14 11:00`, under "irebox". The label runs off the chart's left edge. It loses 10 px of the reading at 390 px too. At 320 px it happens in the short-handed sample, to `1382°F at Day 1 22:35`.

**9. A sound log with decimal commas is refused if each heading has a comma.**

    Time, h;Firebox, °C;Top, °C
    0;100,5;90,5
    1;300,5;200,5

- Right: it's accepted. README.md allows semicolons and decimal commas. The same headings are accepted over `100.5`, and the same rows under `Hours;Firebox;Top`.
- Seen: every row is refused, as in "Line 2: “0;100” isn't a time", and nothing points to the headings. So it is with tabs.

**10. Readings with many decimals are printed over each other in the gauges.** A spreadsheet gives these when it converts from °F. At 1280 px, go to 1 h in this log.

    Hours,A,B,C,D,E,F
    0,20,20,20,20,20,20
    1,1037.777778,982.2222222,926.6666667,871.1111111,815.5555556,704.4444444

- Right: six readings that can be read.
- Seen: each `°C` lies on the next gauge's first figures, so the hundreds of B to F can't be made out. At 360 px they overflow too, and widen the page.

### For the owner to decide

README.md allows these, or doesn't speak of them.

- **Should a late entry set the day of the lines below it?** In `Day 2 08:00`, `Day 1 10:00`, `11:00`, `12:00`, the second is a late entry, and the crew then went on with Day 2. The last two are put on Day 1. The notice names only the late entry, which is sound.
- **Should a section that stalls along with the one below be cleared?** Call the ticket's Top "Middle", and add a Top that follows it by an hour. Both stick at 700 for three hours while Firebox climbs. The page says "Middle stalled", and Top's stall is "None seen".
- **Should a line inside a quoted note be a comment?** Potters number their cones. A spreadsheet's note with the lines `Cones:`, `#6 down`, `#7 soft` and `all well` is shown as "Cones: all well", and the firing is titled "6 down". If the note ends on a `#` line, the log is refused with "a quote isn't closed".
- **Should a row of numbers pass for the headings?** A log with no headings is refused, unless its first time has a slip. `Fri 18.00,20,18` gives sections named "20" and "18", and those two readings are gone.
- **Should hours take a decimal comma?** Under `Hours;A;B`, the reading `200,5` is accepted, but the time `0,5` "isn't a time". A spreadsheet that writes the one writes the other.
- **Should shared time count both of its ends?** Readings from minute 0 to minute 179 are said to share "3 h", and get a lag. The ticket's log has "7 h 1 min compared", for seven hours.
- **Should scrolling past the chart move the replay?** On a phone, a swipe up that begins on the chart scrolls the page. It also pauses the replay, and moved the autumn sample's from Thu 18:05 to Sat 18:40.
