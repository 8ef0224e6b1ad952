# Fire Climbs the Hill

A web page that replays a long kiln's temperature log as a glowing, cutaway dragon. It estimates how far each section ran behind the one below, and a lever removes those delays, so that the curves stack and a stall stands out.

It's written in Stet, whose pages are experimental, and has been tried only in Chromium.

    stet run --watch    # serves it, and prints its address
    stet test           # needs Node 22.15 or later, and Chromium
    stet prove

## Using it

The page opens on one of two made-up firings. Press **Play** to watch the heat climb, and **Pull the lever** to stack the curves. The arrows step from reading to reading. On the chart, point at a dot or a cross to see its reading, or drag to move through time. Where dots coincide, that's the one on top. From 320 px up, every quoted reading is shown whole. The gauges widen to fit the log's longest, and elsewhere a long one may wrap, even between its figures. **Arrivals and soaks** times each section at temperatures that you choose, and **Line up by** has the lever stack the curves at one of them.

**Paste your log** takes text or a file, with commas, tabs or semicolons. The browser keeps one log, with no undo, and sends it nowhere. If a saved log is no longer accepted, the page says so and keeps its text. The page asks before unsaved text is left or replaced by a file, and before it saves over another tab's changes. A log that was lit when the browser had no room for it is still replayed, and counts as unsaved text.

    # Spring firing
    Time, Firebox, Middle, Top, Notes
    Fri 18:00, 20, 18, 18, Lit
    18:45, 95, -, 21

- Name 2 to 12 sections, from the firebox up. The title and the notes are optional, and notes at one minute are shown together. A log may have 31 days and 50,000 readings, in °C or °F, and is refused if a reading has the other scale's letter, or a section's name has its `°C` or `°F`.
- A time is `18:45`, `6:45 pm`, `Fri 18:45`, `Day 2 18:45` or `2027-05-14 18:45`. These need no unit in their heading.
- A plain number is a time only if the first unit that its heading names, in English, is minutes or hours. Under any other heading, such as `Time`, `Stunden`, `Seconds` or `Time (24h)`, the log is refused with one message, which names the first such line. Under `Minutes`, `1845` is minute 1845.
- A time with no day has to be within 12 hours after the line above, even if that's a late entry. So a late entry sets the day of the dayless times below it: after `Day 2 08:00` and `Day 1 10:00`, `11:00` is on Day 1. A weekday is the one nearest to the line above, and is refused if that's over 12 hours back, since it could as well be in the next week. Seconds are dropped, and a change to summer time isn't allowed for.
- A comma marks the thousands in `1,250`, and the decimals in `812,5` or `0,250`. A point marks decimals. The page calculates with the nearest tenth of a degree, and the nearest minute to a plain number.
- A mark that could be read in two ways gets the log refused, where the text shows the doubt. So `1.250` needs another number such as `20.125` to show that the log has three decimals. Where commas separate the cells, a comma between figures is refused if the row's time has a space after its comma, and a reading such as `1,250` is refused if the rows differ in width. That holds between two sections, and between the last section and the notes, whatever follows the figures. Otherwise the comma separates two cells.
- Where commas separate the cells, a plain-number time is refused if its comma has a figure straight after it, and any comma between that row's sections has a space after it, as in `2,5, 350, 300`.
- A reading under Notes, such as `1100` or `1100?`, is refused as a stray. A note with words, such as `6 logs in` or `about 1200?`, is a note.
- A time or a section's cell with a tab between its quote marks is refused, since two ditto marks (`"`) in a row of tabs look just like that. A quoted heading or note may have tabs.
- To set a doubtful reading aside, put one question mark after it, as in `1700?`, `812,5 ?` or `700°C?`. It's still shown, but isn't counted.
- A blank, a dash or a lone `?` means no reading, and a line that begins with `#` is skipped, unless that's a spreadsheet's error such as `#REF!` or `########`, with other cells after it. If any line can't be read, a section has two readings in one minute, or a quote mark runs on over readings, the log is refused and the lines are named.

### Its limits

The first seven can give figures that nobody meant, with no notice.

- With no space after a comma between the row's sections, the text can't settle whether a time has a comma of its own. So `2,5,350,300` is read as 5, 350 and 300 at time 2, and `1,020,900,800` as 020, 900 and 800 at time 1.
- Nor can it for a reading, if the time's comma has no space. So `2,1200,812,5 cone 6` gives 812 and the note `5 cone 6`. If all the rows are equally wide, `2,1200,1,150 cone 6` gives 1 and the note `150 cone 6`.
- A ditto mark that ends one line and another in place of the next line's time make one blank cell. That joins the two rows, and moves the second's readings if there are sections left to take them.
- Under a heading that names hours, such as `Hour` or `Time (hrs)`, a clock time with no colon is read as a count of hours. So `18.45` is 18 h 27 min, and `1400` and `1430` are 30 hours apart.
- A line that begins with `#` is a comment even inside a quoted note. So `#6 down` is dropped from a note of several lines, and may become the title. If the note ends on such a line, its closing quote mark goes too, and the log is refused.
- A log with no headings is refused only if it begins with a time that can be read. So a first row of `Fri 18.00,20,18` is taken for the headings, and its readings become the sections' names.
- A heading's scale is noticed only as `°C` or `°F` in a section's name. `Fahrenheit`, `(F)`, `deg F`, `℉`, `ºF` and anything over the times aren't, so the log is read in the scale that was chosen.
- A sound log with semicolons or tabs and decimal commas can be refused if every heading has a comma, as in `Time, h;Firebox, °C;Top, °C`. The messages then blame its times. Take the commas out of the headings.
- On a phone, with the lever pulled, the chart's caption can cover a dot or a cross. It can still be pointed at, and is still in "Every reading".

## The rules that it keeps

1. **Every logged reading is shown unchanged at its recorded minute.** `812,50` is printed as `812,50`, and a temperature between readings is marked ≈. The lever moves where a reading is drawn, but it's still quoted with its own time.
2. **Long gaps appear as ash, and contribute nothing to a delay.** A long gap is more than 2 hours between one section's counted readings, which can be changed on the page until it's reloaded. The dragon also shows ash before a section's first counted reading and after its last.
3. **Two sections that share too little readable time get no delay.** They need 3 hours of readable heating in common, both as logged and after sliding.
4. **Ash never times an arrival, gives a lag or adds to a soak.**
5. **For one section, a hotter milestone never has an earlier arrival or a longer soak.**
6. **Milestones change no reading, delay, peak or stall.**
7. **Changing a set-aside reading's value changes no delay, peak, stall, arrival, lag or soak.** A log with none set aside has every reading counted.

The brief leaves the rest open, and this is what was decided.

- A *delay* is the slide, up to 24 h 15 min either way, that leaves the least average difference between two neighbors. A tie goes to the smaller slide, and then to the upper section being later. Each curve counts only up to its peak. A section that just runs cooler reaches each temperature later, and that counts as delay too.
- There's also no delay if no slide clearly fits best, or if the best one matches only a flat stretch: each curve has to span 50 degrees, of the log's own scale, in the shared minutes that the slide brings within 200 degrees of each other. The best is clear if 15 minutes more and 15 minutes less both fit worse, and both still share 3 hours. It isn't if the next minute's slide fits better, and was left out only for its range or its shared time.
- Nor is the best clear if it has a *rival*, as in a log of nothing but stoking cycles. That's another slide which leaves at most twice the best's average difference and matches more than a flat stretch, where some slide between the two leaves over three times the best's. Only slides that are in range and share 3 hours count, as either. So one broad dip, as a stalled section has, still gives a delay. So do cycles that are too noisy or too unlike for any slide to be three times worse, as when they span 120 degrees and one section runs 30 cooler. That delay can be out by whole cycles.
- The lever leaves an unknown delay in, so that section moves only as far as the one below it.
- A *stall* is a stretch, with no ash on either curve, in which a section gained at most 20 °C in every two hours, while its neighbor at the same stage gained over twice as much, and over 80 °C more in all. The neighbor is the one below, or the one above if there's no delay to the one below. A stall lasts two hours or more, and a fall counts as no gain.
- So a section that only repeats the stall below it shows none of its own, and reads "None seen".
- A section with no delay to either neighbor can't be judged, and the sentence above the chart says so.
- Each section's worst stall is shown. It's measured *whole*, from where the idling began to where it had cost the most. If nothing is a stall when it's measured that way, the costliest part that is one is shown.
- A section is *cooling* after its last reading that's within 20 °C (36 °F) of its peak, and exactly 20 °C below is within. No minute of cooling is part of a stall, or counts toward its loss. A stall that would run on into the cooling ends at that reading, and is shown only if what's left is still a stall, of two hours or more, whole or in part. So a section that sticks near its peak has stalled, and so has one that sags and recovers.
- A log can't say why a section fell. A fire that dies for good reads as cooling, and very slow cooling can read as a stall.

The page also asks about what looks wrong, in *notices* below the sentence of findings. A notice changes no reading, delay, peak or stall. It names the first five, and counts the rest.

- A reading is *wild* if it's over 300 °C (540 °F) above both its section's previous and next readings, or over that much below both, with no long gap on either side. Each is named by its section, text and time, earliest first and then from the firebox up. It still counts, so it may have changed the delays and stalls, and the arrivals, lags and soaks too, and the notice says how to set it aside. A smaller slip goes unnoticed, and so do two in a row, one beside a long gap, and one in a section's first or last reading.
- A line *runs backward* if its time is earlier than that of the nearest line above it that has a reading. Each is named by its number and its time as written, and is still read at that time, since a late entry is sound. Nothing is said of a log that's newest first throughout, where no line's time is later than the one above. There are no time zones, so when the clocks go back, that hour's readings are shuffled together, or refused if a section has two in one minute. A wrong time that still runs forward goes unnoticed.

### Readings that are set aside

A reading whose cell ends in one question mark is *set aside*, and any other is *counted*. The rest of the cell has to be a reading, and it's still that section's one reading for its minute, and one of the log's 50,000. Wherever these rules speak of the readings behind a curve, a gap, a peak, a stall or an arrival, they mean the counted ones.

- The curve and the dragon's glow run straight from the counted reading before it to the one after. A curve begins at its first counted reading and ends at its last. So an arrival at a set-aside reading's minute is marked ≈.
- **If those two are a long gap apart, the stretch is ash,** as rule 2 has it, and not a straight line. A set-aside reading gives no temperature, so it can't shorten a gap. In an hourly log, one set aside is bridged, and two in a row are ash until the long gap is set to 3 hours.
- It's listed in "Every reading", and the arrows stop at it. The chart marks it with a cross at its own value, on top of any dot, and stretches to reach it. Crowded crosses are drawn thin. The cross slides with its section, and can be pointed at and chosen. The list, the pointer's label and the gauge at its minute quote it as `1700°C?` and say "set aside", even amid ash. A section with no other readings has "None counted" for its peak.
- It's never wild, and other readings are judged wild against counted ones only. Nor does `20.125?` show that a log has three decimals.
- A quote mark that runs on over set-aside readings to a later row gets the log refused.

### Milestones

A *milestone* is a temperature at which each section is timed. There are up to four, in rising order. Each is a whole number of degrees from 1 to 3000, typed in figures alone. Anything else, a repeat or a fifth is refused with a reason. They start as 600, 1000 and 1200 °C, or 1100, 1800 and 2200 °F. The browser keeps one list for each scale, even an empty one, across logs, tabs and reloads.

Their table has a part for each milestone. It follows the long-gap setting, and never the lever. A minute is *hot* if its temperature, logged or estimated, in tenths, is at or above the milestone. Here ash includes the time before a section's first counted reading and after its last.

- The *arrival* is the first hot minute, marked ≈ if it has no counted reading. If the minute before is ash, it's *untimed*, and reads "by" that time. With no hot minute, the section shows just "Not seen". Choosing an arrival shows that section at that minute.
- The *lag* is the arrival less that of the section below, and may be zero, negative or over a day. Both arrivals must be timed, and the two must share 3 hours of readable heating, as logged and after sliding by the lag. Otherwise there's none, and the table gives the first of those reasons. A lag needs no clear fit, so the rule on rivals stands for delays, and doesn't stop a lag.
- The *soak* counts each step from a hot minute to the next minute, if that's hot too. Cooling counts, and so does every return after a dip. It reads "at least" if any hot minute is next to ash.
- A milestone's *whole climb* is the sum of its lags, and is given if they're all known.
- The chart has a dashed line for each milestone, labeled on the axis, and doesn't stretch to reach one. Each timed arrival is a hollow diamond, which slides with its curve. A section with more readings than the chart has pixels across is drawn with small squares and a hairline, to keep changes quick.
- **Line up by** has the lever remove a milestone's lags in place of the delays. Part of a pull removes that share, and an unknown lag is left in. The dragon, its labels, the gauges and the replay follow, and the chart's caption names the milestone and any lag left in, even when nothing moves. The sentence of findings and "How the heat traveled" still use the best fit.
- Changing that choice leaves the lever where it is, and locks it if there's nothing to remove. The choice returns to Best fit when its milestone is removed, a log is opened or the page is reloaded. That includes another tab's removing the milestone, or replacing the log on show.

These figures have limits. Ash can hide an earlier arrival or more soak, even where the table has no "by" or "at least", or says "Not seen", since a section may have heated and cooled again unread. And one high reading makes an arrival, even a wild one.

## What's proved

These hold for every input to the functions in site/src/rules, whenever they return. They cover working out the figures. Handing the right ones to the gauges, the tables, the chart and the lever, and showing them, is only tested.

**Readings.** The proof starts once the text has been split into rows and cells. So it doesn't stop a row from being wrongly split at a comma or a quote mark. Refusing such a row is only tested, and has the limits above.

- In a log that's accepted, every named column but the time and the notes is a section. Each of its cells is a reading, unless it's blank, a dash, a lone `?` or `n/a`, and it has no other readings.
- A reading is set aside exactly when its cell ends in a question mark. A section's curve has all of its other readings, and none that's set aside. No minute has one of each.
- A reading's text is its cell's own figures, sign and marks, and its value is the number that they spell, to the nearest tenth. Its minute is the one that its row's time means, in any of the styles above. No time is a plain number unless the heading names minutes or hours. Which unit a heading names is only tested. In a log of weekdays, no line is put over 12 hours before the one above.
- At a reading's minute, its section gives that very reading, and an estimate is never passed off as one. A reading is quoted as its own text and the scale's symbol, with a question mark only if it's set aside. An estimate lies on the straight line between the counted readings on either side, to within a tenth.
- A minute is ash exactly when it has no counted reading and isn't in a short gap between two.
- A time of day is printed with the right hour and minute.
- A section's peak is its hottest counted reading, or the last of them if several tie.

**Delays and stalls.**

- A long gap adds nothing to a delay. Two curves are compared only at the minutes when neither is ash.
- No delay is given for neighbors with under 3 hours of readable heating in common, as logged or after sliding.
- A delay is the best fit of all the slides in range that share 3 hours. One is given exactly when the rules above have one, so none has a rival.
- The whole climb is the sum of the delays, and is given exactly when they're all known.
- A stall that's shown meets every part of the rule above, against the right neighbor and at its delay. It never includes a minute at which its section was cooling, or was ash.
- If a section has a delay to a neighbor and any stretch of it is a stall, one is shown, and it's the worst as described above.
- A section is never said to have stalled if it gained over 20 °C in every two hours until it cooled.
- Nor is one that stays a fixed number of degrees from its neighbor *once their delay is removed*. That isn't so for the curves as logged. Running cooler counts as delay, so if one section is always 100 °C cooler and the whole kiln is held for three hours, both can be said to have stalled.

**Milestones.**

- Any whole number from 1 to 3000, typed in figures, is added unless it's a repeat or a fifth, and nothing else is. The list is always in rising order, and adding or removing one milestone changes no other.
- An arrival is the first hot minute, and there's none only if no minute is hot. It's timed exactly when the minute before isn't ash. A soak is the count of steps between hot minutes, and is "at least" exactly when a hot minute is next to ash.
- No arrival is timed inside a long gap or at the reading that ends it, and no step of the gap is counted in a soak.
- For one section, a hotter milestone never has an earlier arrival or a longer soak.
- A lag is given exactly when both arrivals are timed and 3 hours are shared, as logged and after sliding, and it's their difference. The whole climb is the sum of the lags, and is given exactly when they're all known.

**Readings that are set aside.** Two firings with the same counted readings have the same delays, peaks, stalls, arrivals, lags and soaks, whatever each has set aside. No set-aside reading is called wild.

**Notices.**

- The list of wild readings has every reading that's wild by the rule above, and no other, earliest first. A section that never fell has none.
- The list of backward lines has every line that runs backward, and no other, in the log's order. It's empty for a log that's oldest first or newest first throughout. Each line has its row's number, its time as written, and the minute that this means. Numbering the rows is only tested.

**The lever and the replay.**

- At rest, the lever moves nothing. Fully pulled, it removes each known delay exactly, and so moves the top section by the whole climb. Part of the way, it removes that share of each, less any fraction of a minute, and pulling further never moves a pair back apart. It never moves a pair with no delay against each other.
- The same holds for a milestone's lags, and a full pull brings the arrivals of two neighbors with a lag to the same minute.
- The replay's and the chart's span of time reaches every reading, counted or set aside, wherever it has been slid. The arrows stop only at readings, of either kind, and skip none.

## What's only tested

- Splitting the text into rows and cells, and that a sound log is accepted. Generated logs in every style of time, with each separator, are read back in full.
- The refusal of a spoiled line, of a comma or a point that could be read in two ways, of ditto marks, and of a heading in another unit or scale. Generated rows put a number's marks in the time and in every column, and quote their cells in several ways.
- The refusal of a cell such as `700??` or `?700`, and that a log's text gives the same figures when its set-aside values are changed or left blank.
- That the gauge, the list and the chart show a set-aside reading, and that the chart stretches to reach it.
- Which headings name minutes or hours, the title and the notes, the first and last times, a log's limits, and the refusal of mixed styles or of a reading past the last section, set aside or not.
- Writing back a time's day, and a plain number of minutes or hours.
- That the best fit is the time that the heat really took. Copies of a curve are found to the minute, and the delays that the noisy autumn sample was made with to within 6 minutes. Of 400 made-up long holds that were logged only by day, at least three in four get a delay, and none is over 30 minutes out. Exactly repeated stoking cycles get the true delay or none. No real kiln's log has been tried.
- That a notice names the first five of its list, counts the rest, and fits a phone.
- Which reason is given for a refused milestone or a missing lag, and the ≈ on an arrival.
- That the milestones are kept for each scale, that the lever is given the delays or the lags that were chosen, and when that choice returns to Best fit.
- That milestones change no reading, delay, peak or stall. The code that finds those is never given the milestones.
- Which is shown of two stalls that cost the same.
- That a typed or saved log isn't lost without a warning, with two tabs acting by turns, or after a save has failed. The browser has no lock on its storage, so two saves within a few milliseconds can miss each other.
- That a quoted reading fits in the gauges, a notice, the peaks, the list and the pointer's label, at several widths from 320 px.
- What the page shows, says and does. Page tests read back the gauges, the tables and the pixels of both canvases. Apart from the spacing of the chart's times, the lettering on the canvases has only been checked by eye.

Tests also compare the delays with trying every slide, the stalls with trying every stretch, and the arrivals and soaks with a list of the hot minutes, on generated curves that are unlike each other.

It isn't proved that these functions never panic. Indexes and ranges that the compiler couldn't prove, such as a firing's having two sections and two times, are checked as the page runs.

## The code

In site/src, rules/ has the plain functions, paint/ draws on the canvases, and views/ has the markup. The state is in logbook.stet, milestones.stet, replay.stet and lever.stet. The rules that the proofs are held to are the spec functions `is_faithful`, `minute_meant`, `is_delay`, `is_worst`, `is_visit`, `is_lag`, `is_wild` and `runs_backward`, and rules/proofs/ has their lemmas.

It uses Stet's look, data_table, code_view's field, dialog, tooltips, uploads and icons. It leaves out zoomable, since a drag on the chart moves through time and the dragon always fits. It leaves out shortcuts, tabs and toasts too, since its few controls take the keyboard already, everything is on one page, and a mistake is best shown beside the log. It leaves out combobox's MultiSelect for the milestones, since that ends an entry at a comma, and so would take `1,200` as 1 and 200. The question before a file replaces text is the browser's own, since the editor is a dialog already.
