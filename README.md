# Fire Climbs the Hill

This is a web page for potters who fire a long hillside kiln. A crew takes temperature readings at several points along the kiln, which the page calls *sections*. The page replays those readings as a glowing, cutaway dragon. It then estimates each section's *delay*, which is how far it ran behind the one below, and looks for a *stall*, where a section stopped climbing while its neighbor went on.

To start it, run this in the project's folder, and open the address that it prints.

```sh
stet run --watch
```

It needs Stet and Node 22.15 or later. Stet's pages are experimental, and this one has been tried only in Chromium.

## Find a delay and a stall

The page opens on a made-up firing. To try another, press **Paste your log**, paste in these lines, and press **Light the kiln**.

```csv
# Spring firing
Time, Firebox, Top, Notes
08:00, 200, 100, Kindling
09:00, 300, 200
10:00, 400, 300
11:00, 500, 400
12:00, 600, 500
13:00, 700, 500, Wet wood
14:00, 800, 500
15:00, 900, 500
16:00, 1000, 900
17:00, 1100, 1000
18:00, 1200, 1100
```

The heat begins to climb through the dragon, and a gauge under each section gives its temperature. Above the chart is the page's sentence of findings:

> The heat took 1 h to climb from Firebox to Top. Top stalled.

Further down, the table **How the heat traveled** gives Top's delay as "+1 h", and its stall as "3 h 12 min from Day 1 11:48".

Now press **Pull the lever**. That takes the delay out, so the chart's two curves lie on top of each other, except where Top stuck at 500°C.

To move through the firing, press **Play**, drag along the chart, or step from reading to reading with the arrows. Point at a dot on the chart to see its reading. Your own log can be pasted or opened from a file in the same way, and it never leaves your browser.

## What's proved, and what's only tested

The main rules are proved for every possible log. Once a log has been split into cells and accepted, each reading keeps its figures, its section and its minute. Each delay and stall is just the one that the rules below call for, and a long gap in the readings adds nothing to it.

Everything that the page shows, does and saves is only tested. So is splitting the text into cells, and [a few slips in a log go unnoticed](#slips-that-go-unnoticed). No real kiln's log has been tried, so it's only on made-up logs that a delay has been checked against the time that the heat really took.

## The rules, by subject

The rules in bold must always hold. Each subject ends by saying what's proved of it. A proof covers a function in site/src/rules whenever that function returns, and it isn't proved that they never panic.

### Writing a log

The first row names the time's column, then 2 to 12 sections from the firebox up, and then Notes if there are any. Commas, tabs or semicolons separate the cells. A file may have up to 2 MB. A line that begins with `#` is a comment, and the first with any words is the title. A spreadsheet's error such as `#REF!` or `########`, with other cells after it, isn't a comment. Notes at one minute are shown together.

A time is written in one of two ways.

- A clock time is `18:45`, `6:45 pm`, `Fri 18:45`, `Day 2 18:45` or `2027-05-14 18:45`, under any heading. One with no day has to be within 12 hours after the line above. A weekday is the one nearest to the line above, and is refused if that's over 12 hours back, since it could as well be in the next week. Seconds are dropped.
- A plain number is a time only if the first unit that its heading names, in English, is minutes or hours. It's read to the nearest minute. Under any other heading, such as `Time`, `Stunden`, `Seconds` or `Time (24h)`, the log is refused with one message, which names the first such line.

A reading is in °C or °F, as chosen in the editor, and is read to the nearest tenth of a degree. A point marks decimals. A comma marks the thousands in `1,250`, and the decimals in `812,5` or `0,250`. A blank, a dash, `n/a` or a lone `?` means no reading. One question mark after a reading, as in `1700?`, `812,5 ?` or `700°C?`, *sets it aside*. Every other reading is *counted*.

A log is taken whole or not at all, and a refusal names the lines at fault. It's refused if any line can't be read, and also for each of these.

- It lasts over 31 days, has over 50,000 readings, or has two for one section in one minute. Set-aside readings count toward these.
- A reading has the other scale's letter, or a section's name has the other scale's `°C` or `°F`.
- A reading such as `1100` or `1100?` stands under Notes. One with words, such as `6 logs in` or `about 1200?`, is a note.
- A quote mark runs on over the readings of later rows.
- A time or a section's cell has a tab between its quote marks, as two ditto marks (`"`) in a row of tabs do. A quoted heading or note may have tabs.
- A point could mark the thousands, as in `1.250`, and no counted number such as `20.125` shows that the log has three decimals.
- Commas separate the cells, and one of them could be a reading's own. That's a comma between figures if the row's time has a space after its comma, or one as in `1,250` if the rows differ in width. It may be between two sections, or between the last section and the notes, whatever follows the figures.
- Commas separate the cells, and one of them could be a plain-number time's own. That's so if a figure comes straight after it, and any comma between the row's sections has a space, as in `2,5, 350, 300`.

Two kinds of sound log are refused as well. A time can't have a decimal comma, even between semicolons. And if every heading has a comma, as in `Time, h;Firebox, °C;Top, °C`, a log with decimal commas may be split at those, and the messages then blame its times.

*Proved.* In a log that's accepted, every named column but the time and the notes is a section, and its readings are just those in its cells. Each has its cell's own text, the value that this spells and the minute that its row's time means, and is set aside exactly when the cell ends in a question mark. No time is a plain number unless the heading names minutes or hours, and no weekday is put over 12 hours before the line above.

*Only tested.* Tests cover splitting the text into rows and cells, the refusals and their order, which unit a heading names, the title, the notes, and the first and last times. To show that a sound log is accepted, they read back generated logs in every style of time and with each separator.

### Slips that go unnoticed

Each of these can give readings, times or notes that nobody meant, and the log is still accepted.

- With no space after a comma between the row's sections, the text can't settle whether a time has a comma of its own. So `2,5,350,300` is read as 5, 350 and 300 at time 2, and `1,020,900,800` as 020, 900 and 800 at time 1.
- The same goes for a reading, if the time's comma has no space. So `2,1200,812,5 cone 6` gives 812 and the note `5 cone 6`. If all the rows are equally wide, `2,1200,1,150 cone 6` gives 1 and the note `150 cone 6`.
- A ditto mark that ends one line and another in place of the next line's time make one blank cell. That joins the two rows, and moves the second's readings if there are sections left to take them.
- Under a heading such as `Hour` or `Time (hrs)`, a clock time with no colon is read as a count of hours. So `18.45` is 18 h 27 min, and `1400` and `1430` are 30 hours apart. Under `Minutes`, `1845` is minute 1845.
- A late entry sets the day of the times below it that have none. After `Day 2 08:00` and `Day 1 10:00`, `11:00` is on Day 1, and the page asks only about the late entry.
- There are no time zones. When the clocks go back, that hour's readings are shuffled together, or refused if a section has two in one minute. When they go forward, the firing seems an hour longer.
- A line that begins with `#` is a comment even inside a quoted note. So `#6 down` is dropped from a note of several lines, and may become the title. If the note ends on such a line, its closing quote mark goes too, and the log is refused.
- Missing headings are noticed only if the first row begins with a time that can be read. So a first row of `Fri 18.00,20,18` is taken for the headings, and its readings become the sections' names.
- A scale that's written as `Fahrenheit`, `(F)`, `deg F`, `℉` or `ºF`, or that stands over the times, isn't noticed. The log is read in the scale that was chosen.

### Curves and ash

**Every logged reading is shown unchanged at its recorded minute.** `812,50` is printed as `812,50`, and is quoted with its own time wherever the lever has moved it.

A section's *curve* runs straight from each counted reading to the next, and a temperature between two of them is marked ≈. Its *peak* is its hottest counted reading, or the last of them if several tie. A section whose readings are all set aside has "None counted" for its peak.

A *long gap* is more than 2 hours between two counted readings, which can be changed on the page until it's reloaded. *Ash* is time at which a section's temperature is unknown. That's a long gap, and the time before its first counted reading and after its last. All other time is *readable*. **Long gaps appear as ash, and contribute nothing to a delay.**

**Changing a set-aside reading's value changes no delay, peak or stall, nor any figure in the table "Arrivals and soaks",** since those all come from the curves. Nor can such a reading shorten a gap. In an hourly log, one that's set aside is bridged, and two in a row are ash until the long gap is set to 3 hours.

*Proved.* The curve, the peak and the ash are as described, and an estimate is on its straight line to within a tenth. At a counted reading's minute its section gives that very reading, and an estimate is never passed off as one. A reading is quoted as its own text and the scale's symbol, with a question mark only if it's set aside. A time of day is printed with the right hour and minute. Two curves are compared only where neither is ash, and two firings with the same counted readings have all of those figures the same.

*Only tested.* Tests cover printing a time's day, or a plain number of minutes or hours. They also check that a log's text gives the same figures when its set-aside values are changed or left blank.

### Delays

To find a delay, the page slides a section's curve through time along the one below. It uses only their *heating*, which is each curve up to its peak. The delay is the slide, up to 24 h 15 min either way, that leaves the least average difference between them. A tie goes to the smaller slide, and then to the upper section being later. The *whole climb* is the sum of the delays, and is given if they're all known.

**Two sections that share too little readable time get no delay.** They need 3 hours of readable heating in common, both as logged and after sliding. A shared stretch counts the minutes at both of its ends. Only slides that are in range and share that much are candidates, and there's no delay if the best of them has any of these faults.

- It matches only a flat stretch. Each curve has to span 50 degrees, of the log's own scale, in the shared minutes that the slide brings within 200 degrees of each other.
- It isn't clearly the best. Sliding 15 minutes more and 15 minutes less must both fit worse, and still share 3 hours. Nor may a slide of one minute more or less fit better, even if it's no candidate.
- It has a *rival*, as in a log of nothing but stoking cycles. That's another candidate which matches more than a flat stretch and leaves at most twice the best's average difference, where some candidate between the two leaves over three times the best's.

A section that just runs cooler reaches each temperature later, and that counts as delay too. Stoking cycles have no rival if they're too noisy or too unlike for any slide to be three times worse, as when they span 120 degrees and one section runs 30 cooler. Their delay can be out by whole cycles.

*Proved.* A delay or a whole climb is given exactly when these rules have one, and it's that one.

*Only tested.* That the best fit is the time that the heat really took is only tested. Copies of a curve are found to the minute, and the delays that the noisy autumn sample was made with to within 6 minutes. Of 400 made-up long holds that were logged only by day, at least three in four get a delay, and none is over 30 minutes out. Exactly repeated stoking cycles get the true delay or none. Tests also compare the search with trying every slide.

### Stalls

A section is judged against the one below, or against the one above if there's no delay to the one below. Their delay is removed first. A section with no delay to either can't be judged, and the page says so.

A section *idles* while neither curve is ash, and in every two hours it gains at most 20 °C and its neighbor gains over twice as much. A fall counts as no gain. The *cost* is how much more the neighbor gained in all. A stall is two hours or more of idling that cost over 80 °C.

A section is *cooling* after its last counted reading that's no more than 20 °C (36 °F) below its peak. No minute of cooling is part of a stall, so idling that runs on into it is cut off at that reading. A section that sticks near its peak can therefore stall, and so can one that sags and recovers.

Each section's costliest stall is shown. It's measured *whole*, from where the idling began to where it had cost the most. If nothing is a stall when it's measured that way, the costliest part that is one is shown.

A log can't say why a section fell or held, so these rules have limits. A fire that dies for good reads as cooling, and very slow cooling can read as a stall. A hold at the peak can too, if the neighbor is still climbing. A section that only repeats the stall below it reads "None seen". And if one section is always 100 °C cooler and the whole kiln is held for three hours, both can be said to have stalled.

*Proved.* If a section can be judged and any stretch of it is a stall, one is shown, and it's the one that these rules call for. A section is never said to have stalled if it gained over 20 °C in every two hours until it cooled, or if it stays a fixed number of degrees from its neighbor once their delay is removed.

*Only tested.* Tests cover which is shown of two stalls that cost the same. They also compare the stalls with trying every stretch.

### Notices

The page asks about what looks wrong in a log that it has accepted, in *notices* below its sentence of findings. A notice names the first five cases, counts the rest, and changes no figure.

- A counted reading is *wild* if it's over 300 °C (540 °F) above both the counted readings beside it in its section, or over that much below both, with no long gap on either side. Each is named by its section, text and time, earliest first and then from the firebox up. It still counts, and the notice says how to set it aside.
- A line *runs backward* if its time is earlier than that of the nearest line above it that has a reading. Each is named by its number and its time as written, and is still read at that time, since a late entry is sound. Nothing is said of a log in which no line's time is later than the one above.

A smaller slip gets no notice. Nor do two in a row, one beside a long gap, one in a section's first or last reading, or a wrong time that still runs forward.

*Proved.* The list of wild readings has just those that are wild, earliest first, and a section that never fell has none. The list of backward lines has just those that run backward, in the log's order, and is empty for a log that's oldest first or newest first throughout.

*Only tested.* Tests cover numbering the lines, and making a notice out of each list.

### Milestones

A *milestone* is a temperature at which each section is timed, in the table "Arrivals and soaks". There are up to four, in rising order. Each is a whole number of degrees from 1 to 3000, typed in figures alone. Anything else, a repeat or a fifth is refused with a reason. They start as 600, 1000 and 1200 °C, or 1100, 1800 and 2200 °F. **Milestones change no reading, delay, peak or stall.**

The table follows the long-gap setting, and never the lever. A minute is *hot* if the curve there is at or above the milestone.

- The *arrival* is the first hot minute, marked ≈ if it has no counted reading. If the minute before is ash, it's *untimed*, and reads "by" that time. With no hot minute, the section reads "Not seen". Choosing an arrival shows that section at that minute.
- The *lag* is the arrival less that of the section below, and may be zero, negative or over a day. Both arrivals must be timed, and the two must share 3 hours of readable heating, as logged and after sliding by the lag. Otherwise the table gives the first of those reasons. A lag needs no clear fit, and a rival doesn't stop it. A milestone's whole climb is the sum of its lags, and is given if they're all known.
- The *soak* counts each step from a hot minute to the next minute, if that's hot too. Cooling counts, and so does every return after a dip. It reads "at least" if any hot minute is next to ash.

**Ash never times an arrival, gives a lag or adds to a soak. For one section, a hotter milestone never has an earlier arrival or a longer soak.**

Ash can hide an earlier arrival or more soak, even where the table has no "by" or "at least", or says "Not seen", since a section may have heated and cooled again unread. And one high reading makes an arrival, even a wild one.

*Proved.* A milestone is added exactly when these rules allow it, the list stays in rising order, and adding or removing one changes no other. Each arrival, lag, soak and whole climb is as described, and the rules on ash and on a hotter milestone hold.

*Only tested.* Tests cover which reason is given for a refused milestone or a missing lag, the ≈ on an arrival, and that milestones change no other figure. They also compare the arrivals and soaks with a list of the hot minutes.

### The lever

The lever removes the delays, or a milestone's lags if that's chosen under "Line up by". Part of a pull removes that share of each, less any fraction of a minute. An unknown one is left in, so that its section moves only as far as the one below. The dragon, its labels, the gauges, the chart and the replay follow the lever. The sentence of findings and "How the heat traveled" always give the delays.

Changing the choice leaves the lever where it is, and locks it if there's nothing to remove. The chart's caption names a chosen milestone and any lag that's left in, even when nothing moves. The choice returns to Best fit when its milestone is removed, a log is opened or the page is reloaded, and when another tab removes the milestone or replaces the log on show.

*Proved.* Each pull moves the sections as described, and pulling further never moves a pair back apart. A full pull moves the top section by the whole climb, and brings the arrivals of two neighbors with a lag to the same minute. The replay's and the chart's span of time reaches every reading, wherever it has been slid. The arrows stop only at readings, counted or set aside, and skip none.

*Only tested.* Tests cover giving the lever the delays or the lags that were chosen, and when that choice returns to Best fit.

### The chart, the gauges and the list

The chart draws a counted reading as a dot, and a set-aside one as a cross, on top of any dot. It stretches to reach both, and either can be pointed at and chosen. Where several coincide, that's the one on top. To keep changes quick, a section with more dots than the chart has pixels across gets small squares on a hairline, and one with that many crosses gets thin ones. Each milestone has a dashed line, labeled on the axis, which the chart doesn't stretch to reach. Each timed arrival is a hollow diamond. Every mark slides with its section.

The list "Every reading", the pointer's label and the gauge at its minute quote a set-aside reading as `1700°C?` and say "set aside", even amid ash. The dragon's glow follows the curve.

From 320 px up, every quoted reading is shown whole. The gauges widen to fit the log's longest, and elsewhere a long one may wrap, even between its figures. On a phone, the chart's caption can cover a dot or a cross, which can still be pointed at. A swipe that begins on the chart moves the replay as well as the page.

*Only tested.* Nothing here is proved. Page tests read back the gauges, the tables and the pixels of both canvases, and measure each quoted reading and notice at several widths. Apart from the spacing of the chart's times, the lettering on the canvases has only been checked by eye.

### What the browser keeps

The browser keeps one log, with no undo. It also keeps a list of milestones for each scale, even an empty one, across logs, tabs and reloads. If a saved log is no longer accepted, the page says so and keeps its text.

The page asks before unsaved text is left or replaced by a file, and before it saves over another tab's changes. A log that was lit when the browser had no room for it is still replayed, and counts as unsaved text. The browser has no lock on its storage, so two saves within a few milliseconds can miss each other.

*Only tested.* Nothing here is proved. Tests have two tabs act by turns, and try each step that can follow a failed save.

## The code

```sh
stet test     # needs Chromium too
stet prove
```

In site/src, rules/ has the plain functions, paint/ draws on the canvases, and views/ has the markup, with each view's styles beside it. The state is in logbook.stet, keeping.stet, milestones.stet, replay.stet and lever.stet. A log is read by rules/notebook.stet, which lists the order of the refusals. The tests share helpers.tests, logs.tests and canvases.tests, and those of the rules share rules/helpers.tests and rules/made_up.tests.

The proofs are held to the spec functions `is_faithful`, `minute_meant`, `is_delay`, `is_whole_climb`, `is_worst`, `is_visit`, `is_lag`, `is_wild` and `runs_backward`, and rules/proofs/ has their lemmas. Indexes and ranges that the compiler couldn't prove, such as a firing's having two sections and two times, are checked as the page runs.

The page uses Stet's look, data_table, code_view's field, dialog, tooltips, uploads and icons. It leaves out zoomable, since a drag on the chart moves through time and the dragon always fits. It leaves out shortcuts, tabs and toasts too, since its few controls take the keyboard already, everything is on one page, and a mistake is best shown beside the log. It leaves out combobox's MultiSelect for the milestones, since that ends an entry at a comma, and so would take `1,200` as 1 and 200. The question before a file replaces text is the browser's own, since the editor is a dialog already.
