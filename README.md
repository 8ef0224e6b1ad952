# Fire Climbs the Hill

A web page that replays a long kiln's temperature log as a glowing, cutaway dragon. It estimates how far each section ran behind the one below, and a lever removes those delays, so that the curves stack and a stall stands out.

It's written in Stet, whose pages are experimental, and has been tried only in Chromium.

    stet run --watch    # serves it, and prints its address
    stet test           # needs Node 22.15 or later, and Chromium
    stet prove

## Using it

The page opens on one of two made-up firings. Press **Play** to watch the heat climb, and **Pull the lever** to stack the curves. The arrows step from reading to reading. On the chart, point at a dot to see its reading, or drag to move through time.

**Paste your log** takes text or a file, with commas, tabs or semicolons. The browser keeps one log, and sends it nowhere.

    # Spring firing
    Time, Firebox, Middle, Top, Notes
    Fri 18:00, 20, 18, 18, Lit
    18:45, 95, -, 21

- Name 2 to 12 sections, from the firebox up. The title and the notes are optional. A log may have 31 days and 50,000 readings, in °C or °F.
- A time is `18:45`, `6:45 pm`, `Fri 18:45`, `Day 2 18:45` or `2027-05-14 18:45`. A plain number is minutes, or hours if the heading says so.
- A time with no day has to be within 12 hours after the line above. A weekday is the one nearest to the line above. Seconds are dropped, and a change to summer time isn't allowed for.
- A blank or a dash means no reading. If any line can't be read, or a section has two readings in one minute, the log is refused and the lines are named.

## The rules that it keeps

1. **Every logged reading is shown unchanged at its recorded minute.** `812,50` is printed as `812,50`, and a temperature between readings is marked ≈. The lever moves where a reading is drawn, but it's still quoted with its own time.
2. **Long gaps appear as ash, and contribute nothing to a delay.** A long gap is more than 2 hours between one section's readings, which can be changed on the page until it's reloaded. The dragon also shows ash before a section's first reading and after its last.
3. **Two sections that share too little readable time get no delay.** They need 3 hours of readable heating in common, both as logged and after sliding.

The brief leaves the rest open, and this is what was decided.

- A *delay* is the slide, up to about a day either way, that leaves the least average difference between two neighbors. Each curve counts only up to its peak. A section that just runs cooler reaches each temperature later, and that counts as delay too.
- There's also no delay if no slide clearly fits best, or if either curve rose by less than 50 degrees.
- The lever leaves an unknown delay in, so that section moves only as far as the one below it.
- A *stall* is a stretch with no ash in which a section gained at most 20 °C in every two hours, while its neighbor at the same stage gained over twice as much, and over 80 °C more in all. The neighbor is the one below, or the one above if there's no delay to the one below. Each section's worst stall is shown.
- A section is *cooling* after its last reading that's within 20 °C (36 °F) of its peak, and exactly 20 °C below is within. No minute of cooling is part of a stall, or counts toward its loss. A stall that would run on into the cooling ends at that reading, and is shown only if what's left is still a stall, of two hours or more. So a section that sticks near its peak has stalled, and so has one that sags and recovers.
- A log can't say why a section fell. A fire that dies for good reads as cooling, and very slow cooling can read as a stall.

## What's proved

These hold for every input to the functions in site/src/rules, whenever they return.

- Adding a reading to a section keeps it and all the others. It's refused only if its minute is taken.
- Asking a section about a reading's minute gives that very reading, and nothing else is passed off as one. An estimate lies between the readings on either side.
- A minute is ash exactly when it has no reading and isn't in a short gap.
- A minute inside a long gap has no temperature to compare. Comparing two curves counts and adds up just the minutes at which both have one.
- No delay is given for neighbors with under 3 hours of readable heating in common, as logged or after sliding.
- A stall never includes a minute at which its section was cooling, or was ash.
- At rest, the lever moves nothing. Fully pulled, it removes each known delay exactly. It never moves a pair with no delay against each other.
- The span of time that the replay and the chart are given reaches every reading, wherever it has been slid.

## What's only tested

- Reading the pasted text and its times, and writing times back.
- That a delay is found at all, and is the right one. Copies of a curve are found to the minute, and the delays that the noisy autumn sample was made with to within 6 minutes. No real kiln's log has been tried.
- That a stall is found at all, and where it begins and ends.
- Adding up the whole climb.
- What the page shows and does. Page tests read back the gauges, the tables and the pixels of both canvases. Apart from the spacing of the chart's times, the lettering on the canvases has only been checked by eye.

## The code

In site/src, rules/ has the plain functions, paint/ draws on the canvases, and views/ has the markup. The state is in logbook.stet, replay.stet and lever.stet.

It uses Stet's look, data_table, code_view's field, dialog, tooltips, uploads and icons. It leaves out zoomable, since a drag on the chart moves through time and the dragon always fits. It leaves out shortcuts, tabs and toasts too, since its few controls take the keyboard already, everything is on one page, and a mistake is best shown beside the log.
