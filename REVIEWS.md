# Reviews

## 9 January 2027, at 4bc0a75

Two small bugs, both in entering a date. None was found in the ranking, the advice or the reasons.

### What was tried

All of it was on the built site, in Chromium, with month-first dates.

- 600 generated plans, against a separate model that follows README.md. They had night trips, linked
  one-way trips, limits, days off, "Need it by", late parcels, a leap day and the end of a year. Every
  point's rank, detour, carry, reason and rows agreed.
- With real keys and clicks: whole, half and refused dates, times and sizes; the calendar; double
  clicks; Undo, also while a stop is lifted; dragging Home; sorting the table; odd names; a phone's width.
- Two tabs, a frozen tab, the Back button, and saved plans that were cut short or broke a rule.
- 30 daily trips of 10 stops each, and one trip of 100 stops. An edit took about half a second at most.

### Bugs

Both start from the example, with "It may be a day late" ticked and all trips off from 15 to 17 January
2027. With an earliest date of 12 January 2027, the right shortlist is Night Owl, Marigold Grocer and
Station Lockers. Mill Flowers is ruled out, since it would send Friday's parcel back.

1. **A year that's corrected straight away doesn't count.** In "Earliest date", type `01122026`, and then
   `2027` without leaving the year.
   - Right: the shortlist above. README.md says that a date "counts once you finish its year".
   - Seen: the field shows 01/12/2027, but the page stays on 2026, with no warning. The rows start at
     "Tue 13 Jan", her days off have no effect, and Mill Flowers is first. It's put right by Enter or by
     leaving the field, but a reload before then brings back 2026. It's the same after `011227`, Enter and
     `2027`: the refusal goes away, and the date isn't used.
2. **A date from the calendar doesn't count if F4 opened it.** With an earliest date of 5 January 2027,
   click in the field, and press F4, Down and Enter to pick the 12th.
   - Right: the shortlist above. README.md says that "a date from the calendar counts at once", and it does
     when the calendar's button is used.
   - Seen: the field shows the 12th, but the rows start at "Tue 5 Jan" and Mill Flowers is first, with no
     warning, until she leaves the field. A reload before then brings back the 5th.

### For the owner to decide

Each of these was seen. They follow README.md or may be deliberate, but could hurt a user.

1. **Should a parcel count as delivered on a day when the shop is shut?** Press only Sun, and have one
   walk, on Monday at 09:00, from Home to the Post Office and back. The page says "Collect Mon 09:03". The
   shop was shut on Sunday, and Monday's van comes at 11:00.
2. **Should the advice show a year that isn't this one?** With the days off above and an earliest date of
   12 January 2026, an easy slip in January, Mill Flowers is first, and nothing says that no day off applies.
3. **Should a double click remove two sets of days off?** With 6 January and 15 to 17 January listed, a
   double click on the first ✕ removes both, as the second moves under the pointer. One Undo brings back
   only the second.
4. **Should an assumed way home be able to meet her limit?** Have two one-way walks: Tue 17:00 from Home to
   Mill Lane & Loom Street, and Wed 17:00 from there, by Salt Lane & Beacon Road, to Home. With a Tuesday
   parcel and a limit of 2 km, Station Lockers is first, with "Carry the box up to 1.86 km". By her marked
   trips it's 2.91 km. The assumption is in "When to collect", but not on the card.
5. **Should "Need it by" mean at home?** With a Thursday parcel that's needed by Thu 14 Jan, and a night
   shift from 21:00 to 06:00, she's told to collect on the way there. The box gets home on the 15th.
6. **Should trips that overlap be flagged?** Add to the example a Tuesday walk from Home to the Post Office
   at 12:00, while she's at Work. For a Tuesday parcel, the Post Office is then first.
7. **Should a typed day or month survive a reload?** Change the earliest date from the 5th to the 12th by
   typing `0112`, and reload without leaving the field. It's the 5th again.

## 9 January 2027, at dd522e5

A second look at the same code, where the first didn't go. Two more small bugs, on the map and in
high-contrast mode. The first review's bugs and questions weren't tried again, and the code hasn't changed.

### What was tried

All of it was on the built site, in Chromium. Touch and high contrast were emulated. Day-first dates,
other browsers and a screen reader are still untried.

- 108 random sessions of 60 clicks, keys and drags, 40 of them by touch, in time zones 8 hours behind UTC
  and 14 ahead. Each time, Undo led back to the start, Redo led to the end, and a reload showed the same
  plan, shortlist and table. None logged an error.
- The map: every corner by mouse and by finger at three widths, each pin by finger, pinching, scrolling,
  the markers' names, and markers that share a corner.
- The trip form: the street finder, reordering repeated stops by keyboard, a name typed with an input
  method, and double clicks on its buttons.
- Dates that pass through one that doesn't exist as they're typed, as from 31 January to 3 February.
- Storage that's blocked or full, dark mode, and light and dark high contrast.

### Bugs

1. **A click on a trip's name can move its stop a whole block.** In the example, rename Work to "Work at
   the hospital", and press Done. On the map, press on the name's first letter, let the pointer slip one
   pixel, and let go. A tap that slips two pixels does the same on a phone.
   - Right: nothing changes, as with a still click there, or the same slip on the middle of the name. She
     hasn't dragged the stop anywhere.
   - Seen: the stop jumps from Mill Lane & Loom Street to Station Road & Mill Lane, and that's saved. The
     trip is now 1.36 km and not 1.61 km, and the advice changes from 17:47 to 17:46. At the name's other
     end, it jumps to Mill Lane & Beacon Road. "Swimming lessons" is long enough too. Undo puts it back.
2. **In high-contrast mode, the chosen point's name and its time to collect can't be read.** Open the
   example with `forced-colors: active`, which is what Windows' contrast themes set.
   - Right: the first card reads "Mill Flowers" and "Carry the box up to 1.22 km", and the first row of
     "When to collect" reads "Collect Tue 17:47". They're the page's main answer.
   - Seen: the card's two lines are white on white, and the row's is white on nearly white. In a dark
     theme they're black on nearly black. Cards and rows that aren't chosen can be read, and so can the
     map's caption. The hours chart also loses its bars, and its open and closed dots look the same.

### For the owner to decide

Each of these was seen, starting from the example. They may be deliberate, but could hurt a user.

1. **Should a refused side's warning last until that side is put right?** Type `90.25`, Tab, `30`, Tab and
   `18` for the size. The length goes back to 45, and the warning goes as she types the width. Station
   Lockers and Green Lockers are then listed, though a 90 cm box fits neither.
2. **Should "I come back the same way" remember its time?** Untick it for Work, and tick it again. "Start
   back at" is now 10:00 and not 17:45, and Bridge Books is first, with no detour.
3. **Should a pinch that starts on a marker zoom the map?** On a phone, put one finger on Home, and spread
   two. The map doesn't zoom, and Home is moved and saved. A swipe to scroll the page that starts on a
   stop moves it too. Undo puts either back.
4. **Should markers that share a corner move together?** Only the top one does.
   - Make Work one-way, and add a one-way trip from its corner to Home. Drag the ring, and only the second
     trip moves, so the two no longer meet.
   - Drag Choir's stop onto Home, and then drag from the middle of Home. The stop moves, and Home stays.
5. **Should the street finder take a corner's streets in either order?** "Ferry Street & Chapel Road" finds
   nothing, though "Chapel Road & Ferry Street" is a corner. Nor does "Post Office".
6. **Should Undo open a trip that she wasn't editing?** Press "Clear all trips", "Add a trip" and Undo twice.
   Work is back, but open for drawing, so the map shows no route to collect and asks for Work's next corner.
7. **Should Ctrl+Z work in a time field?** Type a new hour in "Leave at", and press it. Nothing happens,
   though it works in "Name".
