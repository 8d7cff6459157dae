# Pickup Point on My Way

The nearest parcel shop is no use if it's closed whenever you go past. This page ranks the shops and
lockers of Otterwick, a made-up town, by the detour that they add to trips you already make.

1. **Mark your week.** Add a trip, click the corners that it takes you to, and set its days and
   times. Drag Home or any stop, and the ranking follows.
2. **Describe the parcel:** its size, the days it might come and, if you like, how far you'll carry it.
   Give it an earliest date to plan by real dates, around your days off and by when you need it.
   Tick "It may be a day late" to allow for a parcel that slips.
3. **Read the shortlist.** Choose any point to see the way there, when to collect for each delivery
   day, its hours against your week and how the box fits, or else why it's ruled out.

It opens on an example week. Changes are saved in the browser, and can be undone. There's no server.
It's written in Stet, whose pages are experimental, and it has only been tried in Chromium.

    stet run --watch                   # serves it at http://127.0.0.1:8080
    stet prove --thorough
    stet test --thorough --scripts     # some of the tests need Chromium, and one needs Python 3.10
    stet release                       # writes the site to site/dist

## The rules

- A point is listed only if you have a chance to collect for **every** possible delivery day, on a
  trip that you really make, before the parcel is sent back and by the date that you need it. The
  table at the bottom shows the others too, unranked, with the reason.
- You're never told to collect before the van has been on a day that the point opens. If it doesn't open
  at all on a delivery day, late or not, the parcel arrives with the van on the next day that it does.
- No advice or carry counts on a trip that's off.
- Giving only an earliest date changes no point, rank, detour, carry or pickup time.
- With "It may be a day late" ticked, the day after each one that it's due is a delivery day too, or
  the Monday after a Saturday. It only slips once, and is held from the day that it really arrives.
- Ticking that box never adds a point to the list, makes a detour or a carry smaller, or changes the
  days that you've pressed or your dates. Unticked, as it is at first and in older plans, it has no effect.
- Opening hours are checked at the moment you'd arrive, detour included.
- The parcel has to fit one of a locker's compartments in some orientation.

Where the brief is silent, the page decides as follows.

- **Days.** The week repeats. With no delivery day, nothing is listed.
- **Dates.** With an earliest date, each day that you've pressed is the first such weekday on or after
  it. Delivery days are listed in date order, and written as "Thu 14 Jan". The hours chart still shows
  your usual week. Today's date plays no part. Dates run from 2000 to 2099, and others are refused.
- **Late days** have rows in "When to collect", marked "if it's late", unless the parcel might have come
  on that day anyway. The reasons and the map's caption don't mark them.
  - With dates, a weekday can have two rows. If it's due on Tue 12 or Mon 18 Jan, Tue 19 Jan is a late day.
  - Without dates, the rows run from Monday to Sunday, so a parcel that slips from the weekend is first.
  - If the row that you chose goes, the map shows the first of that weekday, or else the worst day.
- **Typing a date.** In "Earliest date" and "Need it by", a whole date from 2000 to 2099 counts, and is
  saved, as soon as the field shows it. So those that you pass through count for a moment.
  - While the field holds one that's refused or half-typed, the date from before that typing is in use.
    A typing ends when you leave, empty the field, pick from the calendar or press Enter on a good date.
  - What you type before you leave is one change for Undo. Emptying the field is a change of its own, and
    so is each date from the calendar.
- **Days off** run from a first to a last date, both included, for all trips or for one. They may
  overlap, and are refused if they end before they begin.
  - A trip isn't made, out or back, if its "Leave at" time falls on a date that's off for it. One that
    began the night before is made in full.
  - A trip that isn't made is no chance to collect, and takes no waiting box. Parcels are held as usual.
  - A held day's square is marked if you skip a counted trip that would have set out on that day.
  - Days off for one trip go when it's deleted or cleared. Those for all trips stay.
- **Need it by.** A chance counts only if you're at the door by the end of that date.
- **Without an earliest date,** days off and "Need it by" are kept but not counted, and the shortlist
  says so.
- **Holding.** A parcel is ready once the van has been, which is at a set time for each point. It's held
  from the day that it arrives, and sent back at the end of its last day. Shut days after it arrives count.
- **Shut on a delivery day.** Rows, captions and reasons still name the delivery day. The row adds "Shut
  that day, so it arrives on" and the day, where its squares begin. Hours that run on past midnight
  don't make the next day one on which the point opens.
- **Hours.** You get in at the minute it opens, but not at the minute it closes.
- **Trips** take the shortest streets between their stops, at 80 m a minute on foot or 250 by bike,
  and spend no time at a stop. A way back that's timed before you left is on the next day, and it
  never starts before you've got there. A trip that has no day, or goes nowhere, isn't counted.
  Trips that overlap are neither refused nor flagged.
- **Waiting** at a stop is no chance to collect. If you can step out, mark that as a trip.
- **Detour** is the extra distance. Each delivery day gets its smallest. Of equal ones it gets the
  shorter carry, then the earlier time, and then the trip that's first in your list.
- **Rank.** A point is ranked by its worst day, since you can't choose the day. Ties go to the
  shorter carry. The best three are shortlisted.
- **Carry** runs from the point, along the rest of the trip, until you next stop at home. So a box
  that's collected on the way to work goes to work and back. If the trip is over and the box hasn't
  been home, it goes on with your next journey from that corner, and so on until you stop at home. So
  the same call can have different carries on different days.
  - A journey here is a counted one-way trip, or the way back of a counted there-and-back trip, on a
    day that it's made. It has to start at that corner and end at another, so the box waits while
    you're out for lunch. A round that ends where it began takes no waiting box, even if it stops at home.
  - The next one is the first to set out later than the journey before it set out. Of two in the same
    minute, it's the first in your list. It takes the box even if you couldn't have got there yet.
  - It has to set out **less than 24 hours** after the "Leave at" time of the trip on which you collect.
  - If there's none, the shortest way home from where the box has got to is added. That day's advice
    then says "Assumes you go straight home from" and the corner's address.
- **Fit.** A box may be turned onto any face, but isn't tilted. Shops take any size. A side can be
  from 0.1 to 300 cm, to one decimal place.
- **A refused side** goes back to what it was. The warning names each such side, and stays until you type
  a good value for that side, choose a common size, undo, redo or reload. A blank is neither good nor refused.
- **Reasons.** A point that's ruled out gets the first of these that's true: no trip, no delivery day,
  too big, always closed, sent back, too far to carry, too late. All but the last are judged as if
  there were no "Need it by". "No trip" and "always closed" go by your usual week, and the later ones
  heed days off. "Too far" means that it would be listed but for your limit. "Sent back" names every
  delivery day that has no chance within that limit, and "too late" every one that has none in time.
- **Undo** takes back one change. Typing on in one field is one change, or none if it ends where it
  began. A reload, or a change in another tab, clears the history.
- **Other tabs.** A tab that was frozen may have missed another's save. Undo, Redo, and removing,
  reordering or dragging a stop then only bring it up to date, as does adding days off for one trip.
  Other changes go on top of that save.
- **Saved plans.** A browser that's killed may lose the last minute of changes. If a plan can't be
  read, the page says so and shows the example. In one that was edited by hand, repeated days are
  dropped, and the trips are renumbered if two share an id.
- **The table** is a table in windows from 1,024 px up. In narrower ones it becomes a card for each
  point where its columns don't fit, as on a phone.
- **Pins** are all named in windows from 1,024 px up, with no name covering another. In narrower ones,
  only the shortlisted and the chosen are. The name of Home or a trip moves up or down to make room,
  and only covers another if so many end together that there's no free line near their corner.
- **Forced colors.** The chosen card and row have a thick edge. A held day's square is filled if it's the
  best, has a solid edge if it's another chance, and otherwise a dotted one. The hours chart's dots lose
  their trips' colors. The map keeps its own, and a route may still cover a street's name.
- **Show the example** brings back the example's trips, and leaves your home and parcel alone.
- **Dragging** shows the plan as it would be, and saves it at the drop. Escape, any change to the plan
  or dragging another marker ends the drag, and puts the marker back. Wherever you take hold of a marker,
  it moves only as far as you drag it, to the nearest corner. If it never leaves its own, that's a click.

## What's proved

These hold for any plan and any points. The claims are in site/src/rules and town/routes.stet.

They're about the answers that the rules give for a plan. That your edits make the right plan, and that
the page shows those answers, is only tested. That includes "When to collect" and the reasons: they use
the proved rules, but it's only tested that the page hands them the trips that you really make.

**Your trips** (trip.stet, plan.stet)

- The page searches just your counted trips, out and back, each with its own days, pace and stops.
- The way out starts when you said. The way back starts as soon as its time has come and you've got there.
- A trip is left out on your days off, and no date that could give you a chance is missed. Without an
  earliest date, no days off count.
- A day counts as one on which you skip a trip just when a counted trip would have set out, and is off.

**Delivery days** (point.stet, plan.stet, chance.stet)

- They're just the first of each pressed weekday on or after the earliest date and, if "It may be a day
  late" is ticked, the days that those slip to. A day counts as late just when the parcel isn't due on it.
- Ticking that box never adds a point to the list, or makes a point's detour or carry smaller.
- An earliest date, with no days off or "Need it by", leaves the delivery days on the same weekdays. At
  each point, each has a chance just if it had one, with the same detour, carry and time of the week.

**The list and the advice** (ranking.stet, chance.stet, visit.stet, hours.stet, size.stet)

- A point is listed exactly when the parcel fits, there's a delivery day, and each one has a chance.
- A chance is a call between two stops of a trip that you make that day. The parcel has arrived and hasn't
  been sent back, the door is open, the carry is within your limit, and you're at the door by the end of
  any "Need it by" date that counts.
- The parcel arrives on the first day, from the delivery day on, that the point opens, and is held from then.
  So it arrives on the delivery day itself wherever the point opens on it.
- No pickup is before the van has been on a day that the point opens, on or after the delivery day.
- You're at the door after the time that it takes to get there, detour included. It counts as open just
  when that's within its hours, even those that run past midnight.
- A parcel fits a compartment just when one of its six orientations does.
- A detour is how much longer the journey is with the call than without, and is never negative.
- A listed point has one pickup for each delivery day, in order. It's that day's chance with the smallest
  detour, then the shortest carry, then the earliest time. So it's never on a trip that's off.
- A point's detour and carry are the largest among its pickups. The list is in order of detour, then carry.

**The carry** (visit.stet, onward.stet, plan.stet)

- It's the way from the door, by the rest of the trip and any later journeys, to your first stop at home.
  It's never less than the distance from the door to home.
- The later journeys are just those that the rule for the carry gives, and none of them is off. A box never
  goes on from a trip that ends at home. If no days off count, that's proved for one week, and it's only
  tested that other weeks are the same.
- Going straight home is assumed exactly when none of those stops is at home, and then from the last one.
  Your limit is checked against that assumed way, which may be shorter than the one you take.

**Reasons** (obstacle.stet, plan.stet)

- A point has a reason exactly when it isn't listed, and the reason is true. All but "too late" are judged
  as if there were no "Need it by".
- "Closed whenever you'd get there" is true of your own trips: no call on any of them, out or back, would
  find the door open, even with no days off. "Sent back" and "too far" are only given if one would.
- "Sent back" names just the delivery days with no chance. For one at least, a longer carry wouldn't help.
- "Too late" is given exactly when only your "Need it by" date rules the point out, and names just the days
  with no chance in time.

**Some edits, and saved plans** (plan.stet)

- A dragged marker moves Home or one stop. A new trip gets an id of its own and no days off. New days off
  go to the trip that's named, or to all. None of these three changes anything else in the plan.
- Any saved text that decodes as a plan is accepted. Its days are put in order without repeats, and no two
  of its trips share an id. Nothing else differs from what was saved.

The proofs don't rule out a crash. They take as given the numbering of dates, the earliest one included,
and the town's table of distances. The build checks that a distance is the same both ways, is zero only
from a corner to itself, is at most 5 km, and is never shortened by going by a third corner.

## What's only tested

- That the town's distances follow the streets. For every pair of corners, the route keeps to the streets
  and there's no shorter one (town/routes.tests).
- That every date from 2000 to 2099 is numbered in turn, and has its own weekday (rules/calendar.tests).
- That the hours chart shows your usual week, and that an earliest date alone leaves the order of the whole
  list as it was (dates.tests, rules/model.tests).
- That ticking "It may be a day late" changes nothing else in the plan, and is saved, undone and shared
  between tabs (late.tests, sessions.tests).
- The two speeds, which reason is given when several are true, and the order of calls or points that
  tie in all that's named above. The ranking, each day's advice and the reasons are compared with a
  slow, separate model on generated weeks, including ones whose trips lead on from one another, and
  ones with dates, days off, late parcels and points that are often shut (rules/model.tests).
  It shares the town with the real code.
- That the page shows the saved plan. Fifteen seeded sessions of about fifty steps edit, drag, undo,
  reload and use a second tab, and seven of them use dates, three with a late parcel (sessions.tests).
  After each step, the saved plan has to be the one that those steps should give. Home, the trips' names
  and times, the parcel's fields and the days off have to show it.
  The shortlist, the table, the advice and the route have to be the model's for that plan, in the page's
  own wording (readback.tests).
- That a tab that missed a save keeps the other's work, and that adding a trip never panics
  (saving.tests, rules/plan.tests).
- That no edit makes two trips share an id, which the advice needs to name the right one. Page tests
  check it after every event.
- That the results use the whole date that a field shows, or else the one from before that typing, and what
  Undo brings back. That's checked after each of a run of drawn keys (date_keys.tests, date_fields.tests).
- That the warning names just the refused sides, after drawn steps (sides.tests), and that a marker moves
  as far as it's dragged, from drawn points of it, by mouse and by finger (dragging.tests).
- That days off are removed one at a time and go with their trip, and that older saved plans open
  (days_off.tests).
- That with forced colors, each text has a contrast of 4.5, and the marks, the keys and what's chosen can
  be told apart. That's in pictures of five states of the page, with Chromium's emulated light and dark
  themes and the map's routes hidden. It leaves out what's inside fields (test/high_contrast.py).
- That nothing in the table is cut off, at widths from 320 to 1,440 px, and that it's a table from
  1,024 px up (comparison.tests).
- That no pin's name covers a street's or another's, and that the names of Home and two trips find room
  on any corner (labels.tests). That's with the test machine's fonts.
- The wording, the hours chart, the locker drawings and the rest of the layout, by examples alone.

## The code

In site/src, town/ is the street plan and its points, rules/ has the rules as plain functions, state/
holds the plan and what's selected, and views/ draws them. The page tests are beside app.stet. They
can't turn on forced colors, so the script in test/ drives Chromium itself.

It uses Stet's look, icons, tooltips, shortcuts, combobox, zoomable, sortable, data_table and undo.
It leaves out these parts:

- dialog and toasts, because nothing needs confirming: every change shows at once, and Undo is in the header.
- tabs and panes, because the trips, the map and the results are meant to be seen together.
- data_table for the days off, because they're a short list in a narrow column, with nothing to sort.
- MultiSelect, because seven days fit in one row of buttons.
- sortable's dragging helper, because it has a finger rest before it lifts, and a marker should move at once.
