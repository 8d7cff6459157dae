# Pickup Point on My Way

The nearest parcel shop is no use if it's closed whenever you go past. This page ranks the shops and
lockers of Otterwick, a made-up town, by the detour that they add to trips you already make.

1. **Mark your week.** Add a trip, click the corners that it takes you to, and set its days and
   times. Drag Home or any stop, and the ranking follows.
2. **Describe the parcel:** its size, the days it might come and, if you like, how far you'll carry it.
   Give it an earliest date to plan by real dates, around your days off and by when you need it.
   Tick "It may be a day late" to allow for a parcel that slips.
3. **Read the shortlist.** Choose any point to see the way there, when to collect for each delivery
   day, its hours against your week and how the box fits, or else why it's ruled out.

It opens on an example week. Changes are saved in the browser, and can be undone. There's no server.
It's written in Stet, whose pages are experimental, and it has only been tried in Chromium.

    stet run --watch                   # serves it at http://127.0.0.1:8080
    stet prove --thorough
    stet test --thorough --scripts     # some of the tests need Chromium
    stet release                       # writes the site to site/dist

## The rules

- A point is listed only if you have a chance to collect for **every** possible delivery day, on a
  trip that you really make, before the parcel is sent back and by the date that you need it. The
  table at the bottom shows the others too, unranked, with the reason.
- No advice or carry counts on a trip that's off.
- Giving only an earliest date changes no point, rank, detour, carry or pickup time.
- With "It may be a day late" ticked, the day after each one that it's due is a delivery day too, or
  the Monday after a Saturday. It only slips once, and is held from the day that it really comes.
- Ticking that box never adds a point to the list, makes a detour or a carry smaller, or changes the
  days that you've pressed or your dates. Unticked, as it is at first and in older plans, it has no effect.
- Opening hours are checked at the moment you'd arrive, detour included.
- The parcel has to fit one of a locker's compartments in some orientation.

Where the brief is silent, the page decides as follows.

- **Days.** The week repeats. With no delivery day, nothing is listed.
- **Dates.** With an earliest date, each day that you've pressed is the first such weekday on or after
  it. Delivery days are listed in date order, and written as "Thu 14 Jan". The hours chart still shows
  your usual week. Today's date plays no part. Dates run from 2000 to 2099, and others are refused.
- **Late days** have rows in "When to collect", marked "if it's late", unless the parcel might have come
  on that day anyway. The reasons and the map's caption don't mark them.
  - With dates, a weekday can have two rows. If it's due on Tue 12 or Mon 18 Jan, Tue 19 Jan is a late day.
  - Without dates, the rows run from Monday to Sunday, so a parcel that slips from the weekend is first.
  - If the row that you chose goes, the map shows the first of that weekday, or else the worst day.
- **Typing a date.** It counts once you finish its year, empty the field, press Enter or leave, and a
  date from the calendar counts at once. One that's refused or half-typed changes nothing.
- **Days off** run from a first to a last date, both included, for all trips or for one. They may
  overlap, and are refused if they end before they begin.
  - A trip isn't made, out or back, if its "Leave at" time falls on a date that's off for it. One that
    began the night before is made in full.
  - A trip that isn't made is no chance to collect, and takes no waiting box. Parcels are held as usual.
  - A held day's square is marked if you skip a counted trip that would have set out on that day.
  - Days off for one trip go when it's deleted or cleared. Those for all trips stay.
- **Need it by.** A chance counts only if you're at the door by the end of that date.
- **Without an earliest date,** days off and "Need it by" are kept but not counted, and the shortlist
  says so.
- **Holding.** A parcel is ready once the van has been, which is at a set time for each point. It's
  sent back at the end of its last day. Days on which the point is closed count too.
- **Hours.** You get in at the minute it opens, but not at the minute it closes.
- **Trips** take the shortest streets between their stops, at 80 m a minute on foot or 250 by bike,
  and spend no time at a stop. A way back that's timed before you left is on the next day, and it
  never starts before you've got there. A trip that has no day, or goes nowhere, isn't counted.
  Trips that overlap are neither refused nor flagged.
- **Waiting** at a stop is no chance to collect. If you can step out, mark that as a trip.
- **Detour** is the extra distance. Each delivery day gets its smallest. Of equal ones it gets the
  shorter carry, then the earlier time, and then the trip that's first in your list.
- **Rank.** A point is ranked by its worst day, since you can't choose the day. Ties go to the
  shorter carry. The best three are shortlisted.
- **Carry** runs from the point, along the rest of the trip, until you next stop at home. So a box
  that's collected on the way to work goes to work and back. If the trip is over and the box hasn't
  been home, it goes on with your next journey from that corner, and so on until you stop at home. So
  the same call can have different carries on different days.
  - A journey here is a counted one-way trip, or the way back of a counted there-and-back trip, on a
    day that it's made. It has to start at that corner and end at another, so the box waits while
    you're out for lunch. A round that ends where it began takes no waiting box, even if it stops at home.
  - The next one is the first to set out later than the journey before it set out. Of two in the same
    minute, it's the first in your list. It takes the box even if you couldn't have got there yet.
  - It has to set out **less than 24 hours** after the "Leave at" time of the trip on which you collect.
  - If there's none, the shortest way home from where the box has got to is added. That day's advice
    then says "Assumes you go straight home from" and the corner's address.
- **Fit.** A box may be turned onto any face, but isn't tilted. Shops take any size. A side can be
  from 0.1 to 300 cm.
- **Reasons.** A point that's ruled out gets the first of these that's true: no trip, no delivery day,
  too big, always closed, sent back, too far to carry, too late. All but the last are judged as if
  there were no "Need it by". "No trip" and "always closed" go by your usual week, and the later ones
  heed days off. "Too far" means that it would be listed but for your limit. "Sent back" names every
  delivery day that has no chance within that limit, and "too late" every one that has none in time.
- **Undo** takes back one change. Typing on in one field is one change, or none if it ends where it
  began. A reload, or a change in another tab, clears the history.
- **Other tabs.** A tab that was frozen may have missed another's save. Undo, Redo, and removing,
  reordering or dragging a stop then only bring it up to date, as does adding days off for one trip.
  Other changes go on top of that save.
- **Saved plans.** A browser that's killed may lose the last minute of changes. If a plan can't be
  read, the page says so and shows the example. In one that was edited by hand, repeated days are
  dropped, and the trips are renumbered if two share an id.
- **The table** is a table in windows from 1,024 px up. In narrower ones it becomes a card for each
  point where its columns don't fit, as on a phone.
- **Pins** are all named in windows from 1,024 px up, with no name covering another. In narrower ones,
  only the shortlisted and the chosen are. The name of Home or a trip moves up or down to make room,
  and only covers another if so many end together that there's no free line near their corner.
- **Show the example** brings back the example's trips, and leaves your home and parcel alone.
- **Dragging** shows the plan as it would be, and saves it at the drop. Escape, any change to the plan
  or dragging another marker ends the drag, and puts the marker back.

## What's proved

These hold for any plan and any points. The claims are in site/src/rules and town/routes.stet, and
are about calls that return. They run from the plan to the list that `Plan.offers` gives the page.

- The journeys that are searched are just your counted trips, out and back, each with its own days,
  pace and stops. The way out starts when you said. The way back starts in the first minute at which
  its time has come and you've got there (trip.stet, plan.stet).
- With days off, they're searched on just the dates that you make them, among those that could be of
  use. No other date could give you a chance. Without an earliest date, no days off count (plan.stet).
- The delivery days are just the first of each pressed weekday on or after the earliest date and, if
  the box is ticked, the days that those slip to. The advice has each once, in order (point.stet,
  ranking.stet). `Parcel.is_due_on`, which leaves a row unmarked, is true just of the former.
- Ticking the box never adds a point to the list, or makes a point's detour or carry smaller (plan.stet).
- A point is listed exactly when the box fits, there's a delivery day, and each one has a chance. A
  chance is a call, between two stops of a journey that's made that day, when the parcel has come and
  hasn't been sent back, the door is open, it's by the end of any "Need it by" date that counts, and the
  carry is within your limit (ranking.stet, chance.stet).
- No pickup that's advised is on a trip that's off, or after the date that you need it (plan.stet).
- With no days off or "Need it by", an earliest date changes none of your journeys, and the delivery
  days fall on the same weekdays, late ones included. At each point, each then has a chance just if it
  had one, with the same detour, carry and time of the week (plan.stet, point.stet, chance.stet).
- A detour is how much longer the journey is with the call than without, and is never negative
  (visit.stet).
- Once a trip is over, the box goes on with just the journeys that the rule for the carry gives for
  that day, none of which is off, and working them out always ends. With no days off, that's worked out
  for one week, which stands for them all (onward.stet, plan.stet).
- A carry is the length of the way from the door, by the rest of the trip and those journeys, to the
  first stop at home. Going straight home is assumed exactly when there's no such stop, and then from
  the last one. A carry is never less than the distance from the door to home, and no pickup that's
  advised takes it past your limit (visit.stet, plan.stet).
- A box never goes on from a trip that ends at home. If they all do, and no days off count, each is
  searched as it would be alone (onward.stet, plan.stet).
- Each pickup that's advised is a chance. No other for that day has a smaller detour, or the same
  detour and a shorter carry, or the same of both and an earlier time. A point's detour and carry are
  the largest among its pickups, and the list is in that order.
- A point has a reason exactly when it isn't listed, and the reason is true. "Sent back" names all the
  delivery days that have no chance, and no others. For one at least, a longer carry wouldn't help.
  "Too late" is given exactly when only your date rules the point out, and names just the days that have
  no chance in time. The other reasons are true without that date (obstacle.stet).
- "Closed whenever you'd get there" is true of your own trips: no call on any of them, out or back, on any
  of its weekdays, would find the door open, even with no days off. "Sent back" and "too far" are only
  given if one would. That's claimed of `Plan.obstacle`, which gives the page its reasons (plan.stet).
- `Plan.skips_a_trip`, which marks the squares, is true just when a counted trip is off on one of its days.
- The time at the door is the journey's start plus the time to cover the distance to the door
  (visit.stet). The door counts as open just when that time is within its hours, even those that run
  past midnight (hours.stet).
- A box is said to fit just when one of its six orientations does (size.stet).
- `Plan.move` moves Home or one stop, and changes nothing else. `Plan.add_trip` adds one trip, with
  an id of its own and no days off, and changes nothing else. `Plan.add_days_off` adds them for the
  trip that's named, or for all, and changes nothing else.
- `read_plan` accepts any saved text that decodes as a plan. In its answer no two trips share an id,
  and days are in order without repeats. Nothing else differs from what was saved (plan.stet).

The proofs take the town's table of distances as given. The build checks, for all corners, that a
distance is the same both ways, is zero only from a corner to itself, is at most 5 km, and is never
shortened by going by a third corner. They also take the numbering of dates as given.

## What's only tested

- That those distances follow the streets. For every pair of corners, the route keeps to the streets
  and there's no shorter one (town/routes.tests).
- That every date from 2000 to 2099 is numbered in turn, and has its own weekday (rules/calendar.tests).
- That the chart is given your usual week, that the other reasons are given the journeys that you really
  make, and that an earliest date alone leaves the order of the whole list as it was (dates.tests,
  rules/model.tests).
- That ticking the box changes nothing else in the plan, and is saved, undone and shared between tabs
  (late.tests, sessions.tests).
- The two speeds, which reason is given when several are true, and the order of calls or points that
  tie in all that's named above. The ranking, each day's advice and the reasons are compared with a
  slow, separate model on generated weeks, including ones whose trips lead on from one another, and
  ones with dates, days off and late parcels (rules/model.tests). It shares the town with the real code.
- That the page shows the saved plan. Fifteen seeded sessions of about fifty steps edit, drag, undo,
  reload and use a second tab, and seven of them use dates, three with a late parcel (sessions.tests).
  After each step, the saved plan has to be the one that those steps should give. Home, the trips' names
  and times, the parcel's fields and the days off have to show it.
  The shortlist, the table, the advice and the route have to be the model's for that plan, in the page's
  own wording (readback.tests).
- That a tab that missed a save keeps the other's work, and that adding a trip never panics
  (saving.tests, rules/plan.tests).
- That no edit makes two trips share an id, which the advice needs to name the right one. Page tests
  check it after every event.
- That refused and half-typed dates change nothing, that days off are removed one at a time and go with
  their trip, and that older saved plans open (date_fields.tests, days_off.tests).
- That nothing in the table is cut off, at widths from 320 to 1,440 px, and that it's a table from
  1,024 px up (comparison.tests).
- That no pin's name covers a street's or another's, and that the names of Home and two trips find room
  on any corner (labels.tests). That's with the test machine's fonts.
- The wording, the hours chart, the locker drawings and the rest of the layout, by examples alone.

## The code

In site/src, town/ is the street plan and its points, rules/ has the rules as plain functions, state/
holds the plan and what's selected, and views/ draws them. The page tests are beside app.stet.

It uses Stet's look, icons, tooltips, shortcuts, combobox, zoomable, sortable, data_table and undo.
It leaves out these parts:

- dialog and toasts, because nothing needs confirming: every change shows at once, and Undo is in the header.
- tabs and panes, because the trips, the map and the results are meant to be seen together.
- data_table for the days off, because they're a short list in a narrow column, with nothing to sort.
- MultiSelect, because seven days fit in one row of buttons.
- sortable's dragging helper, because it has a finger rest before it lifts, and a marker should move at once.
