# Pickup Point on My Way

The nearest parcel shop is no use if it's closed whenever you go past. This page helps you choose where to
have a parcel sent. You mark your weekly trips on a map of Otterwick, a made-up town, and describe the
parcel. The page ranks the town's shops and lockers, its *points*, by the detour that they add to those
trips.

It runs in the browser, with no server. It's written in Stet, whose pages are experimental, and it has
only been tried in Chromium.

## Find a pickup point

Run `stet run --watch` in this folder, and open http://127.0.0.1:8080. The page saves your changes, so
use a private window if you've opened it before.

1. **Read the shortlist.** The page opens on an example week, with trips to Work, Choir and the Park, and a
   parcel that might come on Tuesday, Wednesday or Thursday. "On your way" lists Mill Flowers (+110 m),
   Night Owl (+120 m) and Marigold Grocer (+160 m). Under the map it says "If it comes on Tuesday, collect
   it Tue 17:47, on the way back from Work." The Post Office is nearest to home, but its card says "Closed
   whenever you'd get there".
2. **Add a trip.** Press "Add a trip", which starts a walk on Saturday at 10:00. In "Add a stop", type
   `High Street & Chapel Road`, and press Enter and then "Done". The Post Office is now first, with "No
   detour". The map says "If it comes on Tuesday, collect it Sat 12:03, on the way back from Trip 4."
3. **Plan by dates.** Set "Earliest date" to 12 January 2027. Under "Days off", set both dates to 16 January
   2027, and press "Add days off". You now miss that walk, so Mill Flowers is first again. The Post Office's
   card says "Sent back uncollected if it comes on Tue 12 Jan, Wed 13 Jan or Thu 14 Jan".
4. **Choose a point.** Press Night Owl's card. "When to collect" has a row for each day that the parcel
   might come, and the first says "Collect Tue 12 Jan at 17:47".

You can also click a trip's corners on the map, drag Home or a stop, change the parcel's size, and limit
how far you'll carry it. Undo is at the top right.

## Words that the rules use

- A trip is **counted** if it has a day and goes somewhere. It's **made** on each of its days that isn't
  off.
- A **journey** is one way of a counted trip: its way out, or its way back if it has one.
- A **call** is a visit to a point between two stops of a journey. Its **detour** is the distance that it
  adds, and its **carry** is how far you then take the box before it's home.
- The parcel is **due** on the weekdays that you've pressed, and a **late day** is one that it may slip to.
  Both kinds are **delivery days**.
- A **chance** is a call at which you could collect. You make the trip that day, the parcel is at the point,
  the door is open, the carry is within your limit, and you're there by the end of any "Need it by" date.

## Rules that must always hold

1. A point is listed only if the parcel fits, and you have a chance for **every** delivery day, before the
   parcel is sent back. With no delivery day, nothing is listed.
2. Opening hours are checked at the moment you'd arrive, detour included.
3. The parcel has to fit one of a locker's compartments in some orientation.
4. You're never told to collect before the van has been on a day that the point opens.
5. No advice or carry counts on a trip that's off.
6. Giving only an earliest date changes no point, rank, detour, carry or pickup time.
7. Ticking "It may be a day late" never adds a point to the list, makes a detour or a carry smaller, or
   changes the days that you've pressed or your dates.

## The other rules

### Trips and days off

- The week repeats. Trips take the shortest streets between their stops, at 80 m a minute on foot or 250
  by bike, and spend no time at a stop. Trips that overlap are neither refused nor flagged.
- A way back that's timed before you left is on the next day, and it never starts before you've got there.
- Waiting at a stop is no chance to collect. If you can step out, mark that as a trip.
- Days off run from a first to a last date, both included, for all trips or for one. They may overlap, and
  are refused if they end before they begin. A trip's own days off go when it's deleted or cleared, and
  those for all trips stay.
- A trip isn't made, out or back, if its "Leave at" time falls on a date that's off for it. One that began
  the night before is made in full.

### When the parcel is there

- With an earliest date, the parcel is due on the first of each pressed weekday on or after it. Today's
  date plays no part. Without one, days off and "Need it by" are kept but have no effect, and the
  shortlist says so.
- With "It may be a day late" ticked, the parcel may slip once, to the next day or from a Saturday to the
  Monday. It's unticked at first, and in plans that were saved without it.
- The parcel arrives on the first day, from the delivery day on, that the point opens. Hours that run past
  midnight don't make the next day an open one. It's ready once the van has been, at a set time for each
  point.
- It's held from the day that it arrives, shut days included, and sent back at the end of its last day.
- You get in at the minute that a point opens, but not at the minute that it closes.

### The box and the carry

- A box may be turned onto any face, but isn't tilted. Shops take any size.
- The carry runs from the point, along the rest of the trip, until you next stop at home. So a box that's
  collected on the way to work goes to work and back.
- If the trip is over and the box hasn't been home, it goes on with your next journey from that corner, and
  so on until you stop at home. So the same call can have different carries on different days.
  - That journey has to be a one-way trip or a way back, be made that day, and end at another corner. So the
    box waits while you're out for lunch, or on a round that ends where it began, even by way of home.
  - The next is the first to set out later than the journey before it did. Of two in the same minute, it's
    the first in your list. It takes the box even if you couldn't have got there yet.
  - It has to set out less than 24 hours after the "Leave at" time of the trip on which you collect.
  - If there's none, the shortest way home from where the box has got to is added. That day's advice then
    says "Assumes you go straight home from" and the corner's address.

### Ranking and reasons

- Each delivery day gets its chance with the smallest detour. Ties go to the shorter carry, then the earlier
  time, and then the trip that's first in your list.
- A point is ranked by its worst day, since you can't choose the day. Ties go to the shorter carry. The best
  three are shortlisted. The table also has the points that are ruled out, unranked and with a reason.
- The reason is the first of these that's true: no trip, no delivery day, too big, always closed, sent back,
  too far to carry, too late. All but the last are judged as if there were no "Need it by". "No trip" and
  "always closed" go by your usual week, and the later ones heed days off.
- "Too far" means that the point would be listed but for your limit. "Sent back" names every delivery day
  that has no chance within that limit, and "too late" every one that has none in time.

### What the page shows

- "When to collect" has a row for each delivery day. With dates, those are listed in date order, a day is
  written as "Thu 14 Jan", and a weekday can have two rows: a parcel that's due on Tue 12 or Mon 18 Jan
  may slip to Tue 19. Without dates, they run from Monday to Sunday, so a parcel that slips from the
  weekend is first.
- A late day's row is marked "if it's late", unless the parcel is due on that day too. If the point is shut,
  the row adds "Shut that day, so it arrives on" and the day. Reasons and the map's caption name just the
  delivery day, with no mark.
- A row has a square for each day that the parcel is held. It's marked if you skip a counted trip that
  would have set out on that day.
- If the row that you chose goes, the map shows the first of that weekday, or else the worst day.
- The hours chart always shows your usual week.
- From 1,024 px up, the table is a table, and all the pins are named with no name covering another. In a
  narrower window, only the shortlisted and the chosen pins are named, and the table becomes a card for each
  point where its columns don't fit.
- The name of Home or a trip moves up or down to make room. It only covers another if there's no free line
  near its corner.
- With forced colors, the chosen card and row have a thick edge. A square is filled if it's the best day,
  has a solid edge if it's another chance, and otherwise has a dotted one. The hours chart's dots lose their
  trips' colors. The map keeps its own, and a route may cover a street's name.

### Editing

- Dates run from 2000 to 2099, and others are refused. In "Earliest date" and "Need it by", a whole date is
  used and saved as soon as the field shows it, even one that you're only passing through.
- While a date is refused or half-typed, the one from before that typing is in use. A typing ends when you
  leave, empty the field, pick from the calendar or press Enter on a good date.
- A side can be from 0.1 to 300 cm, to one decimal place. A refused side goes back to what it was, and the
  warning names it until you type a good value for it, choose a common size, undo, redo or reload. A blank
  is neither good nor refused.
- Dragging a marker shows the plan as it would be, and saves it at the drop. Escape, any change to the plan
  or dragging another marker puts it back. Wherever you hold a marker, it moves as far as you drag it, to
  the nearest corner. If it never leaves its own, that's a click.
- "Show the example" brings back the example's trips, and leaves your home and parcel alone.

### Undo and saving

- Undo takes back one change. Typing on in one field is one change, or none if it ends where it began. In a
  date field, that change ends when you leave. Emptying a date is a change of its own, and so is each date
  from the calendar. A reload, or a change in another tab, clears the history.
- Changes are saved in the browser, though one that's killed may lose the last minute of them.
- A tab that was frozen may have missed another's save. Undo, Redo, removing, reordering or dragging a stop,
  and adding days off for one trip then only bring it up to date. Other changes go on top of that save.
- If a saved plan can't be read, the page says so and shows the example. In one that was edited by hand,
  repeated days are dropped, and the trips are renumbered if two share an id.

## What's proved

These hold for the answers that the rules give, for any plan and any points. The files are in
site/src/rules, and promises.stet has the main claims.

- **Your journeys** (journeys.stet, days_off.stet, trip.stet). The page searches just your counted trips,
  out and back, at their own times and pace. It leaves one out on its days off, which needs an earliest
  date, and misses no day that could give you a chance. The days on which you're said to skip a trip
  follow the rule.
- **Delivery days** (parcel.stet, point.stet). The days that are due, those that are late, and the day on
  which the parcel arrives are just those that the rules above give.
- **The list** (ranking.stet, chance.stet). A point is listed exactly when rule 1 allows it. It has one
  pickup for each delivery day, which is that day's chance with the smallest detour, then carry, then
  time. Its detour and carry are the largest among its pickups, and the list is in order of detour, then
  carry.
- **Each pickup** (promises.stet, visit.stet, hours.stet, size.stet). It keeps rules 2 to 5. A door counts
  as open just when it's within its hours, and a parcel fits just when one of its six orientations does.
  The pickup's detour is the distance that the call adds, and is never negative.
- **The carry** (visit.stet, onward.stet, following.stet). It follows just the journeys that the rules
  above give, to your first stop at home, and is never less than the distance from the door to home. If no
  days off count, that's proved for one week, and only tested for the others. Going straight home is
  assumed exactly when no stop gets the box there. Your limit is checked against that way, which may be
  shorter than yours.
- **Reasons** (obstacle.stet, promises.stet). A point has a reason exactly when it isn't listed, the
  reason is true, and it names just the days that fail. "Closed whenever you'd get there" means that no
  call on any of your trips would find the door open, even with no days off. "Sent back" and "too far" are
  only given if one would. "Too late" is given exactly when only your "Need it by" date is to blame.
- **An earliest date alone** (parcel.stet, chance.stet, journeys.stet). It leaves the delivery days on the
  same weekdays. At each point, each has a chance just if it had one, with the same detour, carry and time
  of the week.
- **A late parcel** (promises.stet). Ticking "It may be a day late" never adds a point, or makes a detour
  or a carry smaller.
- **Three edits** (edits.stet). A dragged marker moves Home or one stop, a new trip gets an id of its own
  and no days off, and new days off go to the trip that's named or to all. None changes anything else.
- **Saved plans** (mending.stet). Any text that decodes as a plan is accepted. Its days are put in order
  without repeats, no two of its trips share an id, and nothing else differs from what was saved.

The proofs don't rule out a crash. They take as given the numbering of dates and the town's table of
distances. The build checks that a distance is the same both ways, is zero only from a corner to itself,
is at most 5 km, and is never shortened by going by a third corner.

## What's only tested

- **No proof says what the page shows,** or that your edits make the right plan. Nor does one say that
  "When to collect" and the reasons are handed your real journeys. Fifteen seeded sessions of about fifty
  steps edit, drag, undo, reload and use a second tab. After each step, the saved plan has to be the right
  one, and the page has to show it and a slow model's answers for it (sessions.tests, figures.tests).
- **The model** is separate code that shares the town with the real rules. On generated plans, it checks the
  two speeds, which of several true reasons is given, and how the last ties are broken. It's also only
  tested that an earliest date alone leaves the whole list in the same order (rules/agreement.tests).
- **The town and the calendar** are tested in full. Every route keeps to the streets and is the shortest,
  and every date is numbered in turn with its own weekday (town/routes.tests, rules/calendar.tests).
- **Typed dates, refused sides and dragging** are tested by examples, and by keys and steps that are drawn
  at random (typing_dates.tests, typing_dates_drawn.tests, refused_sides.tests, dragging.tests).
- **Missed saves, older plans and days off** are tested by examples, as are adding a trip and ticking "It
  may be a day late". After every event, the page tests check that no two trips share an id.
- **The layout** is tested with the test machine's fonts. Nothing in the table is cut off from 320 to
  1,440 px, and no pin's name covers a street's or another's (comparison.tests, labels.tests).
- **Forced colors** are tested in pictures of five states, with Chromium's emulated themes. Each text has
  a contrast of 4.5, and the marks can be told apart. That leaves out the map's routes and what's inside
  fields (test/high_contrast.py).
- **The wording, the hours chart and the locker drawings** are tested by examples, and so is the walk
  through the page above (walkthrough.tests).

## The code

    stet prove --thorough              # proves the claims
    stet test --thorough --scripts     # needs Chromium, and Python 3.10 or later
    stet release                       # writes the site to site/dist

In site/src, town/ is the street plan and its points, rules/ has the rules as plain functions, state/ holds
the plan and what's selected, and views/ draws them. Start with rules/plan.stet, which is what's saved, and
rules/promises.stet, which is what the page promises about it.

The page tests are beside app.stet, in a file for each subject. They share steps.tests for clicks,
saved_plan.tests for the saved plan, and readback.tests for comparing the page with rules/model.tests. The
model and the claims' spec functions may look like copies of the code. Keep them apart from it, or one slip
would change both.

The page uses Stet's look, icons, tooltips, shortcuts, combobox, zoomable, sortable, data_table and undo.
It leaves out these parts:

- It has no dialog or toasts, because nothing needs confirming: every change shows at once, and can be
  undone.
- It has no tabs or panes, because the trips, the map and the results are meant to be seen together.
- The days off aren't a data_table, because they're a short list in a narrow column, with nothing to sort.
- The weekdays aren't a MultiSelect, because seven days fit in one row of buttons.
- Markers don't use sortable's dragging helper, because it has a finger rest first, and they should move
  at once.
