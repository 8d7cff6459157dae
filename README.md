# Pickup Point on My Way

The nearest parcel shop is no use if it's closed whenever you go past. This page ranks the shops and
lockers of Otterwick, a made-up town, by the detour that they add to trips you already make.

1. **Mark your week.** Add a trip, click the corners that it takes you to, and set its days and
   times. Drag Home or any stop, and the ranking follows.
2. **Describe the parcel:** its size, the days it might come and, if you like, how far you'll carry it.
3. **Read the shortlist.** Choose any point to see the way there, when to collect for each delivery
   day, its hours against your week and how the box fits, or else why it's ruled out.

It opens on an example week. Changes are saved in the browser, and can be undone. There's no server.
It's written in Stet, whose pages are experimental, and it has only been tried in Chromium.

    stet run --watch                   # serves it at http://127.0.0.1:8080
    stet prove --thorough
    stet test --thorough --scripts     # some of the tests need Chromium
    stet release                       # writes the site to site/dist

## The rules

- A point is listed only if you have a chance to collect for **every** possible delivery day, before
  the parcel is sent back. The table at the bottom shows the others too, unranked, with the reason.
- Opening hours are checked at the moment you'd arrive, detour included.
- The parcel has to fit one of a locker's compartments in some orientation.

Where the brief is silent, the page decides as follows.

- **Days.** The week repeats, so there are weekdays and no dates. With no delivery day, nothing is listed.
- **Holding.** A parcel is ready once the van has been, which is at a set time for each point. It's
  sent back at the end of its last day. Days on which the point is closed count too.
- **Hours.** You get in at the minute it opens, but not at the minute it closes.
- **Trips** take the shortest streets between their stops, at 80 m a minute on foot or 250 by bike,
  and spend no time at a stop. A way back that's timed before you left is on the next day, and it
  never starts before you've got there.
- **Detour** is the extra distance. Each delivery day gets its smallest, and a point is ranked by its
  worst day, since you can't choose the day. Ties go to the shorter carry. The best three are shortlisted.
- **Carry** runs from the point, along the rest of the trip, until you next stop at home. So a box
  that's collected on the way to work goes to work and back. If a trip ends elsewhere, the shortest
  way home is added.
- **Fit.** A box may be turned onto any face, but isn't tilted. Shops take any size. A side can be
  from 0.1 to 300 cm.

## What's proved

These hold for any parcel, points and journeys, where a journey is one direction of a trip. The
claims are in site/src/rules, and are about calls that return.

- A point is listed exactly when the box fits and each delivery day has a chance. A chance is a call,
  between two stops of a journey that's made that day, when the parcel has come and hasn't been sent
  back, the door is open, and the carry is within your limit (ranking.stet, chance.stet).
- Each pickup that's advised is such a chance, and no other for that day has a smaller detour. A
  point's detour and carry are the largest among its pickups, and the list is in that order.
- The time at the door is the journey's start plus the time to cover the distance to the door
  (visit.stet). The door counts as open just when that time is within its hours, even those that run
  past midnight (hours.stet).
- A box is said to fit just when one of its six orientations does (size.stet).

## What's only tested

- The proofs take street distances, and their sum along a list of stops, as given. Tests check, for
  every pair of corners, that the route keeps to the streets and that there's no shorter one.
- Turning trips into journeys, the meters of a detour or a carry, and which of a day's equal detours
  is chosen. Besides worked examples, the whole ranking is compared with a slow, separate model on
  generated weeks (rules/model.tests).
- Which reason is given for ruling a point out.
- All that's drawn, typed, dragged, saved and undone. Page tests read back the figures and routes.

## The code

In site/src, town/ is the street plan and its points, rules/ has the rules as plain functions, state/
holds the plan and what's selected, and views/ draws them. The page tests are beside app.stet.

It uses Stet's look, icons, tooltips, shortcuts, combobox, zoomable, sortable, data_table and undo.
It leaves out these parts:

- dialog and toasts, because nothing needs confirming: every change shows at once, and Undo is in the header.
- tabs and panes, because the trips, the map and the results are meant to be seen together.
- MultiSelect, because seven days fit in one row of buttons.
- sortable's dragging helper, because it has a finger rest before it lifts, and a marker should move at once.
