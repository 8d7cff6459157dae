# Reviews

## 9 January 2027, at 4bc0a75

Two small bugs, both in entering a date. None was found in the ranking, the advice or the reasons.

### What was tried

All of it was on the built site, in Chromium, with month-first dates.

- 600 generated plans, against a separate model that follows README.md. They had night trips, linked
  one-way trips, limits, days off, "Need it by", late parcels, a leap day and the end of a year. Every
  point's rank, detour, carry, reason and rows agreed.
- With real keys and clicks: whole, half and refused dates, times and sizes; the calendar; double
  clicks; Undo, also while a stop is lifted; dragging Home; sorting the table; odd names; a phone's width.
- Two tabs, a frozen tab, the Back button, and saved plans that were cut short or broke a rule.
- 30 daily trips of 10 stops each, and one trip of 100 stops. An edit took about half a second at most.

### Bugs

Both start from the example, with "It may be a day late" ticked and all trips off from 15 to 17 January
2027. With an earliest date of 12 January 2027, the right shortlist is Night Owl, Marigold Grocer and
Station Lockers. Mill Flowers is ruled out, since it would send Friday's parcel back.

1. **A year that's corrected straight away doesn't count.** In "Earliest date", type `01122026`, and then
   `2027` without leaving the year.
   - Right: the shortlist above. README.md says that a date "counts once you finish its year".
   - Seen: the field shows 01/12/2027, but the page stays on 2026, with no warning. The rows start at
     "Tue 13 Jan", her days off have no effect, and Mill Flowers is first. It's put right by Enter or by
     leaving the field, but a reload before then brings back 2026. It's the same after `011227`, Enter and
     `2027`: the refusal goes away, and the date isn't used.
2. **A date from the calendar doesn't count if F4 opened it.** With an earliest date of 5 January 2027,
   click in the field, and press F4, Down and Enter to pick the 12th.
   - Right: the shortlist above. README.md says that "a date from the calendar counts at once", and it does
     when the calendar's button is used.
   - Seen: the field shows the 12th, but the rows start at "Tue 5 Jan" and Mill Flowers is first, with no
     warning, until she leaves the field. A reload before then brings back the 5th.

### For the owner to decide

Each of these was seen. They follow README.md or may be deliberate, but could hurt a user.

1. **Should a parcel count as delivered on a day when the shop is shut?** Press only Sun, and have one
   walk, on Monday at 09:00, from Home to the Post Office and back. The page says "Collect Mon 09:03". The
   shop was shut on Sunday, and Monday's van comes at 11:00.
2. **Should the advice show a year that isn't this one?** With the days off above and an earliest date of
   12 January 2026, an easy slip in January, Mill Flowers is first, and nothing says that no day off applies.
3. **Should a double click remove two sets of days off?** With 6 January and 15 to 17 January listed, a
   double click on the first ✕ removes both, as the second moves under the pointer. One Undo brings back
   only the second.
4. **Should an assumed way home be able to meet her limit?** Have two one-way walks: Tue 17:00 from Home to
   Mill Lane & Loom Street, and Wed 17:00 from there, by Salt Lane & Beacon Road, to Home. With a Tuesday
   parcel and a limit of 2 km, Station Lockers is first, with "Carry the box up to 1.86 km". By her marked
   trips it's 2.91 km. The assumption is in "When to collect", but not on the card.
5. **Should "Need it by" mean at home?** With a Thursday parcel that's needed by Thu 14 Jan, and a night
   shift from 21:00 to 06:00, she's told to collect on the way there. The box gets home on the 15th.
6. **Should trips that overlap be flagged?** Add to the example a Tuesday walk from Home to the Post Office
   at 12:00, while she's at Work. For a Tuesday parcel, the Post Office is then first.
7. **Should a typed day or month survive a reload?** Change the earliest date from the 5th to the 12th by
   typing `0112`, and reload without leaving the field. It's the 5th again.
