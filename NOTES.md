# Notes

## Open questions
- **Should a very low load count in the second of the row that shows a gap?** Here it does, like any
  other, if the log has the site up. But if a flicker at a dead site lost its `mains_off`, the next
  `mains_on` looks just like a visit's. A dead meter's 40 W in that second then passes for the load,
  and can make a sound bank look weak until the row is forgotten. Asking for a quarter of the last
  load would stop that, and would also throw away a real fall in the load.

## Rules that must always hold
1. A cut that my batteries survived proves a minimum, and only that. It never lowers their maximum.
2. A shutdown after a partial recharge is never read as full capacity, however large the charger.
3. While the log is right, a bank never holds more than the maximum that I'm shown. It held at least
   the minimum 180 days ago, or at its last test if that's later. So a bank that hasn't faded since
   then is between its limits, and one that has may now hold less than its minimum, by as much as it
   has lost. This takes it that no bank gains capacity, or holds more than its rating.
4. Each bank is at one site at a time, in the log and in the plan. No moment of a cut is credited to
   two banks.
5. A tower's lost minutes count once, even when several of its relays fail together, or it and its
   relay are both still down.
6. The plan uses no more new banks than I have. It never loses more minutes than placing them first,
   where they save the most, would without chargers. It counts a used bank for no more than it has
   proved.
7. Reading a log twice or out of order changes nothing, and a run that fails loses nothing that was
   remembered.
8. A site's silence never adds to what its bank has proved.
9. The plan uses no more chargers than I have, and counts none for more than its site's bank can take.
10. Chargers change no bank's limits or move, and all the savings still add up to the difference
    between the totals.
11. Every second that's still lost is blamed on exactly one site and one cause.
12. The plan never uses a first reading in place of a later one that applies.
13. I get the same plan whether the readings come before the alarms, with them or in a later run.
14. Before chargers, a new bank is kept back only if it would save nothing at any site, once the
    plan's other banks are in place.
15. Before chargers, on a network of any size, a plan with new banks never loses more than the plan
    with none.

## Other rules
**The log**
- Logs are in the program's own CSV, and no vendor's format is read.
- Equal rows count once. So if the grid goes on, off and on again within one timestamp, that acts
  like a lost `mains_on`. A log that's kept to the second makes that rare.
- Rows with the same time happen in this order: power going off, a shutdown, power coming on.
  A bank is removed, then installed, then tested.
- A row that can't follow the ones before it, such as a second `mains_off`, means that one was lost.
  The time in question proves nothing, and isn't replayed. For a lost `generator_on`, it goes back
  to the site's last generator row or shutdown, since a generator can run on from cut to cut.
- A shutdown shows that the generator has stopped, even if it has no `generator_off`.
- If the load changed in the time in question, it's unknown until the next reading. One that's read
  in the second of the row that shows the gap counts from then on, if the log has the site up both
  before and after that second, and it isn't ignored as a dead site's (below).
- A lost row can go unnoticed until the next for that source of power, and two in a row for good.
  So a lost `mains_on` can make a minimum too high until the next cut.
- A site that shut down proves nothing more until power comes on, even if it goes off again first.
- Power going off and on in one instant doesn't bring up a site that's down, or show that it was on.
- The limits learn nothing before a site's first mains row, from a cut before its first load reading,
  or from power before its first charger reading.
- A cut that's still going on counts only as far as the site's last row. But if the site is still
  down, the plan replays it up to the whole log's last row, at the load that it last drew.
- A site that's still down loses no minutes if its `mains_off` was lost, since the log has no cut to
  replay. It's listed as still down, and the time is left out as a gap.
- A shutdown that's missing from the log can't be noticed, unless the bank outlasts its maximum. The
  bank is credited with the whole cut.
- A load read while the site is down, and a repeated shutdown, are ignored. In the second when a site
  shuts down or comes back up, a load is ignored if the site has no first load yet, or if it's under
  a quarter of the last one. If the site's log has had a gap and its load is unknown, it also has to
  be a quarter of the highest.
- After a load of 0 at a site that's up, the load is unknown until the next reading.
- A run is refused whole for a row that's over a day in the future, an unknown name, two different
  readings at one time, or a bank that's installed before it has left its last site.
- It's also refused if a `load` or `charger` row has anything in its bank cell, even in a file for
  `--forget`. So a `load,1,200` that's remembered as 1 W is forgotten as `load,1,`.
- Watts and watt-hours go up to a million.
- `--sites` and `--banks` replace the remembered lists. To scrap a bank, log its `remove` and leave
  it off the list. A bank and its site both stay listed while it's there.

**The limits**
- A real load or capacity is taken to be 95% to 105% of its reading, and a bank to store between
  half and all of what its charger offers. If a charger does worse, a sound bank looks weak.
- A bank may take only half of its rating in an hour, so the limits count on its storing no more than
  a quarter of its rating in one. It may still have stored all that was offered.
- A minimum counts for 180 days, and a maximum doesn't lapse. Nothing is taken off for fading within
  those days, so the plan can move a used bank that no longer holds its minimum (rule 3).
- "Now" is the time of the log's last row, for the 180 days and for the replay.
- No bank is credited with more than its rating, and none is taken to be full when it's fitted.
- A test, or a shutdown from full, overrules older evidence that disagrees.
- A test's time is its end. The bank's charge is unknown then, and is followed from that moment.
  A shutdown in the same second comes before the test.
- A bank is in doubt if it outlasts its maximum, which then goes back to its rating, or if it falls
  short of its minimum after a partial recharge. A test, a shutdown from full or 180 days ends that.
- A shutdown at the moment when a bank is fitted or pulled isn't held against it.

**The plan**
- A tower has one uplink: its own, or one relay. A ring of microwave links has to be entered as the
  routes in normal use, which overstates what it loses.
- A lost minute is worth the same at every tower.
- A replay starts with full banks, and they're full again after a gap. They store three quarters of
  what the charger offers, however large it is. A site with no bank is down for every cut.
- A used bank that stands in for a new one has to save as much there, with the other new banks in
  place. Stand-ins are listed first among the used banks, the one that saves the most at the top.
- No new bank goes where it saves nothing. But its saving shows as 0 if it's no use until a used
  bank, which is listed below it, reaches its relay.
- The other used banks are then placed one at a time, each where it saves the most. Of those that
  save the same, the weakest goes. A bank in doubt is relied on for nothing. No site changes twice.
- If new banks that were left over are then placed, the other used banks keep their sites. They're
  listed afresh, stand-ins or not: next is the one that saves the most, of those in the store by
  then. Any further moves come after them.
- A bank left in the store is a spare for the sites whose recent cuts it would all have covered.
- A site that keeps its bank needs a test if the bank is in doubt or a reading is missing. It also
  does if the limits are over a quarter of the rating apart, and the bank either shut down during
  the replayed days or has proved less than half of its rating.
- A warning about a charger changes no limit or move. It shows the minimum as it was at the time,
  even if that has since lapsed or was in doubt. A bank that's taken out and put back has left.

**Before a site's first readings**
- The replay takes a site's first load reading as its load for all the time before it, and its first
  charger reading likewise. Each is the earliest by its time, in whichever run it came.
- A load of 0 isn't a first reading, and nor is one that's read while the site is down, or in the
  second when it shuts down or comes back up. The first load that counts covers the time before and
  after those. A load that's read during a gap can be the first, and so can a charger reading of 0.
- A load that becomes unknown after the first one, by a 0 or a gap, is unknown until the next.
- Gaps, and the time before the first mains row, are left out all the same. Nothing is assumed for a
  site with no load reading, or no charger reading. With no charger reading, any power fills its bank.
- A site is listed under "Sites whose cuts weren't all replayed" only for time that's still left out.
- A shutdown in one of those cuts counts toward needing a test, like any other that's replayed.

**New chargers**
- They go after the banks, one at a time, each where it saves the most seconds on top of every
  earlier move. Ties go to the site that relays for more, then by name.
- One offers `--watts`, or half the rating of the bank that its site ends up with if that's less,
  rounded down. That's the rating even for a used bank that's counted at its minimum.
- A site can only get one if it ends up with a bank, and its latest charger reading is below that.
  None goes where it saves nothing, no site gets two, and old chargers aren't moved.
- The replay uses that figure, or the reading at the time if that's higher. Before the first charger
  reading, it uses that figure or the first reading, whichever is higher.
- Spares, tests and charger warnings are as they would be without them.
- With no chargers, `--watts` can be any whole number, and is ignored.

**Why minutes are still lost**
- A second that a tower is out is blamed on the site nearest the link, of those on its route that
  are down then. The cause is "Cut too long" if that site would be down even had its bank been full
  when the cut began, and otherwise "Not recharged".
- Here a cut is an unbroken spell with neither mains nor generator. A bank is still full at the start
  of the replayed days and after a gap, so what's lost in the rest of such a cut is "Cut too long".
- Each cell is rounded from its own seconds, so a site can be listed with two zeros, and a column
  can differ from its "(all)".
