# Notes

## Rules that must always hold
1. A cut that my batteries survived proves a minimum, and only that. It never lowers their maximum,
   and a site's silence never adds to what its bank has proved.
2. A shutdown after a partial recharge is never read as full capacity, however large the charger.
3. While the log is right, a bank never holds more than the maximum that I'm shown. It held at least
   the minimum 180 days ago, or at its last test if that's later. So a bank that hasn't faded since
   then is between its limits, and one that has may now hold less than its minimum, by as much as it
   has lost. This takes it that no bank gains capacity, or holds more than its rating.
4. Each bank is at one site at a time, in the log and in the plan. No moment of a cut is credited to
   two banks.
5. A tower's lost minutes count once, even when several of its relays fail together, or it and its
   relay are both still down. Each second that's still lost is blamed on one site and one cause.
6. The plan uses no more new banks than I have, and counts a used bank for no more than it has
   proved. Before chargers, on a network of any size, it never loses more than the plan with no new
   banks, or than placing them first where they save the most. It keeps a new bank back only if that
   would save nothing at any site, with the plan's other banks in place and before chargers.
7. Reading a log twice or out of order changes nothing, so I get the same plan whether the readings
   come before the alarms, with them or later. But a `remove` is refused until the log with its
   `install` is in. A run that fails loses nothing that was remembered.
8. The plan uses no more chargers than I have, and counts none for more than its site's bank can take.
   They change no bank's limits or move, and all the savings add up to the difference between the
   totals.
9. The plan never uses a first reading in place of a later one that applies.

## Other rules
**The log**
- Equal rows count once. So if the grid goes on, off and on again within one timestamp, that acts
  like a lost `mains_on`. A log that's kept to the second makes that rare.
- Rows with the same time happen in this order: power going off, a shutdown, power coming on.
  A bank is removed, then installed, then tested.
- A site that shut down proves nothing more until power comes on, even if it goes off again first.
  A repeated shutdown is ignored. Power going off and on in one instant doesn't bring the site up,
  or show that it was on.
- A shutdown shows that the generator has stopped, even if it has no `generator_off`.
- A run is refused whole for a row that's over a day in the future, an unknown name, two different
  readings at one time, or a bank that's installed before it has left its last site.
- It's also refused if a `load` or `charger` row has anything in its bank cell, even in a file for
  `--forget`. So a `load,1,200` that's remembered as 1 W is forgotten as `load,1,`.
- Watts and watt-hours go up to a million.
- `--sites` and `--banks` replace the remembered lists. To scrap a bank, log its `remove` and leave
  it off the list. A bank and its site both stay listed while it's there.

**Lost rows**
- A row that can't follow the ones before it shows a gap, which goes back to the last row for that
  source of power. For a lost `generator_on`, it goes back to the site's last generator row or
  shutdown, since a generator can run on from cut to cut.
- A lost row can go unnoticed until the next for that source of power, and two in a row for good.
  So a lost `mains_on` can make a minimum too high until the next cut.
- A lost shutdown can't be noticed, unless the bank outlasts its maximum. The bank is credited with
  the whole cut.
- A site that's still down loses no minutes if its `mains_off` was lost, since the log has no cut to
  replay. It's listed as still down, and the time is left out as a gap.

**Which readings count**
- A load counts if it's read while the site is up, and not while it's down. In the second when the
  site shuts down or comes back up, it counts only if the site has a first load already, and it's at
  least a quarter of the last one. If the log has had a gap and the load is unknown, it also has to
  be a quarter of the highest.
- The load is unknown from a reading of 0, or from a gap in which it changed, until the next reading
  that counts. That can be in the second of the row that shows the gap, however low it is, if the log
  has the site up both before and after that second.
- The first load is the earliest by its time that counts and isn't 0, even if it's in a gap. The first
  charger reading is simply the earliest. The replay uses each for all the time before it, apart from
  gaps and the time before the first mains row.
- A site with no load reading has no cut replayed. With no charger reading, the replay takes any power
  to fill its bank.

**The limits**
- They learn nothing before a site's first mains row, from a cut before its first load, or from power
  before its first charger reading. A cut that's still going on counts as far as the site's last row.
- The 180 days of a minimum count back from the log's last row, and a maximum doesn't lapse. Both are
  rounded outward when they're shown.
- No bank is credited with more than its rating, and none is taken to be full when it's fitted.
- A test, or a shutdown from full, overrules older evidence that disagrees.
- A bank's charge is unknown when its test ends, and is followed from that moment. A shutdown in the
  same second comes before the test.
- A bank that outlasts its maximum has that put back to its rating. A test, a shutdown from full or
  180 days ends a doubt.
- A shutdown at the moment when a bank is fitted or pulled isn't held against it.

**The replay**
- A tower has one uplink: its own, or one relay. A ring of microwave links has to be entered as the
  routes in normal use, which overstates what it loses. A lost minute is worth the same at every tower.
- It starts with full banks, and they're full again after a gap. They store three quarters of what
  the charger offers, however large it is. A site with no bank is down for every cut.
- A site that's still down is listed however long ago it shut down, and is replayed up to the whole
  log's last row, at the load that it last drew. Any other is replayed to its own last row.
- A site is listed under "Sites whose cuts weren't all replayed" only for time that's left out.

**How plans are searched**
- Two plans are made for the banks, and the one that loses less is taken. On a tie, it's the first.
- The first places the new banks where they save the most together. If a route has too many weak
  sites to try every choice, which takes more than 12, the answer says so, whichever plan is taken.
- A bank that's already in the store then stands in for a new one if it saves as much there, with
  the other new banks in place, and the whole plan loses less with the new one elsewhere. A freed
  bank goes where it saves the most, even if a used one would have gone there.
- As many stand-ins as can be are tried all together. On up to 20 sites they're also added one at a
  time, up to 100 tries. So on a larger network, one that was needed elsewhere can spoil the rest,
  and one that gains nothing can go along with those that do. They're listed first among the used
  banks, with the one that saves the most at the top.
- The other used banks, including those taken out, are then placed one at a time, each where it saves
  the most. Of those that save the same, the weakest goes. No site changes twice.
- New banks that are left over then go wherever they'd still save something. One can take the place
  of a used bank, which is then free to go elsewhere. The other used banks keep their sites, and are
  listed afresh: next is the one that saves the most, of those in the store by then. Any further
  moves come after them.
- The second plan starts from the one with no new banks, and adds them all as if they were left over.
- No new bank goes where it saves nothing. But new banks are listed first, so one's saving shows as 0
  if it's no use until a used bank reaches its relay.

**New chargers**
- They go after the banks, one at a time, each where it saves the most on top of every earlier move.
  Ties go to the site that relays for more, then by name. None goes where it saves nothing, no site
  gets two, and old chargers aren't moved.
- So a bank doesn't go where it would only help with a charger, and may go where a charger alone would
  have done. Two chargers that would save much more together than apart can lose out.
- The offer goes by the rating of the bank that the site ends up with, even a used one that's counted
  at its minimum, and is rounded down. The site needs a bank, and a latest reading below the offer.
- The replay uses the offer, or the reading that applies at the time if that's higher.
- The total "with this plan" includes them, but spares, tests and warnings are as without them.
- `--new` and `--chargers` default to 0. With no chargers, `--watts` can be any whole number.

**Advice**
- A bank left in the store is a spare for the sites whose recent cuts its minimum would all have
  covered. As a spare, or for what's at stake, a bank in doubt is relied on for nothing.
- A site that keeps its bank needs a test if the bank is in doubt or a reading is missing. It also
  does if the limits are over a quarter of the rating apart, and the bank either has proved less than
  half of its rating or shut down during the replayed days, even before the site's first readings.
- A warning about a charger is about the site's present bank, even if the plan gives it another, and
  changes no limit or move. It goes by the minimum just before the shutdown, even if that has since
  lapsed or was in doubt. It ends with a later test, when the bank leaves, even to be put back, or
  once the shutdown is older than the replayed days. The low limits outlast it.
- For `--why`, a cut is an unbroken spell with neither mains nor generator. A bank is full at the start
  of the replayed days and after a gap, so what's lost in the rest of such a cut is "Cut too long".
- Each cell of that table is rounded from its own seconds, so a site can be listed with two zeros,
  and a column can differ from its "(all)". Mending a site may not save all that it's blamed for,
  since one behind it may be down too.
