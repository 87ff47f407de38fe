# How Long the Batteries Last

`batteries` learns from ordinary power cuts what each cell tower's battery bank really holds. It then
replays recent cuts to tell a field engineer where new banks and chargers would save the most
service, where used banks could still serve, and which sites need a proper test.

## Running it
Build it with `stet build`, and copy tmp/main to your PATH as `batteries`. Then run this in example/:

```sh
batteries learn --sites sites.csv --banks banks.csv setup.csv
batteries learn week.csv
batteries banks
batteries plan --new 2 --size 9600
```

- **`learn`** adds logs to batteries.memory, or to the file that `--memory` names. Logs may overlap
  or come in any order, except that a `remove` is refused until the log with its `install` is in. To
  correct rows, put the wrong ones in a file, and run `batteries learn --forget wrong.csv right.csv`.
- **`banks`** shows what each bank holds, and how long it would last at its site.
- **`plan`** replays the log's last 30 days, or `--days`, and changes nothing. Here it has two new
  9,600 Wh banks to place. `--chargers 5 --watts 6000` would give it new chargers too.

It exits with 1 if it refuses the input, with 2 for a wrong option or a file that it can't use, and
with 3 if output was lost.

### The files
Each file is CSV with a header, and its numbers are whole, with no commas.

- **The sites** have the columns `site` and `via`. That names the relay which carries the site's
  traffic, and is blank if the site has its own link.
- **The banks** have `bank` and `rated_wh`, the usable capacity when new. All the strings at a site
  count as one bank. A bank that isn't at a site is in the store.
- **A log** has `time`, `site` and `event`, and `value` and `bank` if its rows need them. Times are in
  West Africa Time, and RFC 3339 works too.

```csv
time,site,event,value,bank
2026-12-01 00:00,Soba,install,,B02
2026-12-01 00:00,Soba,load,1200,
2026-12-01 00:00,Soba,charger,3000,
2026-12-01 00:00,Soba,mains_on,,
2026-12-01 10:00,Soba,mains_off,,
2026-12-01 12:00,Soba,shutdown,,
2026-12-01 16:00,Soba,mains_on,,
```

| Event | Meaning |
|-|-|
| `mains_off`, `mains_on` | The grid failed or came back. |
| `generator_on`, `generator_off` | The generator took the load, or stopped. |
| `shutdown` | The batteries ran out. The site is down until it has power again. |
| `load` | From now on, the site draws `value` watts. |
| `charger` | From now on, the charger offers the bank `value` watts. |
| `install`, `remove` | `bank` was fitted or taken out. Fitting one sends the old one to the store. |
| `test` | A proper test, which ended at this time, found that `bank` holds `value` Wh. It needs no site. |

Begin a site's first log with a mains row, which is `mains_off` if it has no grid. Don't repeat that
row in later logs, where it would look as if one had been lost.

## Reading the answer
The example's last command prints this:

```text
Replayed the cuts from 2026-11-07 00:00 to 2026-12-07 00:00.
Tower-minutes lost: 3,012 with today's banks, and 477 with this plan.

Fit new 9,600 Wh banks, in this order
Rank  Site     Relays for  Take out      Holds (Wh)  Saves (min)
   1  Soba              2  B02       2,280 to 2,520          797
   2  Maigana           1  B03       1,900 to 2,100        1,512

Move used banks, in this order
Bank  Proved (Wh)  To     Relays for  Take out  Holds (Wh)  Saves (min)
B03         1,900  Shika           0  B06       855 to 945          227

Left in the store
Bank      Holds (Wh)  Could serve
B02   2,280 to 2,520  as a spare for Zaria, Shika
B08   1,425 to 1,575  as a spare for Zaria
B06       855 to 945  as a spare for Zaria

Sites that need a proper test
Site   Bank      Holds (Wh)  At stake (min)  Why
Kudan  B07   4,750 to 9,600              90  shut down when it may not have been full
Zaria  B01     570 to 9,600              18  cuts have proved under half of its rating
```

**Holds** gives a bank's two limits. Its **minimum** is what cuts or a test have proved that it held
in the last 180 days. Its **maximum** is the most that it can hold now, which starts at its rating
and falls only with a shutdown or a test. A bank is in **doubt** if it has outlasted its maximum, or
fallen short of its minimum after a partial recharge. The plan counts a bank in service at its
maximum, and a used one that it moves at its minimum. It moves none that's in doubt.

A **tower-minute** is lost when a tower, or a relay on its route, is down for a minute. Each saving
is on top of those above it, so Maigana saves more than Soba but is no use until Soba is fixed.
**At stake** is what more would be lost if the bank holds only its minimum.

The answer may also have these parts:
- A **gap** is a time that's left out because a row seems to be lost, as between two `mains_off`
  rows. The plan also names the sites whose cuts it couldn't replay for want of a load or a mains
  row, and those that are still down.
- A new charger's row shows the site's latest reading under "Has". "Offers" is the new charger's
  watts, or half of the bank's rating if that's less.
- `plan --why` blames each minute that's still lost on the site nearest the link that's down then.
  It's "Cut too long" if a full bank would have run out too, and otherwise "Not recharged".
- "Check the charger before changing the bank" lists each site where a replayed shutdown took the
  maximum below half of the minimum. A dead charger makes a sound bank look weak.

## Known limits
**Logs**
- A bank that's replaced and moved on under one time can be refused, depending on the banks' names.
  A `remove` row gets round it.
- A `remove` is refused until the log with its `install` is in.
- An overlapping log brings back a row that `--forget` took out.
- With a column such as `note` after `value`, `1,200` can be read as 1 W.
- Some lost rows can't be noticed, and can make a limit wrong. NOTES.md says which.
- A very low load counts in the second of the row that shows a gap. So if a flicker at a dead site
  loses its `mains_off`, the meter's 40 W at the next `mains_on` can make a sound bank look weak.

**Banks**
- A bank that has faded may hold less than its minimum, and the plan may still move it.
- If the log is kept to the minute, a limit can be out by a minute's load for each cut behind it.
- The charger warning misses one that fails by small steps, or at a bank that had proved little.

**The replay**
- A site's first load and charger readings stand for all the time before them. So a charger that's
  first read as 0 W during a cut counts as dead for all that time. The limits learn nothing from
  those early cuts, so a weak bank's losses are understated until a test or a later shutdown.
- A site that goes silent in a cut loses nothing after its last row, and one that's been dark for
  months is replayed from a full bank.
- A late bench test can move the replayed days past a site's last row, since they end with the log.
- The plan may not be the best possible, and one more new bank can even make it worse. NOTES.md says
  how plans are searched.

**Running times.** Every run goes through the whole remembered log. For 3,000 sites and two years of
cuts, that takes up to 12 seconds and 3 GB. With routes of up to ten relays, a plan takes this long:

| New banks | Tested banks in the store | Days | Takes about |
|-:|-:|-:|-:|
| 100 | 0 to 20 | 30 | 4 to 7 s |
| 100 | 300 | 30 | 20 s |
| 1,500 | 0 to 20 | 30 | 30 to 45 s |
| 100 | 0 to 20 | 365 | 20 to 45 s |
| 100 | 300 | 365 | 150 s |

It can take minutes if most towers are behind one line of ten or more weak relays, and a few seconds
there even on 20 sites. On 3,000 sites, 200 chargers and `--why` add up to a second for 30 days, or
about 15 if the sites are all in one chain.

## What's proved, and what's only tested
The proofs start from the remembered log and the routes, and stop at the numbers that the reports
are given. They cover the runs that give an answer. These things are **proved**:
- While the log is right, a bank holds no more than its maximum. It held its minimum 180 days before
  the log's end, or at its last test if that's later. So a partial recharge is never read as full.
  This takes it that the log is right to the second, each load and test is 95% to 105% of its
  reading, and no bank gains capacity or exceeds its rating. It also takes it that a bank stores no
  more than it's offered, and until it's full at least half of that, or a quarter of its rating in
  an hour if that's less.
- A survived cut never lowers a maximum. At a known load and outside a gap, it proves a minimum of
  95% of what was drawn from one row to the next, up to the rating. That lasts until a shutdown, a
  test or 180 days. A site's silence proves nothing.
- Each second at a site is read as its rows say, or else as unknown. If its log begins with a mains
  row and has no gap, every second is read as they say. A first reading never replaces a later one.
- Each bank is at one site at a time, and no second of a cut is credited to two banks.
- A tower's lost seconds count once, and each is blamed on one site and one cause. The savings add up
  to the difference between the two totals, before rounding.
- A plan uses no more new banks or chargers than you have, and counts a used bank for no more than
  its minimum. New chargers change no bank's move, and none offers over half of its bank's rating.
- Before chargers, a plan keeps a new bank back only if it would save nothing anywhere. It never
  loses more than the plan with no new banks, or the one that places them first.

That last promise rests on a **check on every run** that placing leftover new banks loses less. Each
run also checks that a used bank is free when it's moved, and goes to a site that's unchanged.

The rest is **only tested**, much of it against simulations and slow models:
- Reading the files, working out the routes, and printing the reports are only tested. So is the
  memory, with repeated or reordered logs, crashes and two runs at once.
- So is finding gaps, noticing a shutdown from full, adding up the parts of a cut, and carrying a
  load reading into later cuts.
- So are which days are replayed, how long a site is down in a replay, that a bank in service counts
  at its maximum, and that the plan says what it left out.
- So are the choice of the best sites for new banks and chargers, the choice among used banks, and
  the advice on tests and chargers.
