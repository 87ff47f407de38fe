# How Long the Batteries Last

`batteries` learns what each cell tower's battery bank really holds from ordinary power cuts. It
then replays recent cuts to say where new banks and chargers would save the most service, where used
banks could still serve, which sites need a proper test, and why minutes would still be lost.

## Running it
Build it with `stet build`, and copy tmp/main to your PATH as `batteries`. Then, in example/:

```sh
batteries learn --sites sites.csv --banks banks.csv setup.csv
batteries learn week.csv
batteries banks
batteries plan --new 2 --size 9600
```

The last command prints:

```text
Replayed the cuts from 2026-11-07 00:00 to 2026-12-07 00:00.
Tower-minutes lost: 3,012 with today's banks, and 477 with this plan.

Fit new 9,600 Wh banks, in this order
Rank  Site     Relays for  Take out      Holds (Wh)  Saves (min)
   1  Soba              2  B02       2,280 to 2,520          797
   2  Maigana           1  B03       1,900 to 2,100        1,512

Move used banks, in this order
Bank  Proved (Wh)  To     Relays for  Take out  Holds (Wh)  Saves (min)
B03         1,900  Shika           0  B06       855 to 945          227

Left in the store
Bank      Holds (Wh)  Could serve
B02   2,280 to 2,520  as a spare for Zaria, Shika
B08   1,425 to 1,575  as a spare for Zaria
B06       855 to 945  as a spare for Zaria

Sites that need a proper test
Site   Bank      Holds (Wh)  At stake (min)  Why
Kudan  B07   4,750 to 9,600              90  shut down when it may not have been full
Zaria  B01     570 to 9,600              18  cuts have proved under half of its rating
```

- **`learn`** adds logs to what's remembered in batteries.memory, or in the file that `--memory`
  names, and shows the limits that changed. Logs may overlap, and come late or out of order. To
  correct rows, put the wrong ones in a file: `batteries learn --forget wrong.csv right.csv`.
- **`banks`** shows each bank's limits, and how long it would last at its site's load.
- **`plan`** replays the log's last 30 days, or `--days`, and changes nothing. A bank in service is
  counted at its maximum, and a used bank that's moved at its minimum. Each saving is on top of
  those above it, which is why Maigana saves more than Soba: it's no use until Soba is fixed.
  "At stake" is what more would be lost if the bank holds only its minimum. A cut can't be
  replayed while the load is unknown, or before the first mains row, so the plan names such sites.
  Its first table lists the sites that have shut down and had no power since, however long ago.
  Their cuts are replayed up to the log's last row, and any other only to its own site's last row.
  One whose `mains_off` was lost is listed but loses no minutes, and the time is reported as a gap.
  `--new` and `--chargers` both default to 0.

The replay takes a site's **first load reading** as its load for all the time before it, and its
**first charger reading** likewise, so the cuts from before a visit count. The plan can be out if
the load or charger was really different then. The limits don't rest on that guess, and learn nothing
from it. So a weak bank that only those cuts show is still counted at its old maximum, which may be
its rating, and the plan understates what it loses until a test or a later shutdown measures it.
A dead site's meter can read almost nothing, so a site's first load is never one that was read while
it was down, or in the second when it shut down or came back up.

A bank that's already in the store **stands in for a new one** if it has proved enough to save as
much at that site, and the whole plan loses less with the new one elsewhere. On a tie, the new banks
stay where they'd save the most on their own. The plan may not be the best possible:
- It tries sending as many stand-ins as it can, all together. On a network of up to 20 sites it also
  tries adding them one at a time, up to 100 tries. So on a larger one, a stand-in that was needed
  elsewhere can spoil the rest, and one that gains nothing can go along with those that do.
- A freed bank goes where it saves the most, even if a used one would have gone there.
- A bank that the plan takes out of a site never stands in for a new one.

New banks that are **left over** then go wherever they'd still save something, as behind a relay that
a used bank has mended. One can take the place of a used bank, which is then free to go elsewhere.
New banks are listed first all the same, so one that needs a later move can show a saving of 0.

The program also tries **the used banks first**. It starts from the plan with no new banks, adds them
all as if they were left over, and takes that plan if it loses less. So before chargers, having new
banks is never worse than having none. One more new bank can still be worse than one fewer.

`plan --chargers 5 --watts 6000` also places **new chargers**, one at a time, each where it saves
the most on top of every earlier move. Ties go to the site that relays for more, then by name. A
charger "Offers" its watts, or half the rating of the bank that its site ends up with if that's
less. It can only go to a site with a bank, whose latest charger reading ("Has") is below that. The
replay uses the offer, or the reading at the time if that's higher, which is the first reading for
the time before it. The total "with this plan" includes the chargers, and every other table is as it
would be without them. This may not be the best possible either:
- Banks are placed first, just as without chargers. So a bank doesn't go to a site where it would
  only help with a charger, and may go to one where a charger alone would have done.
- Two that would save much more together than apart, as at two relays on one route, can lose out.

`plan --why` adds **Still lost with this plan**, with every move made. Each second that a tower is
out is blamed on the site nearest the link, of those on its route that are down then. It's "Cut too
long" if that site would be down even had its bank been full when the cut began, so only a generator
or a bigger bank can help. Otherwise it's "Not recharged". Mending that site may not save all those
minutes, since a site behind it may be down too.

The plan's last table is **Check the charger before changing the bank**. A dead charger makes a
sound bank look weak, and the log can't say which failed. So it lists each site where a shutdown in
the replayed days took the present bank's maximum below half of the minimum that it had just before,
even if the plan gives it another bank. Only a later test, or the bank leaving, clears that sooner.
It misses a charger that fails by smaller steps, or at a bank that had proved little in the 180 days
before. Once the shutdown is older than the replayed days, the warning goes and the low limits stay.

It exits with 1 if it refuses the input, with 2 for a wrong option or a file that it can't use, and
with 3 if output was lost. Every run goes through the whole remembered log. For 3,000 sites and two
years of cuts, that takes up to 12 seconds and 3 GB. A plan with new banks takes longer, since it's
made both ways, which about doubles the work. On that network, with routes of up to ten relays:

| New banks | Tested banks in the store | Days | Takes about |
|-:|-:|-:|-:|
| 100 | 0 to 20 | 30 | 4 to 7 s |
| 100 | 300 | 30 | 20 s |
| 1,500 | 0 to 20 | 30 | 30 to 45 s |
| 100 | 0 to 20 | 365 | 20 to 45 s |
| 100 | 300 | 365 | 150 s |

It can take minutes if most towers are behind one line of ten or more weak relays. Trying stand-ins
one at a time on a small network usually adds up to a tenth of a second for 30 days, or a few seconds
behind such a line. On 3,000 sites, 200 chargers and `--why` add up to a second for 30 days, or about
15 if they're all in one chain.

## The files
All are CSV with a header, and numbers are whole, with no commas.

- **Sites** has `site` and `via`, the site that relays for it. That's blank for one with its own link.
- **Banks** has `bank` and `rated_wh`, its usable capacity when new. All the strings at a site count
  as one bank. A bank that's listed but isn't at a site is in the store.
- **A log** has `time`, `site` and `event`, and `value` and `bank` if its rows need them. A time such
  as `2026-12-01 14:05` is in West Africa Time, and RFC 3339 works too.

| Event | Meaning |
|-|-|
| `mains_off`, `mains_on` | The grid failed or came back. Begin a site's first log with one of them, or `mains_off` if it has no grid. |
| `generator_on`, `generator_off` | The generator took the load, or stopped. |
| `shutdown` | The batteries ran out. The site is down until it has power again. |
| `load` | From now on, the site draws `value` watts. |
| `charger` | From now on, the charger offers the bank `value` watts. |
| `install`, `remove` | `bank` was fitted or taken out. Fitting one sends the old one to the store. |
| `test` | A proper test found that `bank` holds `value` Wh. Its time is when it ended, and it needs no site. |

The opening mains row belongs **only in a site's first log**. In a later one, it looks as if a row was
lost, so the time since the last mains row is reported as a gap and left out. A load that's read in
the same second still counts from then on, if the log has the site up both before and after it.

NOTES.md has the assumptions about meters, chargers and aging, and what's made of a lost row.

## What the limits promise
While the log is right, a bank holds **no more than its maximum now**. Its **minimum is something
that it held 180 days ago**, or at its last test if that's later. So a bank that hasn't faded since
then is between its limits. "Now" is the time of the log's last row. If the log is only kept to the
minute, a limit can be out by what the site draws in a minute for each cut that it rests on.

A bank that has faded may now hold less than its minimum, by as much as it has lost. If it proved
8 kWh five months ago and has since halved, it's still shown with that minimum, and the plan may
move it on the strength of that. A test or a shutdown from full corrects it.

## What's proved, and what's tested
The proofs start from the remembered log and the routes between the towers, and stop at the numbers
that the reports are given. They're about runs that give an answer. A **gap** is a time that the
program leaves out because it thinks that a row was lost. Finding gaps is only tested.

**Proved of the limits:**
- The promise above, for every log and every bank, however it moves, fades or is tested. A bank is
  only ever in doubt if it has faded. That takes it that:
  - No bank gains capacity, or holds more than its rating.
  - The log is right, to the second. Each load and test is 95% to 105% of its reading, and a bank is
    empty at a shutdown. src/logged.stet says how rows are read.
  - A bank stores no more than it's offered. Until it's full, it stores at least half of that, or a
    quarter of its rating in an hour if that's less. src/real.stet says what a bank is taken to do.
- A cut that a bank survived never lowers its maximum.
- It also gives the bank a minimum, unless it's in a gap or its load was unknown or not yet read.
  That's at least 95% of what the meter read from one row of the cut to the next, up to the bank's
  rating. It lasts until a shutdown, a test or 180 days. Adding up the parts of a cut that has rows
  in the middle, such as load readings, isn't proved.
- Only a cut or a test raises a minimum, and the time since a site's last row never does.
- No shutdown takes a bank's maximum below its real capacity, however little it had recharged and
  however large its charger, so long as the log is right. Unless it was known to be full, its minimum
  stays too.
- Once a spell of charging is found to have been enough to fill a bank's rating, a shutdown in the
  next cut sets both limits and ends any doubt, whatever was known before. A bank that outlasts its
  rating is the exception.
- Each second at a site is read as its rows say, or else as unknown. If its log begins with a mains
  row and has no gap, every second is read as they say.
- If a log ends with a load that's read while its site is up throughout that second, that's the
  site's load, whatever gaps there are, unless it's 0. That it lasts into later cuts is only tested.
- A site is taken to be still down exactly when its rows show a shutdown and no power since.

**Proved of where banks are:**
- A bank's stays never overlap, and nor do two banks' stays at one site. Each second at a site
  belongs to the bank that was last installed there, unless it was removed.
- A bank learns only from its own stays and tests. No second of a cut, and no shutdown, is credited
  to two banks.

**Proved of the plan:**
- The replay is never given a first reading in place of a later one. Up to a site's last row, each
  second that's replayed has the reading at the time. If none has counted yet, it has the first.
- A site's first load was read in a second when its rows have it up throughout.
- If a site's log begins with a mains row and has no gap, the replay leaves out part of it for just
  two reasons: the load fell to 0 after its first reading, or a meter has no reading that counts.
- In a replay, a site is only down during a cut, and a tower is out in exactly the seconds when it
  or one of its relays is down. The lost time counts each of those seconds once.
- Each saving is exactly what its move takes off the lost time. The savings add up to the difference
  between the two totals, before they're rounded to minutes.
- A used bank that's moved, or named as a spare, is counted for no more than its minimum, and for
  nothing if it's in doubt.
- Stand-ins aside, the site for a used bank is picked by trying one bank from the store at each site
  that has a weaker one and hasn't been changed. The pick is where that bank saves the most,
  before any new banks that are left over then are placed.
- A plan uses no more new banks than you have. Before chargers, it only keeps one back if that would
  save nothing at any site, with the plan's other banks in place.
- Before chargers, a plan with new banks never loses more than the plan with none, on a network of
  any size. That rests on the check below that placing the banks that were left over loses less.
- Before chargers, a plan loses less than the one that the program makes by placing the new banks
  first, or else it's that very plan.
- A plan uses no more chargers than you have, and gives no site two. Each saves something. The replay
  is given no others, and each at its watts or half the rating of the bank that its site ends up
  with, whichever is less.
- Chargers change no bank's move or the capacity that it's counted for, and no spare or advice on
  tests.
- Each second that's still lost is blamed on one site and one cause. The site is the one nearest the
  link that's down then, and the cause goes by whether it's also down in a replay that begins each
  cut full. What those replays make of a cut is only tested.

**Checked on every run:** each used bank that the plan moves is at no other site by then, and goes to
a site that the plan hasn't already changed. Placing the new banks that were left over makes the plan
lose less.

**Only tested:**
- That a complete log has no gap, and that a lost mains or generator row is noticed and then
  misleads no limit, in a simulated region. NOTES.md says which losses can't be noticed, and when one
  can let a dead site's meter pass for a load. Then the promise doesn't hold.
- That a shutdown in the log is noticed, and that one from full is found to be so, and brings the
  maximum down to within 5% of what the meter read.
- Reading the CSV files, adding and forgetting rows, working out the routes from `via`, and that a
  log is refused only when it should be.
- How much of a cut a site would be down for in a replay, against a count that steps through the
  days. Also which days are replayed, that a site that's still down is replayed to the log's end,
  and that a bank in service is counted at its maximum, and a new one at its `--size`.
- That the plan says so whenever it leaves out part of a cut, and in a log with no gap, that it
  names a site only then.
- That no other choice of sites for the new banks saves more, against trying them all on small
  networks. If a route has too many weak sites to try every choice, which takes more than 12, the
  plan says so. That's with the new banks placed first, and before any used bank is moved.
- On small networks, that a plan loses no more than a plain model does by placing the new banks
  first, or by sending any one stand-in that would be down no longer than the new bank.
- That placing the new banks that were left over passes its check, and that it leaves no used bank in
  the store that would help a site that the plan hasn't changed.
- That each charger goes where it saves the most, how ties go, and that none is kept back that would
  help by itself. Also what a new charger stores, and when a cut is too long for a full bank. All are
  tested against a model that steps through the day.
- Which used bank is tried, and which then goes to the site that was picked.
- The advice on tests and chargers, and all the printed reports, which round the limits outward.
- That repeated or reordered logs change nothing, whichever run the readings come in, and that the
  memory survives a crash, a power loss and two runs at once. A damaged one is refused.
