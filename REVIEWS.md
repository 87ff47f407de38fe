# Reviews

## 2027-01-09, of e2fa73e

### What I tried
- 800 random networks of up to 6 sites, with late and zero readings, against a separate model that
  goes by the second. The totals, each saving, the blame and the sites named as not all replayed
  agreed, and no plan lost more than the best choice of sites for its new banks.
- Those and 400 logs of rows in no sensible order, each also shuffled into two runs that overlap.
  The plans were the same, and nothing panicked.
- Odd CSV, times, numbers and names, and the largest options. A memory that's cut short, empty or
  behind a link, 69 runs at once, a piped log, `--forget` and a full disk. I found no fault there.
- 3,000 sites as a chain, as trees and with no relays, with up to 500 banks in the store.

### Bugs
**1. A plan takes minutes when the store has a few hundred tested banks.**
- Input: the region that test/large.sh generates with `DAYS=365`, which has 3,000 sites. Add banks
  u1 to u300, rated 9,600 Wh and at no site. Bank n has a `test` of 3000 + 22n Wh at 2022-01-01 00:00.
- Right answer: README.md gives up to 12 seconds, twice that for a whole year, and twice again for
  stand-ins. It doesn't say that the size of the store matters.
- What it did, on an idle machine:

  | `plan` with | README.md allows | Empty store | 300 in the store |
  |-|-|-|-|
  | `--days 365 --new 100 --size 9600` | 48 s | 14 s | **132 s** |
  | `--days 365` | 24 s | not timed | **69 s** |
  | `--new 100 --size 9600` | 24 s | not timed | 14 s |

**2. Whether a move is refused depends on what the banks are called.** This one is small, since it's
refused with a reason, and a `remove` row gets round it.
- Input: B1 is at A. The new bank B9 takes its place, and it goes on to C. The day's work is logged
  under one time: `2026-12-03 12:00,A,install,,B9` and `2026-12-03 12:00,C,install,,B1`.
- Right answer: it's accepted. Fitting a bank sends the old one to the store, so B1 isn't installed
  before it has left A. The same log is accepted if the new bank is called B0.
- What it did: exit 1, "B1 can't go to C at 2026-12-03 12:00, as it's still at A".

### For the owner to decide
README.md, NOTES.md or the ticket allows each of these, but each could hurt. In 1 to 3, a site draws
1,000 W from a bank that's rated 9,600 Wh and holds 2,000. On each of 20 days it shuts down two
hours into a six-hour cut. With readings from the start, the plan shows 4,680 minutes lost, and
replaces the bank.

1. **Late readings still give 0 minutes lost, unless the bank is tested.** With the meters read after
   the last cut, the plan shows 0 and says "Keep 1 new bank back", after 20 logged shutdowns. It does
   ask for a test, with 7,200 minutes at stake. That's the ticket's own complaint, and the first open
   question in NOTES.md.
2. **One reading from a dead site's meter can hide every loss, with no warning.** Test that bank, and
   add `load,20` in the second of its first shutdown. That's now the first load, so the plan shows 0
   lost, keeps the new bank back and names the site in no table. If the bank is untested and the
   charger was read at the start, it's shown as holding 38 to 42 Wh. This is the second open question.
3. **A mains row that only restates the state is a gap.** README.md says to begin a site's log with
   one, and doesn't say that it means only the first file. A visit that's logged as in
   example/setup.csv, with `load`, `charger` and `mains_on` at one time while the mains is on, loses
   its load reading. With the bank tested, the plan replayed the 3 cuts before the visit and none of
   the 17 after it. And at a site with no grid, beginning each weekly file with `mains_off` drops all
   the earlier weeks: 3,570 minutes instead of 7,735. Both are reported as gaps.
4. **A charger that's first read during a cut, as 0 W, is dead for all the time before.** A bank that
   was tested at 9,000 Wh and survived 20 six-hour cuts is shown to lose 6,633 minutes, and is given
   a 19,200 Wh bank. The charger read 4,000 W an hour after the mains came back. Nothing warns of it.
5. **A relay that goes silent in a cut loses nothing.** Its last row is a `mains_off` 20 days before
   the log ends, as when it dies before it can send `shutdown`. The plan shows 0 lost, and lists it
   neither as still down nor as not all replayed.
6. **A lost `mains_on` can credit a bank with hours on the mains.** After `mains_off` at 10:00, a
   `load` of 1,000 W at 19:00 proves 8,550 Wh, in no doubt. The bank keeps that when it goes to the
   store, until the site's next mains row.
7. **`1,200` can still be read as 1 W,** in a file with a column of its own after `value`. Under the
   header `time,site,event,value,note`, a row that ends `load,1,200` is accepted, and a 2,000 Wh bank
   is then shown as 1 to 3 Wh. It's refused if the row also has its last comma.

## 2027-01-09, a second review, of 6bf86c5

The code is the same as in the review above, so its two bugs are still open.

### What I tried
- 8,000 random networks of 2 to 40 sites, with banks of three ratings and up to four in the store,
  each planned for 0, 1, 2, 3 and as many new banks as sites. I compared those plans with each other.
  Where one moved used banks and kept a new one back, I logged its moves and planned again. Every
  bank that was moved was in the store by then, the store added up, and no saving was negative.
- Many towers behind one backbone of weak relays, from 20 sites to 3,000.
- Runs that follow each other: a correction and then an overlapping log, bank rows out of order, a
  site dropped from the list, a late bench test, and a site that's been dark for months.
- A repeated column, a last row cut short, names such as `null`, `#B` and `007`, and a log and the
  memory given in each other's place. I found no fault there.

### Bugs
Unless it says otherwise, each site here and below begins on 2026-12-01 with its bank, its load, a
4,000 W charger and `mains_on`, and the mains goes off at 10:00 on each of the next 20 days.

**1. On over 20 sites, having a new bank can make the plan far worse than having none.**
- Input: A draws 2,000 W, and shuts down an hour into each six-hour cut. The store has U1, rated
  9,600 Wh and tested at 5,200, and U2, rated 19,200 and tested at 19,000. Twenty more sites are
  listed, with no rows. Run `plan --new 1 --size 4800`.
- Right answer: send U2 to A, and lose 0 minutes. Plain `plan` does that, and so does this command
  with one site fewer. None of README.md's three caveats applies: no stand-in is needed elsewhere,
  the freed bank isn't used, and no bank that was taken out could help.
- What it did: it sent U1 to A, kept the new bank back and lost **4,236** of the 5,940 minutes. It
  left U2 in the store, "as a spare for A".

**2. It says that no site would gain from a new bank, when one would.**
- Input: A and B go via Hub, and all three have banks rated 4,800 Wh. The cuts last four hours. Hub
  draws 4,000 W and shuts down after 72 minutes. A and B draw 500 W, and shut down after 120. The
  store has U, rated 19,200 Wh and tested at 19,000. Run `plan --new 2 --size 4800`.
- Right answer: U goes to Hub, Hub's old bank to A and a new one to B, and nothing is lost. If the
  first two moves are logged, the program itself gives B a new bank, which saves 2,280 minutes.
- What it did: it made those two moves, left B to lose **2,280** minutes, and said "Keep 2 new banks
  back: no other site is known to gain from one." README.md warns of this for a bank that needs a
  new charger, but not for one that needs a used bank at its relay. In 6 of the random networks, a
  site was given a weaker used bank while a new one that would have saved more was kept back.

**3. A plan takes minutes when many towers are behind a backbone of weak relays.**
- Input: 11 relays in a line, with every other site linked to the last. Each site draws 1,000 W, has
  a 3,000 W charger, and has a bank that's rated 9,600 Wh and holds 1,000 to 4,000. Its mains is on
  for 10 to 610 minutes and off for 5 to 365, at random, as in test/large.sh. Any banks in the store
  are tested at 9,600 Wh. The log is as long as the replay.
- Right answer: README.md's times, which make no exception for the network's shape here.
- What it did, on an idle machine:

  | Sites | `plan` with | README.md allows | For comparison | Took |
  |-|-|-|-|-|
  | 3,000 | `--days 365 --new 100 --size 9600` | 24 s | 9 s behind one relay | **187 s** |
  | 3,000 | `--new 100 --size 9600` | 12 s | 0.9 s behind one relay | **35 s** |
  | 20, and 10 banks in the store | `--new 12 --size 9000` | 0.1 s more | 0.05 s with no store | **2.9 s** |
  | The same | `--days 365 --new 12 --size 9000` | no figure | 0.6 s with no store | **29 s** |

**4. A log with a `remove` is refused if it comes before the log with that bank's `install`.** This
one is small, since it's refused with a reason, and is accepted once the earlier log is in.
- Input: with A and A1 listed, learn a log with a cut at A and `2026-12-09 00:00,A,remove,,A1`. The
  log that installs A1 on 2026-12-01 hasn't come yet.
- Right answer: it's accepted. README.md says that logs may come out of order, as does rule 7 in
  NOTES.md, and this isn't among the refusals that NOTES.md lists.
- What it did: exit 1, "A1 can't leave A at 2026-12-09 00:00, as it isn't there", and kept no row.

### For the owner to decide
README.md or NOTES.md allows each of these, but each could hurt.

1. **Even on two sites, the plan can spend a new bank and lose more for it.** In six-hour cuts, A
   draws 3,000 W and lasts 20 minutes, and B draws 1,500 W and lasts 120. The store has banks tested
   at 19,000 and 9,500 Wh. Plain `plan` loses 0. With `--new 1 --size 4800`, B gets the new bank
   instead of the 9,500, and loses 3,360 minutes. That's the caveat about a freed bank. In 244 of the
   8,000 networks, some plan with new banks lost more than the one with none, counting bug 1's cases.
2. **A partial recharge is read as full if the charger is large for its bank.** The plan takes it
   that a bank can only take half of its rating in an hour, but the limits don't. A sound 4,800 Wh
   bank is fitted empty at a 12,000 W charger, and so stores 2,000 Wh in 50 minutes. After the next
   shutdown it's shown as 1,900 to 2,100 Wh, and is replaced, with no warning. NOTES.md assumes that
   a bank stores half of what it's offered, but SPEC.md rules this answer out.
3. **An overlapping log undoes a correction.** A false `shutdown` took a bank to "79 to 88" Wh, and
   `--forget` put it back to "7,600 to 9,600". The next log repeated the row, and it was "79 to 88"
   again. That shows as a changed limit, but nothing says that the row had been forgotten.
4. **A site that's been without power for months can win the only new bank.** The replay begins with
   a full bank even there. A relay for two towers, dark since September, was credited with 1,539
   minutes that no bank would have saved, and beat a live site that lost 1,170. It's listed as still
   down, but its saving looks like any other.
5. **One bench test can empty the plan.** A site lost 4,680 minutes, and its log ends on 2026-11-19.
   After a `test` of a bank in the store on 2026-12-25, the plan shows 0 lost and keeps the new bank
   back. Nothing says that the site has no row in the replayed days.
