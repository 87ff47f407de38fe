# Reviews

## 2027-01-09, of e2fa73e

### What I tried
- 800 random networks of up to 6 sites, with late and zero readings, against a separate model that
  goes by the second. The totals, each saving, the blame and the sites named as not all replayed
  agreed, and no plan lost more than the best choice of sites for its new banks.
- Those and 400 logs of rows in no sensible order, each also shuffled into two runs that overlap.
  The plans were the same, and nothing panicked.
- Odd CSV, times, numbers and names, and the largest options. A memory that's cut short, empty or
  behind a link, 69 runs at once, a piped log, `--forget` and a full disk. I found no fault there.
- 3,000 sites as a chain, as trees and with no relays, with up to 500 banks in the store.

### Bugs
**1. A plan takes minutes when the store has a few hundred tested banks.**
- Input: the region that test/large.sh generates with `DAYS=365`, which has 3,000 sites. Add banks
  u1 to u300, rated 9,600 Wh and at no site. Bank n has a `test` of 3000 + 22n Wh at 2022-01-01 00:00.
- Right answer: README.md gives up to 12 seconds, twice that for a whole year, and twice again for
  stand-ins. It doesn't say that the size of the store matters.
- What it did, on an idle machine:

  | `plan` with | README.md allows | Empty store | 300 in the store |
  |-|-|-|-|
  | `--days 365 --new 100 --size 9600` | 48 s | 14 s | **132 s** |
  | `--days 365` | 24 s | not timed | **69 s** |
  | `--new 100 --size 9600` | 24 s | not timed | 14 s |

**2. Whether a move is refused depends on what the banks are called.** This one is small, since it's
refused with a reason, and a `remove` row gets round it.
- Input: B1 is at A. The new bank B9 takes its place, and it goes on to C. The day's work is logged
  under one time: `2026-12-03 12:00,A,install,,B9` and `2026-12-03 12:00,C,install,,B1`.
- Right answer: it's accepted. Fitting a bank sends the old one to the store, so B1 isn't installed
  before it has left A. The same log is accepted if the new bank is called B0.
- What it did: exit 1, "B1 can't go to C at 2026-12-03 12:00, as it's still at A".

### For the owner to decide
README.md, NOTES.md or the ticket allows each of these, but each could hurt. In 1 to 3, a site draws
1,000 W from a bank that's rated 9,600 Wh and holds 2,000. On each of 20 days it shuts down two
hours into a six-hour cut. With readings from the start, the plan shows 4,680 minutes lost, and
replaces the bank.

1. **Late readings still give 0 minutes lost, unless the bank is tested.** With the meters read after
   the last cut, the plan shows 0 and says "Keep 1 new bank back", after 20 logged shutdowns. It does
   ask for a test, with 7,200 minutes at stake. That's the ticket's own complaint, and the first open
   question in NOTES.md.
2. **One reading from a dead site's meter can hide every loss, with no warning.** Test that bank, and
   add `load,20` in the second of its first shutdown. That's now the first load, so the plan shows 0
   lost, keeps the new bank back and names the site in no table. If the bank is untested and the
   charger was read at the start, it's shown as holding 38 to 42 Wh. This is the second open question.
3. **A mains row that only restates the state is a gap.** README.md says to begin a site's log with
   one, and doesn't say that it means only the first file. A visit that's logged as in
   example/setup.csv, with `load`, `charger` and `mains_on` at one time while the mains is on, loses
   its load reading. With the bank tested, the plan replayed the 3 cuts before the visit and none of
   the 17 after it. And at a site with no grid, beginning each weekly file with `mains_off` drops all
   the earlier weeks: 3,570 minutes instead of 7,735. Both are reported as gaps.
4. **A charger that's first read during a cut, as 0 W, is dead for all the time before.** A bank that
   was tested at 9,000 Wh and survived 20 six-hour cuts is shown to lose 6,633 minutes, and is given
   a 19,200 Wh bank. The charger read 4,000 W an hour after the mains came back. Nothing warns of it.
5. **A relay that goes silent in a cut loses nothing.** Its last row is a `mains_off` 20 days before
   the log ends, as when it dies before it can send `shutdown`. The plan shows 0 lost, and lists it
   neither as still down nor as not all replayed.
6. **A lost `mains_on` can credit a bank with hours on the mains.** After `mains_off` at 10:00, a
   `load` of 1,000 W at 19:00 proves 8,550 Wh, in no doubt. The bank keeps that when it goes to the
   store, until the site's next mains row.
7. **`1,200` can still be read as 1 W,** in a file with a column of its own after `value`. Under the
   header `time,site,event,value,note`, a row that ends `load,1,200` is accepted, and a 2,000 Wh bank
   is then shown as 1 to 3 Wh. It's refused if the row also has its last comma.
