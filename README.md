# How Long the Batteries Last

`batteries` learns what each cell tower's battery bank really holds from ordinary power cuts. It then
replays recent cuts to say where new banks would save the most service, where used ones could still
serve, and which sites need a proper test.

## Running it
Build it with `stet build`, and copy tmp/main to your PATH as `batteries`. Then, in example/:

```sh
batteries learn --sites sites.csv --banks banks.csv setup.csv
batteries learn week.csv
batteries banks
batteries plan --new 2 --size 9600
```

The last command prints:

```text
Replayed the cuts from 2026-11-07 00:00 to 2026-12-07 00:00.
Tower-minutes lost: 3,012 with today's banks, and 477 with this plan.

Fit new 9,600 Wh banks, in this order
Rank  Site     Relays for  Take out      Holds (Wh)  Saves (min)
   1  Soba              2  B02       2,280 to 2,520          797
   2  Maigana           1  B03       1,900 to 2,100        1,512

Move used banks, in this order
Bank  Proved (Wh)  To     Relays for  Take out  Holds (Wh)  Saves (min)
B03         1,900  Shika           0  B06       855 to 945          227

Left in the store
Bank      Holds (Wh)  Could serve
B02   2,280 to 2,520  as a spare for Zaria, Shika
B08   1,425 to 1,575  as a spare for Zaria
B06       855 to 945  as a spare for Zaria

Sites that need a proper test
Site   Bank      Holds (Wh)  At stake (min)  Why
Kudan  B07   4,750 to 9,600              90  shut down when it may not have been full
Zaria  B01     570 to 9,600              18  cuts have proved under half of its rating
```

- **`learn`** adds logs to what's remembered in batteries.memory, or in the file that `--memory`
  names, and shows the limits that changed. Logs may overlap, and come late or out of order. To
  correct rows, put the wrong ones in a file: `batteries learn --forget wrong.csv right.csv`.
- **`banks`** shows each bank's limits, and how long it would last at its site's load.
- **`plan`** replays the log's last 30 days, or `--days`, and changes nothing. A bank in service is
  counted at its maximum, and a used bank that's moved at its minimum. Each saving is on top of
  those above it, which is why Maigana saves more than Soba: it's no use until Soba is fixed.
  "At stake" is what more would be lost if the bank holds only its minimum.

It exits with 1 if it refuses the input, with 2 for a wrong option or a file that it can't use, and
with 3 if output was lost. Every run goes through the whole remembered log. For 3,000 sites and
two years of cuts, that takes up to 12 seconds and 3 GB.

## The files
All are CSV with a header, and numbers are whole.

- **Sites** has `site` and `via`, the site that relays for it. That's blank for one with its own link.
- **Banks** has `bank` and `rated_wh`, its usable capacity when new. All the strings at a site count
  as one bank. A bank that's listed but isn't at a site is in the store.
- **A log** has `time`, `site` and `event`, and `value` and `bank` if its rows need them. A time such
  as `2026-12-01 14:05` is in West Africa Time, and RFC 3339 works too.

| Event | Meaning |
|-|-|
| `mains_off`, `mains_on` | The grid failed or came back. Begin a site's log with one of them. |
| `generator_on`, `generator_off` | The generator took the load, or stopped. |
| `shutdown` | The batteries ran out. The site is down until it has power again. |
| `load` | From now on, the site draws `value` watts. |
| `charger` | From now on, the charger offers the bank `value` watts. |
| `install`, `remove` | `bank` was fitted or taken out. Fitting one sends the old one to the store. |
| `test` | A proper test found that `bank` holds `value` Wh. It needs no site. |

NOTES.md has the assumptions about meters, chargers and aging.

## What's proved, and what's tested
**Proved:**
- If a bank's real capacity and charge are within its limits, true evidence leaves them there.
- A cut that a bank survived never lowers its maximum.
- No shutdown, however little the bank had recharged, takes its maximum below its real capacity,
  so long as the evidence is true. Unless it was known to be full, its minimum stays too.
- The record of where banks are never has one at two sites.
- In a replay, a tower is out in exactly the seconds when it or one of its relays is down, and its
  lost time counts each of those seconds once.
- A plan uses no more new banks than you have.

**Checked on every run:** each used bank that the plan moves is at no other site by then.

**Only tested:**
- Turning the log into evidence for the right bank, against simulated banks of known capacity.
- When a site would be down in a replay, against a count that steps through the days.
- That no other choice of sites saves more, against trying them all on small networks, and that
  the savings add up. If a route has too many weak sites to try every choice, which takes more
  than 12, the plan says so.
- The advice on used banks and on tests, and all the printed reports.
- That repeated or reordered logs change nothing, and that the memory survives a crash, a power
  loss and two runs at once. A damaged one is refused.
