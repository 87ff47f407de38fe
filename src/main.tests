// These tests run the real main on a simulated machine.
import server/scenarios {
  CommandResult, check_all_or_nothing, check_concurrent, read_file_bytes, run_command, write_file,
}

const header = "time,site,event,value,bank\n"

const setup = """
  time,site,event,value,bank
  2020-03-01 00:00,Kano,install,,B1
  2020-03-01 00:00,Kano,load,1000,
  2020-03-01 00:00,Kano,charger,2000,
  2020-03-01 00:00,Kano,mains_on,,
  """

const cut = "{header}2020-03-02 10:00,Kano,mains_off,,\n2020-03-02 15:00,Kano,mains_on,,\n"
const shutdown = "{header}2020-03-02 12:00,Kano,shutdown,,\n"

// Runs a test's commands on a machine that knows of one site with a bank, and one bank in store.
fn with_tool(scene: fn()) {
  files: List<(Str, [u8])> = [
    ("sites", "site,via\nKano,\n"),
    ("banks", "bank,rated_wh\nB1,10000\nB2,5000\n"),
    ("setup", setup),
    ("cut", cut),
    ("shutdown", shutdown),
  ]

  scenarios.run(main, autostart: false, files: files, () => {
    expect output("learn --sites sites --banks banks setup") == "Added 4 new rows."
    scene()
  })
}

// What a command prints, without its last newline. It has to succeed.
fn output(command: Str) -> Text {
  result = run_command(command)
  expect result.exit_code == 0 and result.stderr == ""
  result.stdout.trim_suffix("\n")
}

fn refused(reason: Str) -> CommandResult {
  CommandResult { exit_code: 1, stderr: "batteries: {reason}\n" }
}

test "each run updates the limits, and a late shutdown corrects them" with scenarios {
  with_tool(() => {
    expect output("learn cut") == """
      Added 2 new rows.

      Limits that changed
      Bank  Site     Was (Wh)         Now (Wh)
      B1    Kano  0 to 10,000  4,750 to 10,000
      """
    expect output("learn cut") == "Added 0 new rows."
    expect output("learn shutdown").ends_with("4,750 to 10,000  1,900 to 2,100")
    expect output("banks") == """
      Bank  Site     Rated (Wh)      Holds (Wh)  Lasts (h:mm)  Doubt
      B1    Kano         10,000  1,900 to 2,100  1:54 to 2:06
      B2    (store)       5,000      0 to 5,000             -
      """
    expect output("learn --forget shutdown").starts_with("Added 0 new rows, and forgot 1.")
    expect output("banks").contains("4,750 to 10,000")
  })
}

test "a row that's in both the wrong file and the right one is kept" with scenarios {
  with_tool(() => {
    _ = output("learn cut shutdown")
    expect output("learn --forget shutdown shutdown") == "Added 1 new row, and forgot 1."
  })
}

test "a row may be up to a day in the future" with scenarios {
  with_tool(() => {
    (ahead, exit_code) = each((23h, 0), (25h, 1))
    time = input.format_time(units.Seconds((Clock.now() + ahead).seconds()))
    write_file("ahead", "{header}{time},Kano,load,900,")
    expect run_command("learn ahead").exit_code == exit_code
  })
}

test "the plan ranks replacements" with scenarios {
  with_tool(() => {
    expect output("plan --new 0") == """
      There are no cuts to replay yet.

      Sites that need a proper test
      Site  Bank   Holds (Wh)  At stake (min)  Why
      Kano  B1    0 to 10,000               0  cuts have proved under half of its rating
      """
    _ = output("learn cut shutdown")
    expect output("plan --new 2 --size 4000") == """
      Replayed the cuts from 2020-02-01 15:00 to 2020-03-02 15:00.
      Tower-minutes lost: 174 with today's banks, and 60 with this plan.

      Fit new 4,000 Wh banks, in this order
      Rank  Site  Relays for  Take out      Holds (Wh)  Saves (min)
         1  Kano           0  B1        1,900 to 2,100          114

      Keep 1 new bank back: no other site is known to gain from one.

      Left in the store
      Bank      Holds (Wh)  Could serve
      B1    1,900 to 2,100  nowhere that's proved
      B2        0 to 5,000  nowhere that's proved
      """
    expect run_command("plan --new 2").stderr.contains("--new needs a --size")
    expect run_command("plan --new 0 --days 0").exit_code == 2
  })
}

test "a gap in the log is reported when it's found, and counted in the plan" with scenarios {
  with_tool(() => {
    expect output("learn shutdown")
      .ends_with("Kano  2020-03-02 12:00  it shut down while the log says that it had power")
    expect output("learn shutdown") == "Added 0 new rows."
    expect output("plan --new 0").contains("That leaves out 1 gap in the log.")
  })
}

table Mistake | row: Str                           | reason: Str {
  site        | "2020-03-03 00:00,Kanu,shutdown,," | "Kanu isn't in the list of sites, which --sites gives"
  bank        | "2020-03-03 00:00,,test,9,B9"      | "B9 isn't in the list of banks, which --banks gives"
  year        | "2920-03-03 00:00,Kano,shutdown,," | "bad: line 2: 2920-03-03 00:00 is in the future"
  load        | "2020-03-01 00:00,Kano,load,9,"    | "Kano has two readings at 2020-03-01 00:00"
}

test "a run that's refused remembers nothing" with scenarios {
  with_tool(() => {
    mistake = each(Mistake.all)
    before = read_file_bytes("batteries.memory")
    write_file("bad", "{header}{mistake.row}")
    expect run_command("learn cut bad") == refused(mistake.reason)
    expect read_file_bytes("batteries.memory") == before
  })
}

test "a memory that can't be read is never replaced" with scenarios {
  with_tool(() => {
    expect run_command("--memory cut learn")
      == refused("the memory file is damaged, or isn't this program's")
    expect read_file_bytes("cut") == cut.bytes
    expect run_command("--memory other banks")
      == CommandResult { exit_code: 2, stderr: "batteries: \"other\": no such file or folder\n" }
  })
}

test "a change to any byte of the memory is noticed" with scenarios {
  with_tool(() => {
    saved = read_file_bytes("batteries.memory") else panic("the setup saved it")
    for at in 0..saved.size {
      var damaged = copy saved
      damaged[at] ^= 4
      write_file("batteries.memory", damaged)
      expect run_command("banks") == refused("the memory file is damaged, or isn't this program's")
    }
  })
}

table Concurrent | arguments: Str {
  cut            | "learn cut"
  shutdown       | "learn shutdown"
  banks          | "banks"
}

test "two commands at once act as if one ran after the other" (
  first: Concurrent,
  second: Concurrent,
) with scenarios {
  with_tool(() => check_concurrent(first.arguments, second.arguments))
}

test "whatever fails, the memory is the old one or the new one" with scenarios {
  with_tool(() => check_all_or_nothing("learn cut shutdown", reads: ["banks"]))
}

// Changes one byte of a valid log, or truncates it there.
test "a damaged log is read or refused" (position: u16, new_byte: u8?) with scenarios {
  var damaged = copy "{setup}\n{cut.trim_prefix(header)}".bytes
  index = Int(position) % damaged.size
  if new_byte is some(byte) { damaged[index] = byte } else { damaged.truncate(index) }
  with_tool(() => {
    write_file("damaged", damaged)
    code = run_command("learn damaged").exit_code
    expect if damaged.utf8() is none { code == 2 } else { code is 0 | 1 }
  })
}

// Rows that fit a bank, and put its site on the mains with this load.
fn opening(site: Str, bank: Str, load: Int = 1000, charger: Int = 3000) -> Text {
  ["install,,{bank}", "load,{load},", "charger,{charger},", "mains_on,,"]
    .map(cells => "2026-12-01 00:00,{site},{cells}\n")
    .join("")
}

const learn_region = "learn --sites sites --banks banks log"

// Runs a test's commands on a machine that has these files, and has learned nothing. The sites and
// the banks have spaces between them, and each bank is rated at 9,600 Wh.
fn with_region(sites: Str, banks: Str, rows: Str, scene: fn()) {
  with_rated_region(sites, "{banks.replace(" ", ",9600 ")},9600", rows, scene)
}

// The same, with a rating after each bank.
fn with_rated_region(sites: Str, banks: Str, rows: Str, scene: fn()) {
  scenarios.run(main, autostart: false, () => {
    write_file("sites", "site,via\n{sites.replace(" ", "\n")}")
    write_file("banks", "bank,rated_wh\n{banks.replace(" ", "\n")}")
    write_file("log", "{header}{rows}")
    scene()
  })
}

test "a site that's still down loses service until the log ends" with scenarios {
  rows = opening("Soba", "B1") + opening("Giwa", "B2") + opening("Kudan", "B3") + """
    2026-12-02 00:00,Soba,mains_off,,
    2026-12-02 02:00,Soba,shutdown,,
    2026-12-02 00:00,Kudan,mains_off,,
    2026-12-02 05:00,Kudan,load,1000,
    2026-12-05 00:00,Giwa,load,1000,
    """

  with_region("Soba, Giwa,Soba Kudan,", "B1 B2 B3", rows, () => {
    expect output(learn_region) == """
      Added 17 new rows.

      Limits that changed
      Bank  Site     Was (Wh)        Now (Wh)
      B1    Soba   0 to 9,600  1,900 to 2,100
      B3    Kudan  0 to 9,600  4,750 to 9,600
      """
    expect output("plan --new 1 --size 9600") == """
      Replayed the cuts from 2026-11-05 00:00 to 2026-12-05 00:00.
      Tower-minutes lost: 8,388 with today's banks, and 7,488 with this plan.

      Sites that are still down
      Site  Relays for  Since
      Soba           1  2026-12-02 02:00

      Fit new 9,600 Wh banks, in this order
      Rank  Site  Relays for  Take out      Holds (Wh)  Saves (min)
         1  Soba           1  B1        1,900 to 2,100          900

      Left in the store
      Bank      Holds (Wh)  Could serve
      B1    1,900 to 2,100  nowhere that's proved

      Sites that need a proper test
      Site   Bank      Holds (Wh)  At stake (min)  Why
      Kudan  B3    4,750 to 9,600              15  cuts have proved under half of its rating
      Giwa   B2        0 to 9,600               0  cuts have proved under half of its rating
      """
  })
}

test "a load that's written as 1,200 is refused" with scenarios {
  rows = """
    2026-12-01 00:00,Soba,install,,B1
    2026-12-01 00:00,Soba,load,1,200
    2026-12-01 00:00,Soba,charger,3000,
    2026-12-01 00:00,Soba,mains_on,,
    2026-12-02 00:00,Soba,mains_off,,
    2026-12-02 05:00,Soba,shutdown,,
    2026-12-02 06:00,Soba,mains_on,,
    """

  with_region("Soba,", "B1", rows, () => {
    expect run_command(learn_region)
      == refused("log: line 3: load can't have a bank, but has \"200\" after its value")
    expect read_file_bytes("batteries.memory") is none
  })
}

// Soba's bank is tested a week before its cut. The other two prove 7,600 Wh and then last a minute,
// and Kudan's is tested after that.
fn tested_and_collapsed() -> Text {
  opening("Soba", "B1") + opening("Giwa", "B2") + opening("Kudan", "B3") + """
    2026-12-02 00:00,,test,8000,B1
    2026-12-02 00:00,Giwa,mains_off,,
    2026-12-02 08:00,Giwa,shutdown,,
    2026-12-02 09:00,Giwa,mains_on,,
    2026-12-04 00:00,Giwa,mains_off,,
    2026-12-04 00:01,Giwa,shutdown,,
    2026-12-04 03:00,Giwa,mains_on,,
    2026-12-06 00:00,Giwa,mains_off,,
    2026-12-06 00:01,Giwa,shutdown,,
    2026-12-06 02:00,Giwa,mains_on,,
    2026-12-02 00:00,Kudan,mains_off,,
    2026-12-02 08:00,Kudan,shutdown,,
    2026-12-02 09:00,Kudan,mains_on,,
    2026-12-04 00:00,Kudan,mains_off,,
    2026-12-04 00:01,Kudan,shutdown,,
    2026-12-04 03:00,Kudan,mains_on,,
    2026-12-07 00:00,,test,8000,B3
    2026-12-09 00:00,Soba,mains_off,,
    2026-12-09 05:00,Soba,shutdown,,
    2026-12-09 08:00,Soba,mains_on,,
    """
}

test "the first cut after a test measures the bank" with scenarios {
  with_region("Soba, Giwa, Kudan,", "B1 B2 B3", tested_and_collapsed(), () => {
    expect output(learn_region) == """
      Added 32 new rows.

      Limits that changed
      Bank  Site     Was (Wh)        Now (Wh)
      B1    Soba   0 to 9,600  4,750 to 5,250
      B2    Giwa   0 to 9,600        15 to 18
      B3    Kudan  0 to 9,600  7,600 to 8,400
      """
  })
}

test "a bank that collapsed is replaced, with a warning about its charger" with scenarios {
  with_region("Soba, Giwa, Kudan,", "B1 B2 B3", tested_and_collapsed(), () => {
    _ = output(learn_region)
    expect output("plan --new 1 --size 9600") == """
      Replayed the cuts from 2026-11-09 08:00 to 2026-12-09 08:00.
      Tower-minutes lost: 1,038 with today's banks, and 201 with this plan.

      Fit new 9,600 Wh banks, in this order
      Rank  Site  Relays for  Take out  Holds (Wh)  Saves (min)
         1  Giwa           0  B2          15 to 18          837

      Left in the store
      Bank  Holds (Wh)  Could serve
      B2      15 to 18  nowhere that's proved

      Check the charger before changing the bank
      Site  Bank  Shut down         Had proved (Wh)
      Giwa  B2    2026-12-04 00:01            7,600
      """
  })
}

// U1 is in the store. It's enough for Soba, a relay, and would be a little help at Giwa.
fn with_used_bank(scene: fn()) {
  rows = opening("Soba", "B1", load: 500) + opening("Giwa", "B2", load: 2000) + """
    2026-12-01 00:00,,test,4000,U1
    2026-12-02 00:00,Soba,mains_off,,
    2026-12-02 01:00,Soba,shutdown,,
    2026-12-02 07:00,Soba,mains_on,,
    2026-12-02 00:00,Giwa,mains_off,,
    2026-12-02 01:00,Giwa,shutdown,,
    2026-12-02 04:30,Giwa,mains_on,,
    """

  with_region("Giwa, Soba, Turawa,Soba", "B1 B2 U1", rows, () => {
    expect output(learn_region) == """
      Added 15 new rows.

      Limits that changed
      Bank  Site       Was (Wh)        Now (Wh)
      B1    Soba     0 to 9,600      475 to 525
      B2    Giwa     0 to 9,600  1,900 to 2,100
      U1    (store)  0 to 9,600  3,800 to 4,200
      """
    scene()
  })
}

test "a used bank goes to the relay, where it saves the most" with scenarios {
  with_used_bank(() => {
    expect output("plan --new 0") == """
      Replayed the cuts from 2026-11-02 07:00 to 2026-12-02 07:00.
      Tower-minutes lost: 921 with today's banks, and 207 with this plan.

      Move used banks, in this order
      Bank  Proved (Wh)  To    Relays for  Take out  Holds (Wh)  Saves (min)
      U1          3,800  Soba           1  B1        475 to 525          714

      Left in the store
      Bank  Holds (Wh)  Could serve
      B1    475 to 525  nowhere that's proved
      """
  })
}

test "a used bank goes where it does as well as the new one, which goes elsewhere" with scenarios {
  with_used_bank(() => {
    expect output("plan --new 1 --size 9600") == """
      Replayed the cuts from 2026-11-02 07:00 to 2026-12-02 07:00.
      Tower-minutes lost: 921 with today's banks, and 0 with this plan.

      Fit new 9,600 Wh banks, in this order
      Rank  Site  Relays for  Take out      Holds (Wh)  Saves (min)
         1  Giwa           0  B2        1,900 to 2,100          207

      Move used banks, in this order
      Bank  Proved (Wh)  To    Relays for  Take out  Holds (Wh)  Saves (min)
      U1          3,800  Soba           1  B1        475 to 525          714

      Left in the store
      Bank      Holds (Wh)  Could serve
      B2    1,900 to 2,100  nowhere that's proved
      B1        475 to 525  nowhere that's proved
      """
  })
}

// Three banks have no time to refill between cuts. Kudan has since been given a stronger charger.
fn with_poor_grid(scene: fn()) {
  openings = [
    opening("Soba", "B1", charger: 1000),
    opening("Giwa", "B2", charger: 2000),
    opening("Kudan", "B3", charger: 800),
    opening("Zaria", "B4", load: 2000, charger: 2000),
  ]
  rows = openings.join("") + """
    2026-12-02 00:00,Soba,mains_off,,
    2026-12-02 06:00,Soba,mains_on,,
    2026-12-02 08:00,Soba,mains_off,,
    2026-12-02 11:30,Soba,shutdown,,
    2026-12-02 14:00,Soba,mains_on,,
    2026-12-02 16:00,Soba,mains_off,,
    2026-12-02 17:30,Soba,shutdown,,
    2026-12-03 02:00,Soba,mains_on,,
    2026-12-02 10:00,Giwa,mains_off,,
    2026-12-02 12:00,Giwa,shutdown,,
    2026-12-02 15:00,Giwa,mains_on,,
    2026-12-02 00:00,Kudan,mains_off,,
    2026-12-02 07:00,Kudan,mains_on,,
    2026-12-02 12:00,Kudan,mains_off,,
    2026-12-02 16:00,Kudan,shutdown,,
    2026-12-02 19:00,Kudan,mains_on,,
    2026-12-03 00:00,Kudan,charger,4000,
    2026-12-02 00:00,Zaria,mains_off,,
    2026-12-02 07:00,Zaria,generator_on,,
    2026-12-02 09:00,Zaria,generator_off,,
    2026-12-02 11:30,Zaria,shutdown,,
    2026-12-02 16:00,Zaria,mains_on,,
    """

  with_rated_region(
    "Soba, Giwa,Soba Kudan, Zaria,",
    "B1,8000 B2,8000 B3,8000 B4,16000",
    rows,
    () => {
      expect output(learn_region) == """
        Added 38 new rows.

        Limits that changed
        Bank  Site      Was (Wh)          Now (Wh)
        B1    Soba    0 to 8,000    7,025 to 8,000
        B2    Giwa    0 to 8,000    1,900 to 2,100
        B3    Kudan   0 to 8,000    6,650 to 8,000
        B4    Zaria  0 to 16,000  14,050 to 16,000
        """
      scene()
    },
  )
}

test "a charger goes to the relay, and offers what its bank can take" with scenarios {
  with_poor_grid(() => {
    expect output("plan --chargers 1 --watts 6000") == """
      Replayed the cuts from 2026-11-03 02:00 to 2026-12-03 02:00.
      Tower-minutes lost: 1,830 with today's banks, and 864 with this plan.

      Fit new 6,000 W chargers, in this order
      Rank  Site  Relays for  Has (W)  Offers (W)  Saves (min)
         1  Soba           1    1,000       4,000          966
      """
  })
}

test "chargers need their watts, from 1 to a million" with scenarios {
  with_tool(() => {
    for watts in ["", " --watts 0", " --watts -1", " --watts 1000001"] {
      result = run_command("plan --chargers 1{watts}")
      expect result.exit_code == 2 and result.stdout == "" and result.stderr.contains("--watts")
      expect output("plan --chargers 0{watts}") == output("plan --new 0")
    }

    for watts in [1, 1_000_000] { _ = output("plan --chargers 1 --watts {watts}") }
  })
}

test "a site that's given a charger keeps its warning" with scenarios {
  starved = """

    2026-12-06 03:00,Giwa,charger,100,
    2026-12-07 00:00,Giwa,mains_off,,
    2026-12-07 00:01,Giwa,shutdown,,
    2026-12-07 09:00,Giwa,mains_on,,
    2026-12-07 12:00,Giwa,mains_off,,
    2026-12-07 12:01,Giwa,shutdown,,
    2026-12-07 20:00,Giwa,mains_on,,
    """

  with_region("Soba, Giwa, Kudan,", "B1 B2 B3", tested_and_collapsed() + starved, () => {
    _ = output(learn_region)
    text = output("plan --new 1 --size 9600 --chargers 1 --watts 6000")
    (_, some(rest)) =
      text.cut_text("   1  Giwa           0      100       4,800") else panic("{text}")
    expect rest.contains("Check the charger before changing the bank")
    expect output("plan --new 1 --size 9600")
      .ends_with(rest.cut_text("\n\n").1 else panic("{text}"))
  })
}

// Three sites would save the same with a charger. Dutsen has no bank, and Likoro is still down.
fn with_tied_sites(scene: fn()) {
  openings = [
    opening("Turawa", "B1", charger: 1000),
    opening("Shika", "B2", load: 500, charger: 1000),
    opening("Maigana", "B3", charger: 1000),
    opening("Hunkuyi", "B4", charger: 1000),
    opening("Likoro", "B5", charger: 4000),
  ]
  rows = openings.join("") + """
    2026-12-02 00:00,Turawa,mains_off,,
    2026-12-02 03:00,Turawa,mains_on,,
    2026-12-02 05:00,Turawa,mains_off,,
    2026-12-02 07:30,Turawa,shutdown,,
    2026-12-02 07:45,Turawa,mains_on,,
    2026-12-02 00:00,Maigana,mains_off,,
    2026-12-02 03:00,Maigana,mains_on,,
    2026-12-02 05:00,Maigana,mains_off,,
    2026-12-02 07:30,Maigana,shutdown,,
    2026-12-02 08:00,Maigana,mains_on,,
    2026-12-02 00:00,Hunkuyi,mains_off,,
    2026-12-02 03:00,Hunkuyi,mains_on,,
    2026-12-02 05:00,Hunkuyi,mains_off,,
    2026-12-02 07:30,Hunkuyi,shutdown,,
    2026-12-02 08:00,Hunkuyi,mains_on,,
    2026-12-01 00:00,Dutsen,load,1000,
    2026-12-01 00:00,Dutsen,charger,1000,
    2026-12-01 00:00,Dutsen,mains_on,,
    2026-12-02 00:00,Dutsen,mains_off,,
    2026-12-02 00:00,Dutsen,shutdown,,
    2026-12-02 01:00,Dutsen,mains_on,,
    2026-12-02 20:00,Dutsen,mains_off,,
    2026-12-02 20:00,Dutsen,shutdown,,
    2026-12-02 21:00,Dutsen,mains_on,,
    2026-12-02 00:00,Likoro,mains_off,,
    2026-12-02 03:00,Likoro,mains_on,,
    2026-12-02 04:00,Likoro,mains_off,,
    2026-12-02 07:00,Likoro,mains_on,,
    2026-12-02 07:00,Likoro,charger,400,
    2026-12-02 09:00,Likoro,mains_off,,
    2026-12-02 10:00,Likoro,load,500,
    2026-12-02 11:12,Likoro,shutdown,,
    """

  with_rated_region(
    "Turawa, Shika,Turawa Maigana, Hunkuyi, Dutsen, Likoro,",
    "B1,4000 B2,4000 B3,4000 B4,4000 B5,4000",
    rows,
    () => {
      expect output(learn_region) == """
        Added 52 new rows.

        Limits that changed
        Bank  Site       Was (Wh)        Now (Wh)
        B1    Turawa   0 to 4,000  3,225 to 4,000
        B3    Maigana  0 to 4,000  3,225 to 4,000
        B4    Hunkuyi  0 to 4,000  3,225 to 4,000
        B5    Likoro   0 to 4,000  3,570 to 4,000
        """
      scene()
    },
  )
}

test "a charger that would be no stronger than the old ones is kept back" with scenarios {
  with_tied_sites(() => {
    expect output("plan --chargers 2 --watts 1000") == """
      Replayed the cuts from 2026-11-02 21:00 to 2026-12-02 21:00.
      Tower-minutes lost: 798 with today's banks, and 690 with this plan.

      Sites that are still down
      Site    Relays for  Since
      Likoro           0  2026-12-02 11:12

      Fit new 1,000 W chargers, in this order
      Rank  Site    Relays for  Has (W)  Offers (W)  Saves (min)
         1  Likoro           0      400       1,000          108

      Keep 1 new charger back: no other site is known to gain from one.

      Sites that need a proper test
      Site   Bank  Holds (Wh)  At stake (min)  Why
      Shika  B2    0 to 4,000               0  cuts have proved under half of its rating
      """
  })
}

test "lost minutes are blamed on the site nearest the link, by cause" with scenarios {
  with_poor_grid(() => {
    expect output("plan --why") == """
      Replayed the cuts from 2026-11-03 02:00 to 2026-12-03 02:00.
      Tower-minutes lost: 1,830 with today's banks, and 1,830 with this plan.

      Still lost with this plan
      Site   Relays for  Not recharged (min)  Cut too long (min)
      Soba            1                1,080                 240
      Zaria           0                  270                   0
      Kudan           0                  180                   0
      Giwa            0                    0                  60
      (all)           -                1,530                 300
      """
  })
}

test "what's still lost is blamed with every move made" with scenarios {
  with_poor_grid(() => {
    expect output("plan --new 1 --size 10000 --chargers 4 --watts 6000 --why") == """
      Replayed the cuts from 2026-11-03 02:00 to 2026-12-03 02:00.
      Tower-minutes lost: 1,830 with today's banks, and 270 with this plan.

      Fit new 10,000 Wh banks, in this order
      Rank  Site  Relays for  Take out      Holds (Wh)  Saves (min)
         1  Soba           1  B1        7,025 to 8,000          156

      Move used banks, in this order
      Bank  Proved (Wh)  To    Relays for  Take out      Holds (Wh)  Saves (min)
      B1          7,025  Giwa           0  B2        1,900 to 2,100          144

      Fit new 6,000 W chargers, in this order
      Rank  Site   Relays for  Has (W)  Offers (W)  Saves (min)
         1  Soba            1    1,000       5,000        1,080
         2  Zaria           0    2,000       6,000          180

      Keep 2 new chargers back: no other site is known to gain from one.

      Still lost with this plan
      Site   Relays for  Not recharged (min)  Cut too long (min)
      Kudan           0                  180                   0
      Zaria           0                   90                   0
      (all)           -                  270                   0

      Left in the store
      Bank      Holds (Wh)  Could serve
      B2    1,900 to 2,100  nowhere that's proved
      """
  })
}

test "a site with no bank, or whose cut has outlasted a full one, has a cut too long"
    with scenarios {
  with_tied_sites(() => {
    expect output("plan --chargers 3 --watts 3000 --why") == """
      Replayed the cuts from 2026-11-02 21:00 to 2026-12-02 21:00.
      Tower-minutes lost: 798 with today's banks, and 450 with this plan.

      Sites that are still down
      Site    Relays for  Since
      Likoro           0  2026-12-02 11:12

      Fit new 3,000 W chargers, in this order
      Rank  Site     Relays for  Has (W)  Offers (W)  Saves (min)
         1  Likoro            0      400       2,000          288
         2  Turawa            1    1,000       2,000           30
         3  Hunkuyi           0    1,000       2,000           30

      Still lost with this plan
      Site     Relays for  Not recharged (min)  Cut too long (min)
      Likoro            0                    0                 300
      Dutsen            0                    0                 120
      Maigana           0                   30                   0
      (all)             -                   30                 420

      Sites that need a proper test
      Site   Bank  Holds (Wh)  At stake (min)  Why
      Shika  B2    0 to 4,000               0  cuts have proved under half of its rating
      """
  })
}

test "if nothing is still lost, there's no table to say why" with scenarios {
  with_used_bank(() => {
    expect output("plan --new 1 --size 9600 --why") == output("plan --new 1 --size 9600")
  })
}

const alarms_and_visits = """
  2026-12-01 00:00,Soba,install,,B1
  2026-12-01 00:00,Soba,mains_on,,
  2026-12-01 00:00,Giwa,install,,B2
  2026-12-01 00:00,Giwa,mains_on,,
  2026-12-01 06:00,Soba,mains_off,,
  2026-12-01 09:00,Soba,mains_on,,
  2026-12-01 13:00,Soba,mains_off,,
  2026-12-01 15:20,Soba,shutdown,,
  2026-12-01 18:00,Soba,mains_on,,
  2026-12-02 06:00,Giwa,mains_off,,
  2026-12-02 08:00,Giwa,shutdown,,
  2026-12-02 09:00,Giwa,mains_on,,
  2026-12-03 10:00,Soba,load,1000,
  2026-12-03 10:00,Soba,charger,400,
  2026-12-03 10:00,Soba,test,4000,B1
  2026-12-03 16:00,Giwa,load,1050,
  2026-12-03 16:00,Giwa,charger,3000,
  2026-12-03 16:00,Giwa,test,2000,B2
  """

test "cuts count from before a site's first readings, and an earlier one can come later"
    with scenarios {
  with_region("Soba, Giwa,Soba", "B1 B2", alarms_and_visits, () => {
    expect output(learn_region) == """
      Added 18 new rows.

      Limits that changed
      Bank  Site    Was (Wh)        Now (Wh)
      B1    Soba  0 to 9,600  3,800 to 4,200
      B2    Giwa  0 to 9,600  1,900 to 2,100
      """
    expect output("plan --why") == """
      Replayed the cuts from 2026-11-03 16:00 to 2026-12-03 16:00.
      Tower-minutes lost: 372 with today's banks, and 372 with this plan.

      Still lost with this plan
      Site   Relays for  Not recharged (min)  Cut too long (min)
      Soba            1                  216                  96
      Giwa            0                    0                  60
      (all)           -                  216                 156
      """
    expect output("plan --chargers 2 --watts 3000 --why") == """
      Replayed the cuts from 2026-11-03 16:00 to 2026-12-03 16:00.
      Tower-minutes lost: 372 with today's banks, and 156 with this plan.

      Fit new 3,000 W chargers, in this order
      Rank  Site  Relays for  Has (W)  Offers (W)  Saves (min)
         1  Soba           1      400       3,000          216

      Keep 1 new charger back: no other site is known to gain from one.

      Still lost with this plan
      Site   Relays for  Not recharged (min)  Cut too long (min)
      Soba            1                    0                  96
      Giwa            0                    0                  60
      (all)           -                    0                 156
      """

    write_file("found", "{header}2026-12-02 12:00,Soba,charger,800,")
    expect output("learn found") == "Added 1 new row."
    expect output("plan --why") == """
      Replayed the cuts from 2026-11-03 16:00 to 2026-12-03 16:00.
      Tower-minutes lost: 228 with today's banks, and 228 with this plan.

      Still lost with this plan
      Site   Relays for  Not recharged (min)  Cut too long (min)
      Soba            1                   72                  96
      Giwa            0                    0                  60
      (all)           -                   72                 156
      """
  })
}

test "the plan is the same whether readings come before the alarms, with them or later"
    with scenarios {
  with_region("Soba, Giwa,Soba", "B1 B2", alarms_and_visits, () => {
    plan = "plan --new 1 --size 9600 --chargers 2 --watts 3000 --why"
    _ = output(learn_region)
    together = output(plan)

    for event in ["load", "charger"] {
      write_file(
        event,
        header + alarms_and_visits.lines().filter(line => line.contains(event)).join("\n"),
      )
    }

    alarms = alarms_and_visits.lines()
      .filter(line => not (line.contains("load") or line.contains("charger")))
    write_file("alarms", header + alarms.join("\n"))
    order = each("load charger alarms", "alarms charger load", "charger alarms load")
    for file in order.words() {
      _ = output("--memory apart learn --sites sites --banks banks {file}")
    }

    expect output("--memory apart {plan}") == together
  })
}

test "a first load covers neither a gap nor a later 0, and nothing is assumed without one"
    with scenarios {
  rows = """
    2026-12-01 00:00,Kudan,install,,B3
    2026-12-01 00:00,Kudan,mains_on,,
    2026-12-01 00:00,Kudan,charger,3000,
    2026-12-01 00:00,Kudan,load,0,
    2026-12-01 06:00,Kudan,mains_off,,
    2026-12-01 08:00,Kudan,shutdown,,
    2026-12-01 09:00,Kudan,load,40,
    2026-12-01 10:00,Kudan,mains_on,,
    2026-12-02 00:00,Kudan,load,1050,
    2026-12-02 12:00,Kudan,load,2100,
    2026-12-02 14:00,Kudan,mains_off,,
    2026-12-02 15:00,Kudan,shutdown,,
    2026-12-02 16:00,Kudan,mains_on,,
    2026-12-03 12:00,Kudan,test,2000,B3
    2026-12-01 00:00,Shika,install,,B4
    2026-12-01 00:00,Shika,mains_on,,
    2026-12-01 00:00,Shika,charger,3000,
    2026-12-01 00:00,Shika,load,1000,
    2026-12-01 05:00,Shika,load,0,
    2026-12-01 06:00,Shika,mains_off,,
    2026-12-01 10:00,Shika,mains_on,,
    2026-12-02 00:00,Shika,load,1000,
    2026-12-03 12:00,Shika,test,3900,B4
    2026-12-01 00:00,Zaria,mains_on,,
    2026-12-01 06:00,Zaria,mains_off,,
    2026-12-01 06:00,Zaria,shutdown,,
    2026-12-01 07:00,Zaria,mains_on,,
    2026-12-01 00:00,Maigana,generator_on,,
    2026-12-01 02:00,Maigana,generator_off,,
    2026-12-01 04:00,Maigana,mains_on,,
    2026-12-01 06:00,Maigana,mains_off,,
    2026-12-02 09:00,Maigana,mains_off,,
    2026-12-02 09:00,Maigana,shutdown,,
    2026-12-02 09:45,Maigana,mains_on,,
    2026-12-03 00:00,Maigana,load,900,
    """

  with_region("Kudan, Shika, Zaria, Maigana,", "B3 B4", rows, () => {
    expect output(learn_region) == """
      Added 35 new rows.

      Limits that changed
      Bank  Site     Was (Wh)        Now (Wh)
      B3    Kudan  0 to 9,600  1,900 to 2,100
      B4    Shika  0 to 9,600  3,705 to 4,095

      Gaps in the log, which were left out
      Site     Time              Problem
      Maigana  2026-12-02 09:00  the mains went off twice, with no mains_on between
      """
    expect output("plan --why") == """
      Replayed the cuts from 2026-11-03 12:00 to 2026-12-03 12:00.
      Tower-minutes lost: 225 with today's banks, and 225 with this plan.
      That leaves out 1 gap in the log.

      Sites whose cuts weren't all replayed
      Site     Relays for  Until             Why
      Maigana           0  2026-12-01 04:00  it had no mains row yet
      Shika             0  2026-12-01 10:00  its load was unknown
      Zaria             0  2026-12-01 07:00  its load was unknown

      Still lost with this plan
      Site     Relays for  Not recharged (min)  Cut too long (min)
      Kudan             0                    0                 180
      Maigana           0                    0                  45
      (all)             -                    0                 225
      """
  })
}

test "a large charger, a dead site's meter and a visit's mains row mislead nothing" with scenarios {
  rows = """
    2026-12-01 00:00,Shika,install,,B1
    2026-12-01 00:00,Shika,load,1000,
    2026-12-01 00:00,Shika,charger,12000,
    2026-12-01 00:00,Shika,mains_on,,
    2026-12-01 00:50,Shika,mains_off,,
    2026-12-01 02:50,Shika,shutdown,,
    2026-12-01 04:00,Shika,mains_on,,
    2026-12-01 00:00,Kudan,install,,B2
    2026-12-01 00:00,Kudan,load,1000,
    2026-12-01 00:00,Kudan,charger,12000,
    2026-12-01 00:00,Kudan,mains_on,,
    2026-12-01 04:00,Kudan,mains_off,,
    2026-12-01 06:00,Kudan,shutdown,,
    2026-12-01 07:00,Kudan,mains_on,,
    2026-12-01 00:00,Zaria,install,,B3
    2026-12-01 00:00,Zaria,charger,2400,
    2026-12-01 00:00,Zaria,mains_on,,
    2026-12-02 10:00,Zaria,mains_off,,
    2026-12-02 12:00,Zaria,shutdown,,
    2026-12-02 16:00,Zaria,mains_on,,
    2026-12-02 12:00,Zaria,load,20,
    2026-12-02 16:00,Zaria,load,30,
    2026-12-03 00:00,Zaria,load,1000,
    2026-12-03 00:00,,test,2000,B3
    2026-12-01 00:00,Maigana,install,,B4
    2026-12-01 00:00,Maigana,load,1000,
    2026-12-01 00:00,Maigana,charger,2400,
    2026-12-01 00:00,Maigana,mains_on,,
    2026-12-02 00:00,Maigana,load,1200,
    2026-12-02 00:00,Maigana,charger,3000,
    2026-12-02 00:00,Maigana,mains_on,,
    2026-12-02 10:00,Maigana,mains_off,,
    2026-12-02 12:00,Maigana,shutdown,,
    2026-12-02 15:00,Maigana,mains_on,,
    """

  with_rated_region(
    "Shika, Kudan, Zaria, Maigana,",
    "B1,4800 B2,4800 B3,9600 B4,9600",
    rows,
    () => {
      expect output(learn_region) == """
        Added 34 new rows.

        Limits that changed
        Bank  Site       Was (Wh)        Now (Wh)
        B1    Shika    0 to 4,800  1,900 to 4,800
        B2    Kudan    0 to 4,800  1,900 to 2,100
        B3    Zaria    0 to 9,600  1,900 to 2,100
        B4    Maigana  0 to 9,600  2,280 to 2,520

        Gaps in the log, which were left out
        Site     Time              Problem
        Maigana  2026-12-02 00:00  the mains came on twice, with no mains_off between
        """
      expect output("plan --why") == """
        Replayed the cuts from 2026-11-03 00:00 to 2026-12-03 00:00.
        Tower-minutes lost: 462 with today's banks, and 462 with this plan.
        That leaves out 1 gap in the log.

        Still lost with this plan
        Site     Relays for  Not recharged (min)  Cut too long (min)
        Zaria             0                    0                 234
        Maigana           0                    0                 174
        Kudan             0                    0                  54
        (all)             -                    0                 462

        Sites that need a proper test
        Site   Bank      Holds (Wh)  At stake (min)  Why
        Shika  B1    1,900 to 4,800              76  shut down when it may not have been full
        """
    },
  )
}

test "a new bank goes to a site that gains once a used bank has mended its relay" with scenarios {
  rows = """
    2026-12-01 00:00,Soba,install,,B1
    2026-12-01 00:00,Soba,load,4000,
    2026-12-01 00:00,Soba,charger,2400,
    2026-12-01 00:00,Soba,mains_on,,
    2026-12-02 10:00,Soba,mains_off,,
    2026-12-02 11:12,Soba,shutdown,,
    2026-12-02 14:00,Soba,mains_on,,
    2026-12-01 00:00,Giwa,install,,B2
    2026-12-01 00:00,Giwa,load,1000,
    2026-12-01 00:00,Giwa,charger,2400,
    2026-12-01 00:00,Giwa,mains_on,,
    2026-12-02 10:00,Giwa,mains_off,,
    2026-12-02 12:00,Giwa,shutdown,,
    2026-12-02 14:00,Giwa,mains_on,,
    2026-12-01 00:00,Kudan,install,,B3
    2026-12-01 00:00,Kudan,load,1200,
    2026-12-01 00:00,Kudan,charger,2400,
    2026-12-01 00:00,Kudan,mains_on,,
    2026-12-02 10:00,Kudan,mains_off,,
    2026-12-02 11:52,Kudan,shutdown,,
    2026-12-02 14:00,Kudan,mains_on,,
    2026-12-01 00:00,,test,19000,U1
    """

  with_rated_region("Soba, Giwa,Soba Kudan,Soba", "B1,4800 B2,4800 B3,4800 U1,19200", rows, () => {
    expect output(learn_region) == """
      Added 22 new rows.

      Limits that changed
      Bank  Site        Was (Wh)          Now (Wh)
      B1    Soba      0 to 4,800    4,560 to 4,800
      B2    Giwa      0 to 4,800    1,900 to 2,100
      B3    Kudan     0 to 4,800    2,128 to 2,352
      U1    (store)  0 to 19,200  18,050 to 19,200
      """
    expect output("plan --new 1 --size 4800") == """
      Replayed the cuts from 2026-11-02 14:00 to 2026-12-02 14:00.
      Tower-minutes lost: 504 with today's banks, and 0 with this plan.

      Fit new 4,800 Wh banks, in this order
      Rank  Site   Relays for  Take out      Holds (Wh)  Saves (min)
         1  Kudan           0  B3        2,128 to 2,352            0

      Move used banks, in this order
      Bank  Proved (Wh)  To    Relays for  Take out      Holds (Wh)  Saves (min)
      U1         18,050  Soba           2  B1        4,560 to 4,800          390
      B1          4,560  Giwa           0  B2        1,900 to 2,100          114

      Left in the store
      Bank      Holds (Wh)  Could serve
      B3    2,128 to 2,352  nowhere that's proved
      B2    1,900 to 2,100  nowhere that's proved
      """
  })
}

test "having a new bank doesn't keep the stronger used one in the store" with scenarios {
  rows = """
    2026-12-01 00:00,Soba,install,,B1
    2026-12-01 00:00,Soba,load,2000,
    2026-12-01 00:00,Soba,charger,2400,
    2026-12-01 00:00,Soba,mains_on,,
    2026-12-02 10:00,Soba,mains_off,,
    2026-12-02 11:00,Soba,shutdown,,
    2026-12-02 16:00,Soba,mains_on,,
    2026-12-01 00:00,,test,5200,U1
    2026-12-01 00:00,,test,19000,U2
    """

  others = List.filled_by(20, at => " S{(at + 1).zero_pad(2)},").join("")
  with_rated_region("Soba,{others}", "B1,9600 U1,9600 U2,19200", rows, () => {
    expect output(learn_region) == """
      Added 9 new rows.

      Limits that changed
      Bank  Site        Was (Wh)          Now (Wh)
      B1    Soba      0 to 9,600    1,900 to 2,100
      U1    (store)   0 to 9,600    4,940 to 5,460
      U2    (store)  0 to 19,200  18,050 to 19,200
      """
    expect output("plan --new 1 --size 4800") == """
      Replayed the cuts from 2026-11-02 16:00 to 2026-12-02 16:00.
      Tower-minutes lost: 297 with today's banks, and 0 with this plan.

      Keep 1 new bank back: no other site is known to gain from one.

      Move used banks, in this order
      Bank  Proved (Wh)  To    Relays for  Take out      Holds (Wh)  Saves (min)
      U2         18,050  Soba           0  B1        1,900 to 2,100          297

      Left in the store
      Bank      Holds (Wh)  Could serve
      U1    4,940 to 5,460  nowhere that's proved
      B1    1,900 to 2,100  nowhere that's proved
      """
  })
}

test "a new bank doesn't take the place of a used one that would save more" with scenarios {
  rows = """
    2026-12-01 00:00,Soba,install,,B1
    2026-12-01 00:00,Soba,load,3000,
    2026-12-01 00:00,Soba,charger,2400,
    2026-12-01 00:00,Soba,mains_on,,
    2026-12-02 10:00,Soba,mains_off,,
    2026-12-02 10:20,Soba,shutdown,,
    2026-12-02 16:00,Soba,mains_on,,
    2026-12-01 00:00,Giwa,install,,B2
    2026-12-01 00:00,Giwa,load,1500,
    2026-12-01 00:00,Giwa,charger,2400,
    2026-12-01 00:00,Giwa,mains_on,,
    2026-12-02 10:00,Giwa,mains_off,,
    2026-12-02 12:00,Giwa,shutdown,,
    2026-12-02 16:00,Giwa,mains_on,,
    2026-12-01 00:00,Kudan,install,,B3
    2026-12-01 00:00,Kudan,load,1000,
    2026-12-01 00:00,Kudan,charger,2400,
    2026-12-01 00:00,Kudan,mains_on,,
    2026-12-02 10:00,Kudan,mains_off,,
    2026-12-02 14:00,Kudan,shutdown,,
    2026-12-02 14:30,Kudan,mains_on,,
    2026-12-01 00:00,,test,19000,U1
    2026-12-01 00:00,,test,9500,U2
    """

  with_rated_region("Soba, Giwa, Kudan,", "B1,9600 B2,9600 B3,9600 U1,19200 U2,9600", rows, () => {
    expect output(learn_region) == """
      Added 23 new rows.

      Limits that changed
      Bank  Site        Was (Wh)          Now (Wh)
      B1    Soba      0 to 9,600      950 to 1,050
      B2    Giwa      0 to 9,600    2,850 to 3,150
      B3    Kudan     0 to 9,600    3,800 to 4,200
      U1    (store)  0 to 19,200  18,050 to 19,200
      U2    (store)   0 to 9,600    9,025 to 9,600
      """
    expect output("plan --new 1 --size 4800") == """
      Replayed the cuts from 2026-11-02 16:00 to 2026-12-02 16:00.
      Tower-minutes lost: 591 with today's banks, and 0 with this plan.

      Fit new 4,800 Wh banks, in this order
      Rank  Site   Relays for  Take out      Holds (Wh)  Saves (min)
         1  Kudan           0  B3        3,800 to 4,200           18

      Move used banks, in this order
      Bank  Proved (Wh)  To    Relays for  Take out      Holds (Wh)  Saves (min)
      U1         18,050  Soba           0  B1          950 to 1,050          339
      U2          9,025  Giwa           0  B2        2,850 to 3,150          234

      Left in the store
      Bank      Holds (Wh)  Could serve
      B3    3,800 to 4,200  nowhere that's proved
      B2    2,850 to 3,150  nowhere that's proved
      B1      950 to 1,050  nowhere that's proved
      """
  })
}
