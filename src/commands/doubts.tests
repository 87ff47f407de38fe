// Banks whose evidence conflicts, and a correction to the log, in a memory with another name.
import server/scenarios { run_command, write_file }
import ./scenes { header, learn_region, opening, output, refused, with_region }

fn north(command: Str) -> Text { output("{command} --memory north.memory") }

// Soba's bank outlasts its maximum, and Giwa's falls short of its minimum. Kudan's rows are in
// RFC 3339, and its shutdown is a false alarm. U1 proves itself at Shika, and goes to the store.
fn with_doubts(scene: fn()) {
  fitted = [("Soba", "B1"), ("Giwa", "B2"), ("Kudan", "B3"), ("Shika", "U1"), ("Zaria", "B5")]
  rows = fitted.map(((site, bank)) => opening(site, bank, charger: 4800)).join("") + """
    2026-12-02 10:00,Soba,mains_off,,
    2026-12-02 12:00,Soba,shutdown,,
    2026-12-02 14:00,Soba,mains_on,,
    2026-12-09 10:00,Soba,mains_off,,
    2026-12-09 15:00,Soba,mains_on,,
    2026-12-02 08:00,Giwa,mains_off,,
    2026-12-02 16:00,Giwa,mains_on,,
    2026-12-05 10:00,Giwa,mains_off,,
    2026-12-05 12:00,Giwa,mains_on,,
    2026-12-05 12:30,Giwa,mains_off,,
    2026-12-05 13:30,Giwa,shutdown,,
    2026-12-05 14:00,Giwa,mains_on,,
    2026-12-09T09:00:00Z,Kudan,mains_off,,
    2026-12-09T09:05:00Z,Kudan,shutdown,,
    2026-12-09T13:00:00+01:00,Kudan,mains_on,,
    2026-12-02 06:00,Shika,mains_off,,
    2026-12-02 15:00,Shika,mains_on,,
    2026-12-03 00:00,Shika,remove,,U1
    2026-12-04 00:00,Shika,install,,B4
    2026-12-08 10:00,Zaria,mains_off,,
    2026-12-08 16:00,Zaria,mains_on,,
    """

  with_region("Soba, Giwa,Soba Kudan, Shika, Zaria,", "B1 B2 B3 B4 B5 U1", rows, () => {
    expect north(learn_region) == """
      Added 41 new rows.

      Limits that changed
      Bank  Site       Was (Wh)        Now (Wh)
      B1    Soba     0 to 9,600  4,750 to 9,600
      B2    Giwa     0 to 9,600  7,600 to 9,600
      B3    Kudan    0 to 9,600        79 to 88
      B5    Zaria    0 to 9,600  5,700 to 9,600
      U1    (store)  0 to 9,600  8,550 to 9,600
      """
    scene()
  })
}

fn forget_false_alarm() {
  write_file("wrong", "{header}2026-12-09 10:05,Kudan,shutdown,,\n")
  expect north("learn --forget wrong") == """
    Added 0 new rows, and forgot 1.

    Limits that changed
    Bank  Site   Was (Wh)        Now (Wh)
    B3    Kudan  79 to 88  2,850 to 9,600
    """
}

test "each kind of doubt is shown beside its bank, and calls for a test" with scenarios {
  with_doubts(() => {
    expect north("banks") == """
      Bank  Site     Rated (Wh)      Holds (Wh)  Lasts (h:mm)  Doubt
      B1    Soba          9,600  4,750 to 9,600  4:45 to 9:36  outlasted its maximum
      B2    Giwa          9,600  7,600 to 9,600  7:36 to 9:36  fell short of its minimum
      B3    Kudan         9,600        79 to 88  0:04 to 0:06
      B4    Shika         9,600      0 to 9,600  0:00 to 9:36
      B5    Zaria         9,600  5,700 to 9,600  5:42 to 9:36
      U1    (store)       9,600  8,550 to 9,600             -
      """
    expect north("plan --days 1") == """
      Replayed the cuts from 2026-12-08 15:00 to 2026-12-09 15:00.
      Tower-minutes lost: 175 with today's banks, and 0 with this plan.

      Move used banks, in this order
      Bank  Proved (Wh)  To     Relays for  Take out  Holds (Wh)  Saves (min)
      U1          8,550  Kudan           0  B3          79 to 88          175

      Left in the store
      Bank  Holds (Wh)  Could serve
      B3      79 to 88  nowhere that's proved

      Sites that need a proper test
      Site   Bank      Holds (Wh)  At stake (min)  Why
      Soba   B1    4,750 to 9,600             600  outlasted its maximum, so a row may be wrong
      Giwa   B2    7,600 to 9,600               0  gave out early after a part charge: check the charger
      Shika  B4        0 to 9,600               0  cuts have proved under half of its rating
      """
  })
}

test "a shutdown that's forgotten in local time no longer draws a bank from the store"
    with scenarios {
  with_doubts(() => {
    forget_false_alarm()
    expect north("plan") == """
      Replayed the cuts from 2026-11-09 15:00 to 2026-12-09 15:00.
      Tower-minutes lost: 0 with today's banks, and 0 with this plan.

      Left in the store
      Bank      Holds (Wh)  Could serve
      U1    8,550 to 9,600  as a spare for Kudan, Soba, Zaria and 1 more

      Sites that need a proper test
      Site   Bank      Holds (Wh)  At stake (min)  Why
      Soba   B1    4,750 to 9,600           1,080  outlasted its maximum, so a row may be wrong
      Giwa   B2    7,600 to 9,600             690  gave out early after a part charge: check the charger
      Shika  B4        0 to 9,600             540  cuts have proved under half of its rating
      Kudan  B3    2,850 to 9,600               9  cuts have proved under half of its rating
      """
  })
}

test "a move that's refused takes the test in the same log with it" with scenarios {
  with_doubts(() => {
    forget_false_alarm()
    write_file(
      "move",
      "{header}2026-12-10 00:00,,test,5000,B3\n2026-12-10 09:00,Zaria,install,,B2\n",
    )
    expect run_command("learn --memory north.memory move")
      == refused("B2 can't go to Zaria at 2026-12-10 09:00, as it's still at Giwa")
    expect north("banks") == """
      Bank  Site     Rated (Wh)      Holds (Wh)  Lasts (h:mm)  Doubt
      B1    Soba          9,600  4,750 to 9,600  4:45 to 9:36  outlasted its maximum
      B2    Giwa          9,600  7,600 to 9,600  7:36 to 9:36  fell short of its minimum
      B3    Kudan         9,600  2,850 to 9,600  2:51 to 9:36
      B4    Shika         9,600      0 to 9,600  0:00 to 9:36
      B5    Zaria         9,600  5,700 to 9,600  5:42 to 9:36
      U1    (store)       9,600  8,550 to 9,600             -
      """
  })
}

test "a memory with another name isn't found without --memory" with scenarios {
  with_doubts(() => {
    result = run_command("banks")
    expect result.exit_code == 2 and result.stdout == ""
    expect result.stderr.contains("batteries.memory")
  })
}
