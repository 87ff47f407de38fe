// Where `plan` sends new and used banks.
import server/scenarios { run_command }
import ./scenes { learn_region, opening, output, with_rated_region, with_region, with_tool }

test "the plan ranks replacements" with scenarios {
  with_tool(() => {
    expect output("plan --new 0") == """
      There are no cuts to replay yet.

      Sites that need a proper test
      Site  Bank   Holds (Wh)  At stake (min)  Why
      Kano  B1    0 to 10,000               0  cuts have proved under half of its rating
      """
    _ = output("learn cut shutdown")
    expect output("plan --new 2 --size 4000") == """
      Replayed the cuts from 2020-02-01 15:00 to 2020-03-02 15:00.
      Tower-minutes lost: 174 with today's banks, and 60 with this plan.

      Fit new 4,000 Wh banks, in this order
      Rank  Site  Relays for  Take out      Holds (Wh)  Saves (min)
         1  Kano           0  B1        1,900 to 2,100          114

      Keep 1 new bank back: no other site is known to gain from one.

      Left in the store
      Bank      Holds (Wh)  Could serve
      B1    1,900 to 2,100  nowhere that's proved
      B2        0 to 5,000  nowhere that's proved
      """
    expect run_command("plan --new 2").stderr.contains("--new needs a --size")
    expect run_command("plan --new 0 --days 0").exit_code == 2
  })
}

test "a site that's still down loses service until the log ends" with scenarios {
  rows = opening("Soba", "B1") + opening("Giwa", "B2") + opening("Kudan", "B3") + """
    2026-12-02 00:00,Soba,mains_off,,
    2026-12-02 02:00,Soba,shutdown,,
    2026-12-02 00:00,Kudan,mains_off,,
    2026-12-02 05:00,Kudan,load,1000,
    2026-12-05 00:00,Giwa,load,1000,
    """

  with_region("Soba, Giwa,Soba Kudan,", "B1 B2 B3", rows, () => {
    expect output(learn_region) == """
      Added 17 new rows.

      Limits that changed
      Bank  Site     Was (Wh)        Now (Wh)
      B1    Soba   0 to 9,600  1,900 to 2,100
      B3    Kudan  0 to 9,600  4,750 to 9,600
      """
    expect output("plan --new 1 --size 9600") == """
      Replayed the cuts from 2026-11-05 00:00 to 2026-12-05 00:00.
      Tower-minutes lost: 8,388 with today's banks, and 7,488 with this plan.

      Sites that are still down
      Site  Relays for  Since
      Soba           1  2026-12-02 02:00

      Fit new 9,600 Wh banks, in this order
      Rank  Site  Relays for  Take out      Holds (Wh)  Saves (min)
         1  Soba           1  B1        1,900 to 2,100          900

      Left in the store
      Bank      Holds (Wh)  Could serve
      B1    1,900 to 2,100  nowhere that's proved

      Sites that need a proper test
      Site   Bank      Holds (Wh)  At stake (min)  Why
      Kudan  B3    4,750 to 9,600              15  cuts have proved under half of its rating
      Giwa   B2        0 to 9,600               0  cuts have proved under half of its rating
      """
  })
}

// U1 is in the store. It's enough for Soba, a relay, and would be a little help at Giwa.
fn with_used_bank(scene: fn()) {
  rows = opening("Soba", "B1", load: 500) + opening("Giwa", "B2", load: 2000) + """
    2026-12-01 00:00,,test,4000,U1
    2026-12-02 00:00,Soba,mains_off,,
    2026-12-02 01:00,Soba,shutdown,,
    2026-12-02 07:00,Soba,mains_on,,
    2026-12-02 00:00,Giwa,mains_off,,
    2026-12-02 01:00,Giwa,shutdown,,
    2026-12-02 04:30,Giwa,mains_on,,
    """

  with_region("Giwa, Soba, Turawa,Soba", "B1 B2 U1", rows, () => {
    expect output(learn_region) == """
      Added 15 new rows.

      Limits that changed
      Bank  Site       Was (Wh)        Now (Wh)
      B1    Soba     0 to 9,600      475 to 525
      B2    Giwa     0 to 9,600  1,900 to 2,100
      U1    (store)  0 to 9,600  3,800 to 4,200
      """
    scene()
  })
}

test "a used bank goes to the relay, where it saves the most" with scenarios {
  with_used_bank(() => {
    expect output("plan --new 0") == """
      Replayed the cuts from 2026-11-02 07:00 to 2026-12-02 07:00.
      Tower-minutes lost: 921 with today's banks, and 207 with this plan.

      Move used banks, in this order
      Bank  Proved (Wh)  To    Relays for  Take out  Holds (Wh)  Saves (min)
      U1          3,800  Soba           1  B1        475 to 525          714

      Left in the store
      Bank  Holds (Wh)  Could serve
      B1    475 to 525  nowhere that's proved
      """
  })
}

test "a used bank goes where it does as well as the new one, which goes elsewhere" with scenarios {
  with_used_bank(() => {
    expect output("plan --new 1 --size 9600") == """
      Replayed the cuts from 2026-11-02 07:00 to 2026-12-02 07:00.
      Tower-minutes lost: 921 with today's banks, and 0 with this plan.

      Fit new 9,600 Wh banks, in this order
      Rank  Site  Relays for  Take out      Holds (Wh)  Saves (min)
         1  Giwa           0  B2        1,900 to 2,100          207

      Move used banks, in this order
      Bank  Proved (Wh)  To    Relays for  Take out  Holds (Wh)  Saves (min)
      U1          3,800  Soba           1  B1        475 to 525          714

      Left in the store
      Bank      Holds (Wh)  Could serve
      B2    1,900 to 2,100  nowhere that's proved
      B1        475 to 525  nowhere that's proved
      """
  })
}

test "if nothing is still lost, there's no table to say why" with scenarios {
  with_used_bank(() => {
    expect output("plan --new 1 --size 9600 --why") == output("plan --new 1 --size 9600")
  })
}

test "a new bank goes to a site that gains once a used bank has mended its relay" with scenarios {
  openings = [
    opening("Soba", "B1", load: 4000, charger: 2400),
    opening("Giwa", "B2", charger: 2400),
    opening("Kudan", "B3", load: 1200, charger: 2400),
  ]
  rows = openings.join("") + """
    2026-12-02 10:00,Soba,mains_off,,
    2026-12-02 11:12,Soba,shutdown,,
    2026-12-02 14:00,Soba,mains_on,,
    2026-12-02 10:00,Giwa,mains_off,,
    2026-12-02 12:00,Giwa,shutdown,,
    2026-12-02 14:00,Giwa,mains_on,,
    2026-12-02 10:00,Kudan,mains_off,,
    2026-12-02 11:52,Kudan,shutdown,,
    2026-12-02 14:00,Kudan,mains_on,,
    2026-12-01 00:00,,test,19000,U1
    """

  with_rated_region("Soba, Giwa,Soba Kudan,Soba", "B1,4800 B2,4800 B3,4800 U1,19200", rows, () => {
    expect output(learn_region) == """
      Added 22 new rows.

      Limits that changed
      Bank  Site        Was (Wh)          Now (Wh)
      B1    Soba      0 to 4,800    4,560 to 4,800
      B2    Giwa      0 to 4,800    1,900 to 2,100
      B3    Kudan     0 to 4,800    2,128 to 2,352
      U1    (store)  0 to 19,200  18,050 to 19,200
      """
    expect output("plan --new 1 --size 4800") == """
      Replayed the cuts from 2026-11-02 14:00 to 2026-12-02 14:00.
      Tower-minutes lost: 504 with today's banks, and 0 with this plan.

      Fit new 4,800 Wh banks, in this order
      Rank  Site   Relays for  Take out      Holds (Wh)  Saves (min)
         1  Kudan           0  B3        2,128 to 2,352            0

      Move used banks, in this order
      Bank  Proved (Wh)  To    Relays for  Take out      Holds (Wh)  Saves (min)
      U1         18,050  Soba           2  B1        4,560 to 4,800          390
      B1          4,560  Giwa           0  B2        1,900 to 2,100          114

      Left in the store
      Bank      Holds (Wh)  Could serve
      B3    2,128 to 2,352  nowhere that's proved
      B2    1,900 to 2,100  nowhere that's proved
      """
  })
}

test "having a new bank doesn't keep the stronger used one in the store" with scenarios {
  rows = opening("Soba", "B1", load: 2000, charger: 2400) + """
    2026-12-02 10:00,Soba,mains_off,,
    2026-12-02 11:00,Soba,shutdown,,
    2026-12-02 16:00,Soba,mains_on,,
    2026-12-01 00:00,,test,5200,U1
    2026-12-01 00:00,,test,19000,U2
    """

  others = List.filled_by(20, at => " S{(at + 1).zero_pad(2)},").join("")
  with_rated_region("Soba,{others}", "B1,9600 U1,9600 U2,19200", rows, () => {
    expect output(learn_region) == """
      Added 9 new rows.

      Limits that changed
      Bank  Site        Was (Wh)          Now (Wh)
      B1    Soba      0 to 9,600    1,900 to 2,100
      U1    (store)   0 to 9,600    4,940 to 5,460
      U2    (store)  0 to 19,200  18,050 to 19,200
      """
    expect output("plan --new 1 --size 4800") == """
      Replayed the cuts from 2026-11-02 16:00 to 2026-12-02 16:00.
      Tower-minutes lost: 297 with today's banks, and 0 with this plan.

      Keep 1 new bank back: no other site is known to gain from one.

      Move used banks, in this order
      Bank  Proved (Wh)  To    Relays for  Take out      Holds (Wh)  Saves (min)
      U2         18,050  Soba           0  B1        1,900 to 2,100          297

      Left in the store
      Bank      Holds (Wh)  Could serve
      U1    4,940 to 5,460  nowhere that's proved
      B1    1,900 to 2,100  nowhere that's proved
      """
  })
}

test "a new bank doesn't take the place of a used one that would save more" with scenarios {
  openings = [
    opening("Soba", "B1", load: 3000, charger: 2400),
    opening("Giwa", "B2", load: 1500, charger: 2400),
    opening("Kudan", "B3", charger: 2400),
  ]
  rows = openings.join("") + """
    2026-12-02 10:00,Soba,mains_off,,
    2026-12-02 10:20,Soba,shutdown,,
    2026-12-02 16:00,Soba,mains_on,,
    2026-12-02 10:00,Giwa,mains_off,,
    2026-12-02 12:00,Giwa,shutdown,,
    2026-12-02 16:00,Giwa,mains_on,,
    2026-12-02 10:00,Kudan,mains_off,,
    2026-12-02 14:00,Kudan,shutdown,,
    2026-12-02 14:30,Kudan,mains_on,,
    2026-12-01 00:00,,test,19000,U1
    2026-12-01 00:00,,test,9500,U2
    """

  with_rated_region("Soba, Giwa, Kudan,", "B1,9600 B2,9600 B3,9600 U1,19200 U2,9600", rows, () => {
    expect output(learn_region) == """
      Added 23 new rows.

      Limits that changed
      Bank  Site        Was (Wh)          Now (Wh)
      B1    Soba      0 to 9,600      950 to 1,050
      B2    Giwa      0 to 9,600    2,850 to 3,150
      B3    Kudan     0 to 9,600    3,800 to 4,200
      U1    (store)  0 to 19,200  18,050 to 19,200
      U2    (store)   0 to 9,600    9,025 to 9,600
      """
    expect output("plan --new 1 --size 4800") == """
      Replayed the cuts from 2026-11-02 16:00 to 2026-12-02 16:00.
      Tower-minutes lost: 591 with today's banks, and 0 with this plan.

      Fit new 4,800 Wh banks, in this order
      Rank  Site   Relays for  Take out      Holds (Wh)  Saves (min)
         1  Kudan           0  B3        3,800 to 4,200           18

      Move used banks, in this order
      Bank  Proved (Wh)  To    Relays for  Take out      Holds (Wh)  Saves (min)
      U1         18,050  Soba           0  B1          950 to 1,050          339
      U2          9,025  Giwa           0  B2        2,850 to 3,150          234

      Left in the store
      Bank      Holds (Wh)  Could serve
      B3    3,800 to 4,200  nowhere that's proved
      B2    2,850 to 3,150  nowhere that's proved
      B1      950 to 1,050  nowhere that's proved
      """
  })
}
