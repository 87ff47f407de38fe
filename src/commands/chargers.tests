// Where `plan` sends new chargers, and why minutes are still lost after that.
import server/scenarios { run_command }
import ./scenes { learn_region, opening, output, with_rated_region, with_tool }

// Three banks have no time to refill between cuts. Kudan has since been given a stronger charger.
fn with_poor_grid(scene: fn()) {
  openings = [
    opening("Soba", "B1", charger: 1000),
    opening("Giwa", "B2", charger: 2000),
    opening("Kudan", "B3", charger: 800),
    opening("Zaria", "B4", load: 2000, charger: 2000),
  ]
  rows = openings.join("") + """
    2026-12-02 00:00,Soba,mains_off,,
    2026-12-02 06:00,Soba,mains_on,,
    2026-12-02 08:00,Soba,mains_off,,
    2026-12-02 11:30,Soba,shutdown,,
    2026-12-02 14:00,Soba,mains_on,,
    2026-12-02 16:00,Soba,mains_off,,
    2026-12-02 17:30,Soba,shutdown,,
    2026-12-03 02:00,Soba,mains_on,,
    2026-12-02 10:00,Giwa,mains_off,,
    2026-12-02 12:00,Giwa,shutdown,,
    2026-12-02 15:00,Giwa,mains_on,,
    2026-12-02 00:00,Kudan,mains_off,,
    2026-12-02 07:00,Kudan,mains_on,,
    2026-12-02 12:00,Kudan,mains_off,,
    2026-12-02 16:00,Kudan,shutdown,,
    2026-12-02 19:00,Kudan,mains_on,,
    2026-12-03 00:00,Kudan,charger,4000,
    2026-12-02 00:00,Zaria,mains_off,,
    2026-12-02 07:00,Zaria,generator_on,,
    2026-12-02 09:00,Zaria,generator_off,,
    2026-12-02 11:30,Zaria,shutdown,,
    2026-12-02 16:00,Zaria,mains_on,,
    """

  with_rated_region(
    "Soba, Giwa,Soba Kudan, Zaria,",
    "B1,8000 B2,8000 B3,8000 B4,16000",
    rows,
    () => {
      expect output(learn_region) == """
        Added 38 new rows.

        Limits that changed
        Bank  Site      Was (Wh)          Now (Wh)
        B1    Soba    0 to 8,000    7,025 to 8,000
        B2    Giwa    0 to 8,000    1,900 to 2,100
        B3    Kudan   0 to 8,000    6,650 to 8,000
        B4    Zaria  0 to 16,000  14,050 to 16,000
        """
      scene()
    },
  )
}

test "a charger goes to the relay, and offers what its bank can take" with scenarios {
  with_poor_grid(() => {
    expect output("plan --chargers 1 --watts 6000") == """
      Replayed the cuts from 2026-11-03 02:00 to 2026-12-03 02:00.
      Tower-minutes lost: 1,830 with today's banks, and 864 with this plan.

      Fit new 6,000 W chargers, in this order
      Rank  Site  Relays for  Has (W)  Offers (W)  Saves (min)
         1  Soba           1    1,000       4,000          966
      """
  })
}

test "chargers need their watts, from 1 to a million" with scenarios {
  with_tool(() => {
    for watts in ["", " --watts 0", " --watts -1", " --watts 1000001"] {
      result = run_command("plan --chargers 1{watts}")
      expect result.exit_code == 2 and result.stdout == "" and result.stderr.contains("--watts")
      expect output("plan --chargers 0{watts}") == output("plan --new 0")
    }

    for watts in [1, 1_000_000] { _ = output("plan --chargers 1 --watts {watts}") }
  })
}

// Three sites would save the same with a charger. Dutsen has no bank, and Likoro is still down.
fn with_tied_sites(scene: fn()) {
  openings = [
    opening("Turawa", "B1", charger: 1000),
    opening("Shika", "B2", load: 500, charger: 1000),
    opening("Maigana", "B3", charger: 1000),
    opening("Hunkuyi", "B4", charger: 1000),
    opening("Likoro", "B5", charger: 4000),
  ]
  rows = openings.join("") + """
    2026-12-02 00:00,Turawa,mains_off,,
    2026-12-02 03:00,Turawa,mains_on,,
    2026-12-02 05:00,Turawa,mains_off,,
    2026-12-02 07:30,Turawa,shutdown,,
    2026-12-02 07:45,Turawa,mains_on,,
    2026-12-02 00:00,Maigana,mains_off,,
    2026-12-02 03:00,Maigana,mains_on,,
    2026-12-02 05:00,Maigana,mains_off,,
    2026-12-02 07:30,Maigana,shutdown,,
    2026-12-02 08:00,Maigana,mains_on,,
    2026-12-02 00:00,Hunkuyi,mains_off,,
    2026-12-02 03:00,Hunkuyi,mains_on,,
    2026-12-02 05:00,Hunkuyi,mains_off,,
    2026-12-02 07:30,Hunkuyi,shutdown,,
    2026-12-02 08:00,Hunkuyi,mains_on,,
    2026-12-01 00:00,Dutsen,load,1000,
    2026-12-01 00:00,Dutsen,charger,1000,
    2026-12-01 00:00,Dutsen,mains_on,,
    2026-12-02 00:00,Dutsen,mains_off,,
    2026-12-02 00:00,Dutsen,shutdown,,
    2026-12-02 01:00,Dutsen,mains_on,,
    2026-12-02 20:00,Dutsen,mains_off,,
    2026-12-02 20:00,Dutsen,shutdown,,
    2026-12-02 21:00,Dutsen,mains_on,,
    2026-12-02 00:00,Likoro,mains_off,,
    2026-12-02 03:00,Likoro,mains_on,,
    2026-12-02 04:00,Likoro,mains_off,,
    2026-12-02 07:00,Likoro,mains_on,,
    2026-12-02 07:00,Likoro,charger,400,
    2026-12-02 09:00,Likoro,mains_off,,
    2026-12-02 10:00,Likoro,load,500,
    2026-12-02 11:12,Likoro,shutdown,,
    """

  with_rated_region(
    "Turawa, Shika,Turawa Maigana, Hunkuyi, Dutsen, Likoro,",
    "B1,4000 B2,4000 B3,4000 B4,4000 B5,4000",
    rows,
    () => {
      expect output(learn_region) == """
        Added 52 new rows.

        Limits that changed
        Bank  Site       Was (Wh)        Now (Wh)
        B1    Turawa   0 to 4,000  3,225 to 4,000
        B3    Maigana  0 to 4,000  3,225 to 4,000
        B4    Hunkuyi  0 to 4,000  3,225 to 4,000
        B5    Likoro   0 to 4,000  3,570 to 4,000
        """
      scene()
    },
  )
}

test "a charger that would be no stronger than the old ones is kept back" with scenarios {
  with_tied_sites(() => {
    expect output("plan --chargers 2 --watts 1000") == """
      Replayed the cuts from 2026-11-02 21:00 to 2026-12-02 21:00.
      Tower-minutes lost: 798 with today's banks, and 690 with this plan.

      Sites that are still down
      Site    Relays for  Since
      Likoro           0  2026-12-02 11:12

      Fit new 1,000 W chargers, in this order
      Rank  Site    Relays for  Has (W)  Offers (W)  Saves (min)
         1  Likoro           0      400       1,000          108

      Keep 1 new charger back: no other site is known to gain from one.

      Sites that need a proper test
      Site   Bank  Holds (Wh)  At stake (min)  Why
      Shika  B2    0 to 4,000               0  cuts have proved under half of its rating
      """
  })
}

test "lost minutes are blamed on the site nearest the link, by cause" with scenarios {
  with_poor_grid(() => {
    expect output("plan --why") == """
      Replayed the cuts from 2026-11-03 02:00 to 2026-12-03 02:00.
      Tower-minutes lost: 1,830 with today's banks, and 1,830 with this plan.

      Still lost with this plan
      Site   Relays for  Not recharged (min)  Cut too long (min)
      Soba            1                1,080                 240
      Zaria           0                  270                   0
      Kudan           0                  180                   0
      Giwa            0                    0                  60
      (all)           -                1,530                 300
      """
  })
}

test "what's still lost is blamed with every move made" with scenarios {
  with_poor_grid(() => {
    expect output("plan --new 1 --size 10000 --chargers 4 --watts 6000 --why") == """
      Replayed the cuts from 2026-11-03 02:00 to 2026-12-03 02:00.
      Tower-minutes lost: 1,830 with today's banks, and 270 with this plan.

      Fit new 10,000 Wh banks, in this order
      Rank  Site  Relays for  Take out      Holds (Wh)  Saves (min)
         1  Soba           1  B1        7,025 to 8,000          156

      Move used banks, in this order
      Bank  Proved (Wh)  To    Relays for  Take out      Holds (Wh)  Saves (min)
      B1          7,025  Giwa           0  B2        1,900 to 2,100          144

      Fit new 6,000 W chargers, in this order
      Rank  Site   Relays for  Has (W)  Offers (W)  Saves (min)
         1  Soba            1    1,000       5,000        1,080
         2  Zaria           0    2,000       6,000          180

      Keep 2 new chargers back: no other site is known to gain from one.

      Still lost with this plan
      Site   Relays for  Not recharged (min)  Cut too long (min)
      Kudan           0                  180                   0
      Zaria           0                   90                   0
      (all)           -                  270                   0

      Left in the store
      Bank      Holds (Wh)  Could serve
      B2    1,900 to 2,100  nowhere that's proved
      """
  })
}

test "a site with no bank, or whose cut has outlasted a full one, has a cut too long"
    with scenarios {
  with_tied_sites(() => {
    expect output("plan --chargers 3 --watts 3000 --why") == """
      Replayed the cuts from 2026-11-02 21:00 to 2026-12-02 21:00.
      Tower-minutes lost: 798 with today's banks, and 450 with this plan.

      Sites that are still down
      Site    Relays for  Since
      Likoro           0  2026-12-02 11:12

      Fit new 3,000 W chargers, in this order
      Rank  Site     Relays for  Has (W)  Offers (W)  Saves (min)
         1  Likoro            0      400       2,000          288
         2  Turawa            1    1,000       2,000           30
         3  Hunkuyi           0    1,000       2,000           30

      Still lost with this plan
      Site     Relays for  Not recharged (min)  Cut too long (min)
      Likoro            0                    0                 300
      Dutsen            0                    0                 120
      Maigana           0                   30                   0
      (all)             -                   30                 420

      Sites that need a proper test
      Site   Bank  Holds (Wh)  At stake (min)  Why
      Shika  B2    0 to 4,000               0  cuts have proved under half of its rating
      """
  })
}
