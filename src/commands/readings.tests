// Load and charger readings that come late, or could mislead.
import server/scenarios { write_file }
import ./scenes { header, learn_region, opening, output, with_rated_region, with_region }

const alarms_and_visits = """
  2026-12-01 00:00,Soba,install,,B1
  2026-12-01 00:00,Soba,mains_on,,
  2026-12-01 00:00,Giwa,install,,B2
  2026-12-01 00:00,Giwa,mains_on,,
  2026-12-01 06:00,Soba,mains_off,,
  2026-12-01 09:00,Soba,mains_on,,
  2026-12-01 13:00,Soba,mains_off,,
  2026-12-01 15:20,Soba,shutdown,,
  2026-12-01 18:00,Soba,mains_on,,
  2026-12-02 06:00,Giwa,mains_off,,
  2026-12-02 08:00,Giwa,shutdown,,
  2026-12-02 09:00,Giwa,mains_on,,
  2026-12-03 10:00,Soba,load,1000,
  2026-12-03 10:00,Soba,charger,400,
  2026-12-03 10:00,Soba,test,4000,B1
  2026-12-03 16:00,Giwa,load,1050,
  2026-12-03 16:00,Giwa,charger,3000,
  2026-12-03 16:00,Giwa,test,2000,B2
  """

test "cuts count from before a site's first readings, and an earlier one can come later"
    with scenarios {
  with_region("Soba, Giwa,Soba", "B1 B2", alarms_and_visits, () => {
    expect output(learn_region) == """
      Added 18 new rows.

      Limits that changed
      Bank  Site    Was (Wh)        Now (Wh)
      B1    Soba  0 to 9,600  3,800 to 4,200
      B2    Giwa  0 to 9,600  1,900 to 2,100
      """
    expect output("plan --why") == """
      Replayed the cuts from 2026-11-03 16:00 to 2026-12-03 16:00.
      Tower-minutes lost: 372 with today's banks, and 372 with this plan.

      Still lost with this plan
      Site   Relays for  Not recharged (min)  Cut too long (min)
      Soba            1                  216                  96
      Giwa            0                    0                  60
      (all)           -                  216                 156
      """
    expect output("plan --chargers 2 --watts 3000 --why") == """
      Replayed the cuts from 2026-11-03 16:00 to 2026-12-03 16:00.
      Tower-minutes lost: 372 with today's banks, and 156 with this plan.

      Fit new 3,000 W chargers, in this order
      Rank  Site  Relays for  Has (W)  Offers (W)  Saves (min)
         1  Soba           1      400       3,000          216

      Keep 1 new charger back: no other site is known to gain from one.

      Still lost with this plan
      Site   Relays for  Not recharged (min)  Cut too long (min)
      Soba            1                    0                  96
      Giwa            0                    0                  60
      (all)           -                    0                 156
      """

    write_file("found", "{header}2026-12-02 12:00,Soba,charger,800,")
    expect output("learn found") == "Added 1 new row."
    expect output("plan --why") == """
      Replayed the cuts from 2026-11-03 16:00 to 2026-12-03 16:00.
      Tower-minutes lost: 228 with today's banks, and 228 with this plan.

      Still lost with this plan
      Site   Relays for  Not recharged (min)  Cut too long (min)
      Soba            1                   72                  96
      Giwa            0                    0                  60
      (all)           -                   72                 156
      """
  })
}

test "the plan is the same whether readings come before the alarms, with them or later"
    with scenarios {
  with_region("Soba, Giwa,Soba", "B1 B2", alarms_and_visits, () => {
    plan = "plan --new 1 --size 9600 --chargers 2 --watts 3000 --why"
    _ = output(learn_region)
    together = output(plan)

    for event in ["load", "charger"] {
      write_file(
        event,
        header + alarms_and_visits.lines().filter(line => line.contains(event)).join("\n"),
      )
    }

    alarms = alarms_and_visits.lines()
      .filter(line => not (line.contains("load") or line.contains("charger")))
    write_file("alarms", header + alarms.join("\n"))
    order = each("load charger alarms", "alarms charger load", "charger alarms load")
    for file in order.words() {
      _ = output("--memory apart learn --sites sites --banks banks {file}")
    }

    expect output("--memory apart {plan}") == together
  })
}

test "a first load covers neither a gap nor a later 0, and nothing is assumed without one"
    with scenarios {
  rows = """
    2026-12-01 00:00,Kudan,install,,B3
    2026-12-01 00:00,Kudan,mains_on,,
    2026-12-01 00:00,Kudan,charger,3000,
    2026-12-01 00:00,Kudan,load,0,
    2026-12-01 06:00,Kudan,mains_off,,
    2026-12-01 08:00,Kudan,shutdown,,
    2026-12-01 09:00,Kudan,load,40,
    2026-12-01 10:00,Kudan,mains_on,,
    2026-12-02 00:00,Kudan,load,1050,
    2026-12-02 12:00,Kudan,load,2100,
    2026-12-02 14:00,Kudan,mains_off,,
    2026-12-02 15:00,Kudan,shutdown,,
    2026-12-02 16:00,Kudan,mains_on,,
    2026-12-03 12:00,Kudan,test,2000,B3
    2026-12-01 00:00,Shika,install,,B4
    2026-12-01 00:00,Shika,mains_on,,
    2026-12-01 00:00,Shika,charger,3000,
    2026-12-01 00:00,Shika,load,1000,
    2026-12-01 05:00,Shika,load,0,
    2026-12-01 06:00,Shika,mains_off,,
    2026-12-01 10:00,Shika,mains_on,,
    2026-12-02 00:00,Shika,load,1000,
    2026-12-03 12:00,Shika,test,3900,B4
    2026-12-01 00:00,Zaria,mains_on,,
    2026-12-01 06:00,Zaria,mains_off,,
    2026-12-01 06:00,Zaria,shutdown,,
    2026-12-01 07:00,Zaria,mains_on,,
    2026-12-01 00:00,Maigana,generator_on,,
    2026-12-01 02:00,Maigana,generator_off,,
    2026-12-01 04:00,Maigana,mains_on,,
    2026-12-01 06:00,Maigana,mains_off,,
    2026-12-02 09:00,Maigana,mains_off,,
    2026-12-02 09:00,Maigana,shutdown,,
    2026-12-02 09:45,Maigana,mains_on,,
    2026-12-03 00:00,Maigana,load,900,
    """

  with_region("Kudan, Shika, Zaria, Maigana,", "B3 B4", rows, () => {
    expect output(learn_region) == """
      Added 35 new rows.

      Limits that changed
      Bank  Site     Was (Wh)        Now (Wh)
      B3    Kudan  0 to 9,600  1,900 to 2,100
      B4    Shika  0 to 9,600  3,705 to 4,095

      Gaps in the log, which were left out
      Site     Time              Problem
      Maigana  2026-12-02 09:00  the mains went off twice, with no mains_on between
      """
    expect output("plan --why") == """
      Replayed the cuts from 2026-11-03 12:00 to 2026-12-03 12:00.
      Tower-minutes lost: 225 with today's banks, and 225 with this plan.
      That leaves out 1 gap in the log.

      Sites whose cuts weren't all replayed
      Site     Relays for  Until             Why
      Maigana           0  2026-12-01 04:00  it had no mains row yet
      Shika             0  2026-12-01 10:00  its load was unknown
      Zaria             0  2026-12-01 07:00  its load was unknown

      Still lost with this plan
      Site     Relays for  Not recharged (min)  Cut too long (min)
      Kudan             0                    0                 180
      Maigana           0                    0                  45
      (all)             -                    0                 225
      """
  })
}

test "a large charger, a dead site's meter and a visit's mains row mislead nothing" with scenarios {
  openings = [
    opening("Shika", "B1", charger: 12000),
    opening("Kudan", "B2", charger: 12000),
    opening("Maigana", "B4", charger: 2400),
  ]
  rows = openings.join("") + """
    2026-12-01 00:50,Shika,mains_off,,
    2026-12-01 02:50,Shika,shutdown,,
    2026-12-01 04:00,Shika,mains_on,,
    2026-12-01 04:00,Kudan,mains_off,,
    2026-12-01 06:00,Kudan,shutdown,,
    2026-12-01 07:00,Kudan,mains_on,,
    2026-12-01 00:00,Zaria,install,,B3
    2026-12-01 00:00,Zaria,charger,2400,
    2026-12-01 00:00,Zaria,mains_on,,
    2026-12-02 10:00,Zaria,mains_off,,
    2026-12-02 12:00,Zaria,shutdown,,
    2026-12-02 16:00,Zaria,mains_on,,
    2026-12-02 12:00,Zaria,load,20,
    2026-12-02 16:00,Zaria,load,30,
    2026-12-03 00:00,Zaria,load,1000,
    2026-12-03 00:00,,test,2000,B3
    2026-12-02 00:00,Maigana,load,1200,
    2026-12-02 00:00,Maigana,charger,3000,
    2026-12-02 00:00,Maigana,mains_on,,
    2026-12-02 10:00,Maigana,mains_off,,
    2026-12-02 12:00,Maigana,shutdown,,
    2026-12-02 15:00,Maigana,mains_on,,
    """

  with_rated_region(
    "Shika, Kudan, Zaria, Maigana,",
    "B1,4800 B2,4800 B3,9600 B4,9600",
    rows,
    () => {
      expect output(learn_region) == """
        Added 34 new rows.

        Limits that changed
        Bank  Site       Was (Wh)        Now (Wh)
        B1    Shika    0 to 4,800  1,900 to 4,800
        B2    Kudan    0 to 4,800  1,900 to 2,100
        B3    Zaria    0 to 9,600  1,900 to 2,100
        B4    Maigana  0 to 9,600  2,280 to 2,520

        Gaps in the log, which were left out
        Site     Time              Problem
        Maigana  2026-12-02 00:00  the mains came on twice, with no mains_off between
        """
      expect output("plan --why") == """
        Replayed the cuts from 2026-11-03 00:00 to 2026-12-03 00:00.
        Tower-minutes lost: 462 with today's banks, and 462 with this plan.
        That leaves out 1 gap in the log.

        Still lost with this plan
        Site     Relays for  Not recharged (min)  Cut too long (min)
        Zaria             0                    0                 234
        Maigana           0                    0                 174
        Kudan             0                    0                  54
        (all)             -                    0                 462

        Sites that need a proper test
        Site   Bank      Holds (Wh)  At stake (min)  Why
        Shika  B1    1,900 to 4,800              76  shut down when it may not have been full
        """
    },
  )
}
