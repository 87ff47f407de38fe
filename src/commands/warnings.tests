// Banks that collapse or are tested, and the warning about their chargers.
import server/scenarios
import ./scenes { learn_region, opening, output, with_region }

// Soba's bank is tested a week before its cut. The other two prove 7,600 Wh and then last a minute,
// and Kudan's is tested after that.
fn tested_and_collapsed() -> Text {
  opening("Soba", "B1") + opening("Giwa", "B2") + opening("Kudan", "B3") + """
    2026-12-02 00:00,,test,8000,B1
    2026-12-02 00:00,Giwa,mains_off,,
    2026-12-02 08:00,Giwa,shutdown,,
    2026-12-02 09:00,Giwa,mains_on,,
    2026-12-04 00:00,Giwa,mains_off,,
    2026-12-04 00:01,Giwa,shutdown,,
    2026-12-04 03:00,Giwa,mains_on,,
    2026-12-06 00:00,Giwa,mains_off,,
    2026-12-06 00:01,Giwa,shutdown,,
    2026-12-06 02:00,Giwa,mains_on,,
    2026-12-02 00:00,Kudan,mains_off,,
    2026-12-02 08:00,Kudan,shutdown,,
    2026-12-02 09:00,Kudan,mains_on,,
    2026-12-04 00:00,Kudan,mains_off,,
    2026-12-04 00:01,Kudan,shutdown,,
    2026-12-04 03:00,Kudan,mains_on,,
    2026-12-07 00:00,,test,8000,B3
    2026-12-09 00:00,Soba,mains_off,,
    2026-12-09 05:00,Soba,shutdown,,
    2026-12-09 08:00,Soba,mains_on,,
    """
}

test "the first cut after a test measures the bank" with scenarios {
  with_region("Soba, Giwa, Kudan,", "B1 B2 B3", tested_and_collapsed(), () => {
    expect output(learn_region) == """
      Added 32 new rows.

      Limits that changed
      Bank  Site     Was (Wh)        Now (Wh)
      B1    Soba   0 to 9,600  4,750 to 5,250
      B2    Giwa   0 to 9,600        15 to 18
      B3    Kudan  0 to 9,600  7,600 to 8,400
      """
  })
}

test "a bank that collapsed is replaced, with a warning about its charger" with scenarios {
  with_region("Soba, Giwa, Kudan,", "B1 B2 B3", tested_and_collapsed(), () => {
    _ = output(learn_region)
    expect output("plan --new 1 --size 9600") == """
      Replayed the cuts from 2026-11-09 08:00 to 2026-12-09 08:00.
      Tower-minutes lost: 1,038 with today's banks, and 201 with this plan.

      Fit new 9,600 Wh banks, in this order
      Rank  Site  Relays for  Take out  Holds (Wh)  Saves (min)
         1  Giwa           0  B2          15 to 18          837

      Left in the store
      Bank  Holds (Wh)  Could serve
      B2      15 to 18  nowhere that's proved

      Check the charger before changing the bank
      Site  Bank  Shut down         Had proved (Wh)
      Giwa  B2    2026-12-04 00:01            7,600
      """
  })
}

test "a site that's given a charger keeps its warning" with scenarios {
  starved = """

    2026-12-06 03:00,Giwa,charger,100,
    2026-12-07 00:00,Giwa,mains_off,,
    2026-12-07 00:01,Giwa,shutdown,,
    2026-12-07 09:00,Giwa,mains_on,,
    2026-12-07 12:00,Giwa,mains_off,,
    2026-12-07 12:01,Giwa,shutdown,,
    2026-12-07 20:00,Giwa,mains_on,,
    """

  with_region("Soba, Giwa, Kudan,", "B1 B2 B3", tested_and_collapsed() + starved, () => {
    _ = output(learn_region)
    text = output("plan --new 1 --size 9600 --chargers 1 --watts 6000")
    (_, some(rest)) =
      text.cut_text("   1  Giwa           0      100       4,800") else panic("{text}")
    expect rest.contains("Check the charger before changing the bank")
    expect output("plan --new 1 --size 9600")
      .ends_with(rest.cut_text("\n\n").1 else panic("{text}"))
  })
}
