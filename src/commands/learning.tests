// What `learn` takes in, and what it refuses.
import server/scenarios { read_file_bytes, run_command, write_file }
import ../input
import ../units
import ./scenes { cut, header, learn_region, output, refused, setup, with_region, with_tool }

test "each run updates the limits, and a late shutdown corrects them" with scenarios {
  with_tool(() => {
    expect output("learn cut") == """
      Added 2 new rows.

      Limits that changed
      Bank  Site     Was (Wh)         Now (Wh)
      B1    Kano  0 to 10,000  4,750 to 10,000
      """
    expect output("learn cut") == "Added 0 new rows."
    expect output("learn shutdown").ends_with("4,750 to 10,000  1,900 to 2,100")
    expect output("banks") == """
      Bank  Site     Rated (Wh)      Holds (Wh)  Lasts (h:mm)  Doubt
      B1    Kano         10,000  1,900 to 2,100  1:54 to 2:06
      B2    (store)       5,000      0 to 5,000             -
      """
    expect output("learn --forget shutdown").starts_with("Added 0 new rows, and forgot 1.")
    expect output("banks").contains("4,750 to 10,000")
  })
}

test "a row that's in both the wrong file and the right one is kept" with scenarios {
  with_tool(() => {
    _ = output("learn cut shutdown")
    expect output("learn --forget shutdown shutdown") == "Added 1 new row, and forgot 1."
  })
}

test "a row may be up to a day in the future" with scenarios {
  with_tool(() => {
    (ahead, exit_code) = each((23h, 0), (25h, 1))
    time = input.format_time(units.Seconds((Clock.now() + ahead).seconds()))
    write_file("ahead", "{header}{time},Kano,load,900,")
    expect run_command("learn ahead").exit_code == exit_code
  })
}

test "a gap in the log is reported when it's found, and counted in the plan" with scenarios {
  with_tool(() => {
    expect output("learn shutdown")
      .ends_with("Kano  2020-03-02 12:00  it shut down while the log says that it had power")
    expect output("learn shutdown") == "Added 0 new rows."
    expect output("plan --new 0").contains("That leaves out 1 gap in the log.")
  })
}

table Mistake | row: Str                           | reason: Str {
  site        | "2020-03-03 00:00,Kanu,shutdown,," | "Kanu isn't in the list of sites, which --sites gives"
  bank        | "2020-03-03 00:00,,test,9,B9"      | "B9 isn't in the list of banks, which --banks gives"
  year        | "2920-03-03 00:00,Kano,shutdown,," | "bad: line 2: 2920-03-03 00:00 is in the future"
  load        | "2020-03-01 00:00,Kano,load,9,"    | "Kano has two readings at 2020-03-01 00:00"
}

test "a run that's refused remembers nothing" with scenarios {
  with_tool(() => {
    mistake = each(Mistake.all)
    before = read_file_bytes("batteries.memory")
    write_file("bad", "{header}{mistake.row}")
    expect run_command("learn cut bad") == refused(mistake.reason)
    expect read_file_bytes("batteries.memory") == before
  })
}

// Changes one byte of a valid log, or truncates it there.
test "a damaged log is read or refused" (position: u16, new_byte: u8?) with scenarios {
  var damaged = copy "{setup}\n{cut.trim_prefix(header)}".bytes
  index = Int(position) % damaged.size
  if new_byte is some(byte) { damaged[index] = byte } else { damaged.truncate(index) }
  with_tool(() => {
    write_file("damaged", damaged)
    code = run_command("learn damaged").exit_code
    expect if damaged.utf8() is none { code == 2 } else { code is 0 | 1 }
  })
}

test "a load that's written as 1,200 is refused" with scenarios {
  rows = """
    2026-12-01 00:00,Soba,install,,B1
    2026-12-01 00:00,Soba,load,1,200
    2026-12-01 00:00,Soba,charger,3000,
    2026-12-01 00:00,Soba,mains_on,,
    2026-12-02 00:00,Soba,mains_off,,
    2026-12-02 05:00,Soba,shutdown,,
    2026-12-02 06:00,Soba,mains_on,,
    """

  with_region("Soba,", "B1", rows, () => {
    expect run_command(learn_region)
      == refused("log: line 3: load can't have a bank, but has \"200\" after its value")
    expect read_file_bytes("batteries.memory") is none
  })
}
