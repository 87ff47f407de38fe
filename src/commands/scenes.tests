// Runs the real main on a simulated machine, for the tests in this folder.
import server/scenarios { CommandResult, run_command, write_file }
import ../main

pub const header = "time,site,event,value,bank\n"

pub const setup = """
  time,site,event,value,bank
  2020-03-01 00:00,Kano,install,,B1
  2020-03-01 00:00,Kano,load,1000,
  2020-03-01 00:00,Kano,charger,2000,
  2020-03-01 00:00,Kano,mains_on,,
  """

pub const cut = "{header}2020-03-02 10:00,Kano,mains_off,,\n2020-03-02 15:00,Kano,mains_on,,\n"
const shutdown = "{header}2020-03-02 12:00,Kano,shutdown,,\n"

// Runs a test's commands on a machine that knows of one site with a bank, and one bank in store.
pub fn with_tool(scene: fn()) {
  files: List<(Str, [u8])> = [
    ("sites", "site,via\nKano,\n"),
    ("banks", "bank,rated_wh\nB1,10000\nB2,5000\n"),
    ("setup", setup),
    ("cut", cut),
    ("shutdown", shutdown),
  ]

  scenarios.run(main.main, autostart: false, files: files, () => {
    expect output("learn --sites sites --banks banks setup") == "Added 4 new rows."
    scene()
  })
}

// What a command prints, without its last newline. It has to succeed.
pub fn output(command: Str) -> Text {
  result = run_command(command)
  expect result.exit_code == 0 and result.stderr == ""
  result.stdout.trim_suffix("\n")
}

pub fn refused(reason: Str) -> CommandResult {
  CommandResult { exit_code: 1, stderr: "batteries: {reason}\n" }
}

// Rows that fit a bank, and put its site on the mains with this load.
pub fn opening(site: Str, bank: Str, load: Int = 1000, charger: Int = 3000) -> Text {
  ["install,,{bank}", "load,{load},", "charger,{charger},", "mains_on,,"]
    .map(cells => "2026-12-01 00:00,{site},{cells}\n")
    .join("")
}

pub const learn_region = "learn --sites sites --banks banks log"

// Runs a test's commands on a machine that has these files, and has learned nothing. The sites and
// the banks have spaces between them, and each bank is rated at 9,600 Wh.
pub fn with_region(sites: Str, banks: Str, rows: Str, scene: fn()) {
  with_rated_region(sites, "{banks.replace(" ", ",9600 ")},9600", rows, scene)
}

// The same, with a rating after each bank.
pub fn with_rated_region(sites: Str, banks: Str, rows: Str, scene: fn()) {
  scenarios.run(main.main, autostart: false, () => {
    write_file("sites", "site,via\n{sites.replace(" ", "\n")}")
    write_file("banks", "bank,rated_wh\n{banks.replace(" ", "\n")}")
    write_file("log", "{header}{rows}")
    scene()
  })
}
