const header = "time,site,event,value,bank\n"

fn log_of(rows: Str) -> Log { parse(header + rows, 1_000_000) }

fn refusal(rows: Str) -> Text {
  log_of(rows).check_readings() catch e { return e.reason }
  "accepted"
}

test "reads each kind of row" {
  log = log_of("""
    1970-01-01 01:02, A, mains_off,,
    1970-01-01 01:01, A, load, 900,
    ,,,,
    1970-01-01 01:03,, test, 4000, B1
    1970-01-01 01:00, A, install,, B1
    """)

  expect log.sites["A"]
    == [SiteEntry { time: 60, event: :load(900) }, SiteEntry { time: 120, event: :mains_off }]
  expect log.banks.map(entry => entry.event) == [:install("A"), :tested(4000)]
  expect log.size() == 4 and log.end() == 180
}

test "a file may leave out the columns that it doesn't need" {
  expect parse("event,site,time\nshutdown,A,1970-01-01 01:00", 0).size() == 1
}

test "a bad row is refused with its line" {
  expect refusal("noon,A,mains_off,,")
    == "line 2: expected a time such as 2026-12-01 14:05, not \"noon\""
  expect refusal("2070-01-01 01:00,A,mains_off,,") == "line 2: 2070-01-01 01:00 is in the future"
  expect refusal("1970-01-01 01:00,A,flood,,") == "line 2: there's no event called \"flood\""
  expect refusal("1970-01-01 01:00,,mains_off,,") == "line 2: mains_off needs a site"
  expect refusal("1970-01-01 01:00,A,load,,") == "line 2: load needs a value"
  expect refusal("1970-01-01 01:00,A,install,,") == "line 2: install needs a bank"
  expect refusal("1970-01-01 01:00,A,load,{each("-1", "1000001", "x")},").contains("line 2")
}

test "only a reading is refused for naming a bank, and a blank cell names none" {
  expect refusal("1970-01-01 01:00,A,charger,5,B1")
    == "line 2: charger can't have a bank, but has \"B1\" after its value"
  expect refusal("1970-01-01 01:00,A,{each("load,5, ", "shutdown,,B1")}") == "accepted"
}

test "readings that disagree are refused, and a repeated one isn't" {
  expect refusal("1970-01-01 01:00,A,load,5,\n1970-01-01 01:00,A,load,5,") == "accepted"
  expect refusal("1970-01-01 01:00,A,load,5,\n1970-01-01 01:00,A,load,6,")
    == "A has two readings at 1970-01-01 01:00"
  expect refusal("1970-01-01 01:00,,test,5,B\n1970-01-01 01:00,,test,6,B")
    == "B has two tests at 1970-01-01 01:00"
}

table Sample | cells: Str {
  cut        | "A,mains_off,,"
  restored   | "A,mains_on,,"
  elsewhere  | "B,shutdown,,"
  light      | "A,load,5,"
  heavy      | "A,load,6,"
  installed  | "A,install,,B1"
  moved      | "B,install,,B1"
  removed    | "A,remove,,B1"
}

type Minute = Int where 0 <= it <= 2

fn lines(samples: [(Minute, Sample)]) -> Text {
  samples.map(((minute, sample)) => "1970-01-01 01:0{minute},{sample.cells}\n").join("")
}

fn sample_log(samples: [(Minute, Sample)]) -> Log { log_of(lines(samples)) }

test "neither the order of rows, nor their split into files, nor reading one twice matters" (
  first: List<(Minute, Sample)>,
  second: List<(Minute, Sample)>,
) {
  var log = sample_log(second.reversed())
  log.add(sample_log(first))
  log.add(sample_log(second))
  expect log == sample_log(first + second)

  var rows = Rows.new()
  for samples in [second.reversed(), first, second] {
    rows.read(header + lines(samples), 1_000_000)
  }

  expect rows.into_log() == log
}

test "forgetting rows leaves the log as if they had never been read" (
  rows: List<(Minute, Sample)>,
  wrong: List<(Minute, Sample)>,
) {
  var log = sample_log(rows)
  log.forget(sample_log(wrong))
  expect log == sample_log(rows.filter(row => not wrong.has(row)))
}

table Valued | cells: Str  | bank: Str {
  load       | "A,load"    | ""
  charger    | "A,charger" | ""
  tested     | ",test"     | "B1"
}

test "a number with commas in it is read whole, or else its line is refused" (
  kind: Valued,
  value: Watts,
  has_last_cell: Bool,
) {
  text = "1970-01-01 01:00,{kind.cells},{value.with_commas()}"
  log = log_of(if has_last_cell { "{text},{kind.bank}" } else { text }) catch e {
    expect e.reason.contains("line 2") and (value >= 1000 or not has_last_cell)
    return
  }

  // A test's last digits can pass for the name of a bank here. That name is refused later.
  expect match kind {
    :load => log.sites["A"][0].event == :load(value)
    :charger => log.sites["A"][0].event == :charger(value)
    :tested => log.banks[0].event == :tested(value) or log.banks[0].bank != kind.bank
  }
}
