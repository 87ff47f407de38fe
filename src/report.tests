import ./helpers { commission, cut, equipped, fleet_of, hour, request_for, row }
import ./plan

// The two numbers in a range such as "1,900 to 2,100" or "1:54 to 2:06", which is in minutes.
fn ends(range: Str) -> List<Int> {
  range.replace(",", "").split_text(" to ").map(number => {
    parts = number.split(':').map(part => part.to_int() else panic("it's a number"))
    if parts is [hours, rest] { hours * 60 + rest } else { parts[0] }
  })
}

type Load = Int where 1 <= it <= 3000
type Lasted = Int where 0 <= it <= 3 * hour

test "limits and endurance are rounded outward, so they hold all that the exact ones do" (
  load: Load,
  lasted: Lasted,
) {
  fleet = fleet_of("A,", "x,10000", [
    equipped("A", "x") + row(hour, "A,load,{load}"),
    cut("A", 20, 30) + row(20 * hour + lasted, "A,shutdown"),
  ])

  limits = fleet.limits["x"]
  cells = bank_row(fleet, "x", limits)
  for (cell, unit) in [(cells[3], 3600), (cells[4], load * 60)] {
    [low, high] = ends(cell) else panic("it's a range")
    expect low * unit <= limits.at_least < (low + 1) * unit
    expect (high - 1) * unit < limits.at_most <= high * unit
  }
}

test "a bank that's in doubt is shown to be" {
  fleet = fleet_of("A, B,", "a,10000 b,10000", [
    equipped("A") + cut("A", 20, 30, shutdown: 22) + cut("A", 40, 48),
    equipped("B") + cut("B", 20, 29),
    cut("B", 50, 52) + cut("B", 53, 59, shutdown: 54),
  ])

  expect banks(fleet) == """
    Bank  Site  Rated (Wh)       Holds (Wh)   Lasts (h:mm)  Doubt
    a     A         10,000  7,600 to 10,000  7:36 to 10:00  outlasted its maximum
    b     B         10,000  8,550 to 10,000  8:33 to 10:00  fell short of its minimum

    """
}

test "a plan whose search was cut short says so" {
  sites = List.filled_by(14, at => if at == 0 { "s0," } else { "s{at},s{at - 1}" })
  rows = List.filled_by(14, at => commission("s{at}") + cut("s{at}", 10 + at, 11 + at))
  weak_sites = each(12, 14)
  fleet = fleet_of(sites.join(" "), "", rows[..weak_sites])
  request = request_for(10)
  expect planned(fleet, request, plan.make(fleet, request)).contains("a better one may exist")
    == (weak_sites > 12)
}

fn plan_text(fleet: Fleet, days: Size = 30) -> Text {
  request = request_for(1, days: days)
  planned(fleet, request, plan.make(fleet, request))
}

test "a plan names the sites whose recent cuts it couldn't replay" {
  fleet = fleet_of("A, B,A C, D,", "", [
    row(0, "A,mains_on") + cut("A", 20, 25, shutdown: 20) + row(30 * hour, "A,load,1000"),
    row(hour, "A,load,1000") + row(2 * hour, "A,load,0"),
    commission("B") + cut("B", 90, 91),
    row(0, "C,load,1000") + row(0, "C,generator_on") + row(hour, "C,generator_off"),
    row(2 * hour, "C,generator_on") + row(0, "D,mains_on") + row(hour, "D,load,1000"),
  ])

  expect plan_text(fleet).contains("""
    Sites whose cuts weren't all replayed
    Site  Relays for  Until             Why
    A              1  1970-01-02 02:00  its load was unknown
    C              0  1970-01-01 03:00  it had no mains row yet

    """)
  expect not plan_text(fleet, days: 2).contains("weren't all replayed")
}

test "a site is named only for the time that its first load doesn't cover" {
  fleet = fleet_of("A, B, C,", "", [
    row(0, "A,mains_on") + cut("A", 20, 25) + row(30 * hour, "A,load,1000"),
    row(0, "B,shutdown") + row(hour, "B,mains_on") + cut("B", 20, 25) + row(30 * hour, "B,load,1"),
    row(0, "C,shutdown") + row(hour, "C,mains_on") + cut("C", 20, 25) + row(30 * hour, "C,load,0"),
  ])

  expect table_rows(plan_text(fleet), "Sites whose cuts weren't all replayed")
    == ["B 0 1970-01-01 02:00 it had no mains row yet", "C 0 1970-01-02 02:00 its load was unknown"]
}

test "a shutdown at an unread load is no cut to replay" {
  fleet = fleet_of("A,", "", [row(hour, "A,mains_off"), row(hour, "A,shutdown")])
  expect plan_text(fleet).starts_with("There are no cuts to replay yet.")
}

table Logged    | cells: Str {
  mains_off     | "mains_off"
  mains_on      | "mains_on"
  generator_off | "generator_off"
  generator_on  | "generator_on"
  shutdown      | "shutdown"
  load          | "load,1000"
  no_load       | "load,0"
  charger       | "charger,2000"
}

test "a site with no bank loses every hour when it had no power, or else the plan says so" (
  hours: List<Logged>,
) {
  var has_mains = false, has_generator = false, unpowered = 0, rows = List<Text>()
  for at, logged in hours {
    if at > 0 and not (has_mains or has_generator) { unpowered += hour }
    if logged is :mains_on | :mains_off { has_mains = logged is :mains_on }
    if logged is :generator_on | :generator_off { has_generator = logged is :generator_on }
    rows.push(row(at * hour, "A,{logged.cells}"))
  }

  fleet = fleet_of("A,", "", rows)
  request = request_for(0, new_wh: 0, days: hours.size + 1)
  made = plan.make(fleet, request)
  text = planned(fleet, request, made)
  expect text.contains("That leaves out")
    or text.contains("weren't all replayed")
    or made.lost_before == unpowered

  // Nor does it name the site unless some of those hours were left out.
  if text.contains("weren't all replayed") and not text.contains("That leaves out") {
    expect made.lost_before < unpowered
  }
}

type Step = mains | generator | shutdown | reading

// A site with no bank, which sends a row at most once a day.
type DailySite {
  name: Text,
  has_mains: Bool = true,
  has_generator: Bool = false,
  down_since: Int? = none,
  last_row: Int = 0,
  unpowered: Set<Int> = Set(),
}

fn DailySite.has_power(self) -> Bool { @has_mains or @has_generator }

// Returns the day's row.
fn DailySite.live(edit self, day: Int, step: Step) -> Text {
  if step is :mains { @has_mains = not @has_mains }
  if step is :generator { @has_generator = not @has_generator }
  if @has_power() { @down_since = none }
  if step is :shutdown and not @has_power() { @down_since = @down_since else day }
  @last_row = day
  event = match step {
    :mains => if @has_mains { "mains_on" } else { "mains_off" }
    :generator => if @has_generator { "generator_on" } else { "generator_off" }
    :shutdown if not @has_power() => "shutdown"
    else => "load,1000"
  }

  row(day * 24 * hour, "{@name},{event}")
}

fn DailySite.is_known_dark(self, day: Int) -> Bool {
  @unpowered.has(day) and (day < @last_row or @down_since is not none)
}

type Days = Int where 1 <= it <= 20

test "a silent site loses service only if it's down, and a tower behind it counts once" (
  steps: List<(Bool, Step)>,
  days: Days,
) {
  var sites = ["Relay", "Behind"].map(name => DailySite { name })
  var rows = sites.map(site => commission(site.name))
  for at, (is_behind, step) in steps {
    rows.push(sites[Int(is_behind)].live(at + 1, step))
    for edit site in sites {
      if not site.has_power() { _ = site.unpowered.add(at + 1) }
    }
  }

  end = steps.size + 1
  fleet = fleet_of("Relay, Behind,Relay", "x,1", rows + [row(end * 24 * hour, ",test,1,x")])
  request = request_for(0, new_wh: 0, days: days)
  made = plan.make(fleet, request)
  var lost_days = 0
  for day in end - days..end {
    lost_days += if sites[0].is_known_dark(day) { 2 } else { Int(sites[1].is_known_dark(day)) }
  }

  expect made.lost_before == lost_days * 24 * hour

  listed = sites.reversed().filter_map(site => {
    since = format_time(units.Seconds((try site.down_since) * 24 * hour))
    "{site.name} {Int(site.name == "Relay")} {since}"
  })

  expect table_rows(planned(fleet, request, made), "Sites that are still down") == listed
}

// The rows of the table with this title, with one space between their cells.
fn table_rows(text: Str, title: Str) -> List<Text> {
  (_, some(rest)) = text.cut_text("\n{title}\n") else return []
  rest.cut_text("\n\n").0.lines()[1..].map(line => line.words().list().join(" "))
}

test "a site that's still down is listed even if its cut can't be replayed, and the plan says so" {
  fleet = fleet_of("A, B, C,", "", [
    row(0, "A,mains_off") + row(hour, "A,shutdown"),
    commission("B") + row(2 * hour, "B,shutdown"),
    commission("C") + row(95 * hour, "C,load,1000"),
  ])

  text = plan_text(fleet, days: each(1, 30))
  expect table_rows(text, "Sites that are still down")
    == ["A 0 1970-01-01 02:00", "B 0 1970-01-01 03:00"]
  expect table_rows(text, "Sites whose cuts weren't all replayed")
    == ["A 0 1970-01-05 00:00 its load was unknown"]
  expect text.contains("lost: 0 with today's") and text.contains("That leaves out 1 gap")
}

test "a site whose only row is a shutdown is listed, unless it's been dropped from the sites" {
  fleet = fleet_of("A,", "", [row(0, "A,shutdown"), row(each(0, hour), "Gone,shutdown")])
  expect table_rows(plan_text(fleet), "Sites that are still down") == ["A 0 1970-01-01 01:00"]
}

const charger_title = "Check the charger before changing the bank"

type Wait = Int where 0 <= it <= 3
type Quarters = Int where 1 <= it <= 36
type Chance = Int where 0 <= it <= 7

// A spell of mains, in which the bank may be tested or changed. Then there's a cut of so many
// quarters of an hour, which may end in a shutdown.
data Spell { wait: Wait, visit: Chance, quarters: Quarters, runs_out: Bool }
type Spells = List<Spell> where it.size <= 8  // Too few for a minimum to lapse.

test "the plan warns of the last shutdown that took a bank below half of what it had proved" (
  spells: Spells,
  is_recent: Bool,
) {
  var rows: List<Text> = [equipped("A", "x")], now = 0, bank = "x"
  var warning: (Int, Int)? = none
  for spell in spells {
    half_wait = [1, 3, 12, 10 * 24][spell.wait] * hour
    now += half_wait
    if spell.visit >= 5 {
      if spell.visit == 5 { rows.push(row(now - 60, "A,remove,,{bank}")) }
      if spell.visit == 6 {
        bank = if bank == "x" { "y" } else { "x" }
      }

      rows.push(row(now, if spell.visit == 7 { ",test,8000,{bank}" } else { "A,install,,{bank}" }))
      warning = none
    }

    rows.push(row(now + half_wait, "A,mains_off"))
    now += half_wait + spell.quarters * 900
    rows.push(row(now, "A,mains_on"))
    if spell.runs_out {
      before = fleet_of("A,", "x,10000 y,10000", rows).limits[bank]
      rows.push(row(now, "A,shutdown"))
      after = fleet_of("A,", "x,10000 y,10000", rows).limits[bank]
      if 2 * after.at_most < before.at_least { warning = (now, before.at_least) }
    }
  }

  days: Size = if is_recent { 15 } else { 180 }
  var expected = List<Text>()
  if warning is some((time, proved)) and time > now - days * 24 * hour {
    expected.push("A {bank} {format_time(units.Seconds(time))} {(proved / 3600).with_commas()}")
  }

  text = plan_text(fleet_of("A,", "x,10000 y,10000", rows), days)
  expect table_rows(text, charger_title) == expected
}

test "sites are blamed in order of their seconds and then by name, and each cell is rounded alone" {
  rows = [("A", 20), ("B", 25), ("C", 20), ("D", 29)].map(((site, seconds)) => {
    commission(site) + row(hour, "{site},mains_off") + row(hour + seconds, "{site},mains_on")
  })

  // C comes before A in the network.
  fleet = fleet_of("A,R B, C, D, R,", "", rows)
  request = request_for(0, new_wh: 0)
  text = planned(fleet, request, plan.make(fleet, request), says_why: true)
  expect table_rows(text, "Still lost with this plan")
    == ["D 0 0 0", "B 0 0 0", "A 0 0 0", "C 0 0 0", "(all) - 0 2"]
}
