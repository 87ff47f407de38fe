// Words and lays out what the commands print.
import unicode { Align }
import ./blame { Loss }
import ./capacity { Limits }
import ./collapse
import ./fleet { Fleet }
import ./input { Name, format_time }
import ./memory { Update }
import ./plan { Move, Plan, Request, Spare }
import ./units { Joules }

pub fn learned(update: Update) -> Text {
  var text = "Added {update.rows_added.with_noun("new row", "new rows")}"
  if update.rows_forgotten > 0 { text += ", and forgot {update.rows_forgotten.with_commas()}" }
  text += ".\n"

  var rows = List<List<Text>>()
  for bank, limits in update.after.limits {
    before = update.before.limits.get(bank) else Limits.new(limits.rated)
    if capacity_range(before) != capacity_range(limits) {
      rows.push([
        bank,
        whereabouts(update.after, bank),
        capacity_range(before),
        capacity_range(limits),
      ])
    }
  }

  text += section("Limits that changed", ["Bank", "Site", "Was (Wh)", "Now (Wh)"], "llrr", rows)
  text + section(
    "Gaps in the log, which were left out",
    ["Site", "Time", "Problem"],
    "",
    new_gaps(update),
  )
}

fn new_gaps(update: Update) -> List<List<Text>> {
  var rows = List<List<Text>>()
  for site in update.after.timelines.keys().sorted() {
    known = Set.of(update.before.timelines.get(site)?.gaps else [])
    for gap in update.after.timelines[site].gaps {
      if not known.has(gap) { rows.push([site, format_time(gap.time), gap.fault.message]) }
    }
  }

  rows
}

pub fn banks(fleet: Fleet) -> Text {
  rows = fleet.limits.map((bank, limits) => bank_row(fleet, bank, limits))
  if rows.is_empty() { return "No banks are listed.\n" }
  header: List<Text> = ["Bank", "Site", "Rated (Wh)", "Holds (Wh)", "Lasts (h:mm)", "Doubt"]
  columns(header, "llrrr", rows)
}

fn bank_row(fleet: Fleet, bank: Name, limits: Limits) -> List<Text> {
  doubt = match limits.doubt {
    some(:outlasted) => "outlasted its maximum"
    some(:fell_short) => "fell short of its minimum"
    none => ""
  }

  [
    bank,
    whereabouts(fleet, bank),
    floor_wh(limits.rated),
    capacity_range(limits),
    endurance(fleet, bank, limits) else "-",
    doubt,
  ]
}

// How long the bank would last from full, at its site's latest load.
fn endurance(fleet: Fleet, bank: Name, limits: Limits) -> Text? {
  load = try fleet.timelines[try fleet.history.placement.site_of(bank)].load
  shortest = limits.at_least / (load * 60)
  longest = limits.at_most.ceil_div(load * 60)
  "{hours_and_minutes(shortest)} to {hours_and_minutes(longest)}"
}

pub fn planned(fleet: Fleet, request: Request, plan: Plan, says_why: Bool = false) -> Text {
  if fleet.timelines.all((_, site) => site.is_empty(fleet.now)) {
    return "There are no cuts to replay yet.\n{still_down(fleet)}{inspections(fleet, plan)}"
  }

  var text = "Replayed the cuts from {format_time(plan.start)} to {format_time(fleet.now)}.\n"
  text += "Tower-minutes lost: {minutes(plan.lost_before)} with today's banks, "
  text += "and {minutes(plan.lost_after)} with this plan.\n"
  gaps = fleet.timelines.map((_, site) => site.count_gaps_after(plan.start)).sum()
  if gaps > 0 {
    text += "That leaves out {gaps.with_noun("gap", "gaps")} in the log.\n"
  }

  text += still_down(fleet) + unread_cuts(fleet, plan)
  text += replacements(fleet, request, plan) + reuses(fleet, plan) + upgrades(fleet, request, plan)
  if says_why { text += still_lost(fleet, plan) }
  text + spares(fleet, plan) + inspections(fleet, plan) + collapses(fleet, plan)
}

fn still_down(fleet: Fleet) -> Text {
  var rows = List<List<Text>>()
  for at, tower in fleet.network.towers {
    if fleet.timelines[tower.name].outage is some(outage) {
      rows.push([tower.name, "{fleet.network.count_behind(at)}", format_time(outage.since)])
    }
  }

  section("Sites that are still down", ["Site", "Relays for", "Since"], "lr", rows.sorted())
}

fn unread_cuts(fleet: Fleet, plan: Plan) -> Text {
  var rows = List<List<Text>>()
  for at, tower in fleet.network.towers {
    if fleet.timelines[tower.name].unread_cut(fleet.now) is some(cut) and cut.until > plan.start {
      behind = fleet.network.count_behind(at)
      rows.push([tower.name, "{behind}", format_time(cut.until), cut.lack.message])
    }
  }

  header: List<Text> = ["Site", "Relays for", "Until", "Why"]
  section("Sites whose cuts weren't all replayed", header, "lr", rows.sorted())
}

fn replacements(fleet: Fleet, request: Request, plan: Plan) -> Text {
  rows = List.filled_by(plan.replacements.size, at => {
    rank: List<Text> = ["{at + 1}"]
    rank + move_cells(fleet, plan.replacements[at])
  })

  var text = section(
    "Fit new {floor_wh(request.new_capacity)} Wh banks, in this order",
    ["Rank", "Site", "Relays for", "Take out", "Holds (Wh)", "Saves (min)"],
    "rlrlrr",
    rows,
  )

  unused = request.new_banks - plan.replacements.size
  if not plan.tried_every_choice {
    text += "\nA route has too many weak sites to try every choice, so a better one may exist.\n"
  } else {
    text += keep_back(unused, "new bank")
  }

  text
}

fn keep_back(unused: Int, noun: Str) -> Text {
  if unused == 0 { return "" }
  "\nKeep {unused.with_noun(noun, "{noun}s")} back: no other site is known to gain from one.\n"
}

fn reuses(fleet: Fleet, plan: Plan) -> Text {
  rows = plan.reuses.map(reuse => {
    cells: List<Text> = [reuse.bank, floor_wh(fleet.limits[reuse.bank].at_least)]
    cells + move_cells(fleet, reuse.move)
  })

  section(
    "Move used banks, in this order",
    ["Bank", "Proved (Wh)", "To", "Relays for", "Take out", "Holds (Wh)", "Saves (min)"],
    "lrlrlrr",
    rows,
  )
}

fn upgrades(fleet: Fleet, request: Request, plan: Plan) -> Text {
  rows: List<List<Text>> = List.filled_by(plan.upgrades.size, at => {
    upgrade = plan.upgrades[at]
    [
      "{at + 1}",
      fleet.network.towers[upgrade.tower].name,
      "{fleet.network.count_behind(upgrade.tower)}",
      upgrade.has.with_commas(),
      upgrade.offers.with_commas(),
      minutes(upgrade.saving),
    ]
  })

  text = section(
    "Fit new {request.charger_watts.with_commas()} W chargers, in this order",
    ["Rank", "Site", "Relays for", "Has (W)", "Offers (W)", "Saves (min)"],
    "rlrrrr",
    rows,
  )

  text + keep_back(request.new_chargers - plan.upgrades.size, "new charger")
}

fn still_lost(fleet: Fleet, plan: Plan) -> Text {
  var blamed = List<(Size, Loss)>(), all = Loss {}
  for tower, loss in blame.by_site(plan.replayed) {
    if loss.total() > 0 { blamed.push((tower, loss)) }
    all = all.plus(loss)
  }

  if blamed.is_empty() { return "" }
  towers = fleet.network.towers
  blamed.sort_by(((tower, loss)) => (-loss.total(), towers[tower].name[..]))
  rows = blamed.map(((tower, loss)) => {
    loss_cells(towers[tower].name, "{fleet.network.count_behind(tower)}", loss)
  })

  header: List<Text> = ["Site", "Relays for", "Not recharged (min)", "Cut too long (min)"]
  section("Still lost with this plan", header, "lrrr", rows + [loss_cells("(all)", "-", all)])
}

fn loss_cells(site: Str, relays_for: Str, loss: Loss) -> List<Text> {
  [site, relays_for, minutes(loss.not_recharged), minutes(loss.cut_too_long)]
}

fn spares(fleet: Fleet, plan: Plan) -> Text {
  rows: List<List<Text>> = plan.spares.map(spare => [
    spare.bank,
    capacity_range(fleet.limits[spare.bank]),
    spare_advice(fleet, spare),
  ])

  section("Left in the store", ["Bank", "Holds (Wh)", "Could serve"], "lr", rows)
}

const sites_named = 3

fn spare_advice(fleet: Fleet, spare: Spare) -> Text {
  if spare.enough_for.is_empty() { return "nowhere that's proved" }
  names = spare.enough_for.first_items(sites_named).map(tower => fleet.network.towers[tower].name)
  others = spare.enough_for.size - names.size
  "as a spare for {names.join(", ")}{if others > 0 { " and {others} more" } else { "" }}"
}

fn inspections(fleet: Fleet, plan: Plan) -> Text {
  rows: List<List<Text>> = plan.inspections.map(inspection => [
    fleet.network.towers[inspection.tower].name,
    inspection.bank,
    capacity_range(fleet.limits[inspection.bank]),
    minutes(inspection.at_stake),
    inspection.reason.message,
  ])

  header: List<Text> = ["Site", "Bank", "Holds (Wh)", "At stake (min)", "Why"]
  section("Sites that need a proper test", header, "llrr", rows)
}

fn collapses(fleet: Fleet, plan: Plan) -> Text {
  rows: List<List<Text>> = collapse.list(fleet, plan.start).map(collapse => [
    collapse.site,
    collapse.bank,
    format_time(collapse.time),
    floor_wh(collapse.had_proved),
  ])

  header: List<Text> = ["Site", "Bank", "Shut down", "Had proved (Wh)"]
  section("Check the charger before changing the bank", header, "lllr", rows)
}

fn move_cells(fleet: Fleet, move: Move) -> List<Text> {
  [
    fleet.network.towers[move.tower].name,
    "{fleet.network.count_behind(move.tower)}",
    move.takes_out else "(no bank)",
    move.takes_out.map(bank => capacity_range(fleet.limits[bank])) else "-",
    minutes(move.saving),
  ]
}

fn minutes(seconds: Int) -> Text { ((seconds + 30) / 60).with_commas() }

fn hours_and_minutes(total: Int) -> Text { "{total / 60}:{(total % 60).zero_pad(2)}" }

fn whereabouts(fleet: Fleet, bank: Name) -> Text {
  fleet.history.placement.site_of(bank) else "(store)"
}

// Rounds outward, so that the range that's shown still holds the truth.
fn capacity_range(limits: Limits) -> Text {
  "{floor_wh(limits.at_least)} to {limits.at_most.ceil_div(3600).with_commas()}"
}

fn floor_wh(energy: Joules) -> Text { (energy / 3600).with_commas() }

// A table under a title, or nothing if there are no rows.
fn section(title: Str, header: [Text], alignments: Str, rows: [List<Text>]) -> Text {
  if rows.is_empty() { "" } else { "\n{title}\n{columns(header, alignments, rows)}" }
}

// `alignments` has an l or an r for each column, and any later ones are aligned left.
fn columns(header: [Text], alignments: Str, rows: [List<Text>]) -> Text {
  aligns = alignments.bytes.map(letter => if letter == 'r' { Align.right } else { Align.left })
  var lines: List<List<Text>> = [header]
  lines.extend(rows)
  unicode.format_table(lines, aligns)
}
