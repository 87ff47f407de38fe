import ./helpers { commission, cut, fleet_of, request_for, reused, row, sites_of }

// The moves and the minutes lost, for sites that have no banks, and a store whose banks u0, u1 and
// so on were tested at these kWh. A network that's padded is too large to try them one at a time.
// If the finished plan isn't the one that the stand-ins gave, this shows both.
fn moves_for(listed: Str, cuts: [(Str, Int)], store: [Int], banks: Size, padding: Int) -> Text {
  var rows = cuts.map(((site, hours)) => commission(site) + cut(site, 20, 20 + hours))
  for at, kwh in store { rows.push(row(0, ",test,{kwh * 1000},u{at}")) }
  fleet = fleet_of(
    listed + List.filled_by(padding, at => " z{at},").join(""),
    List.filled_by(store.size, at => "u{at},20000").join(" "),
    rows,
  )

  request = request_for(banks)
  first = moves_of(fleet, best_with_stand_ins(Draft.new(fleet, request.days), request))
  finished = moves_of(fleet, plan.make(fleet, request))
  if finished == first { first } else { "{first}, and then {finished}" }
}

fn moves_of(fleet: Fleet, plan: Plan) -> Text {
  moves = sites_of(fleet, plan.replacements).map(site => "new to {site}") + reused(fleet, plan)
  "{moves.join(", ")}: {plan.lost_after / 60}"
}

test "a new bank isn't spared for a tie, or by a used one that has proved too little" {
  padding = each(0, 30)
  expect moves_for("A, B,", [("A", 3), ("B", 2)], [4], 1, padding) == "new to A, u0 to B: 0"
  expect moves_for("A, B, a,A b,A", [("A", 4), ("B", 9)], [4], 1, padding)
    == "new to A, u0 to B: 312, and then new to B, u0 to A: 36"
}

test "a used bank that's stronger than a new one stays where it saves more" {
  expect moves_for("A, B, a,A b,A", [("A", 8), ("B", 15)], [16], 1, each(0, 30))
    == "new to A, u0 to B: 0"
}

test "a new bank that's freed can be freed again" {
  cuts: List<(Str, Int)> = [("A", 3), ("B", 3), ("C", 8)]
  expect moves_for("A, B, C, a,A b,A c,A d,B e,B", cuts, [4, 4], 1, each(0, 30))
    == "new to C, u0 to A, u1 to B: 0"
}

test "two stand-ins are sent if neither helps alone" {
  // C and D fail together, for longer than a used bank lasts. One new bank there does no more.
  listed = "A, B, C, D,C a,A b,A c,A d,A e,A f,A g,B h,B i,B j,B k,B l,B m,D"
  cuts: List<(Str, Int)> = [("A", 7), ("B", 7), ("C", 9), ("D", 9)]
  expect moves_for(listed, cuts, [8, 8], 2, each(0, 30))
    == "new to C, new to D, u0 to A, u1 to B: 0"
}

test "a stand-in that helps is sent without one that doesn't" {
  listed = "A, B, C, D, a,A b,A c,A d,A e,A f,A g,B h,B i,D"
  cuts: List<(Str, Int)> = [("A", 3), ("B", 8), ("C", 15), ("D", 8)]
  expect moves_for(listed, cuts, [4, 16], 2, 0) == "new to B, new to D, u0 to A, u1 to C: 0"
}
