fn network_of(rows: Str) -> Network { Network.new(parse("site,via\n{rows}")) }

fn refusal(rows: Str) -> Text {
  _ = network_of(rows) catch e { return e.reason }
  "accepted"
}

fn outage(start: u8, end: u8) -> Downtime {
  var downtime = Downtime.new()
  downtime.add(start, end)
  downtime
}

test "sites can be listed in any order" {
  network = network_of("leaf,relay\nrelay,hub\nhub,\nalone,")
  expect network.towers.map(tower => tower.name) == ["alone", "hub", "relay", "leaf"]
  expect network.count_behind(0) == 0 and network.count_behind(1) == 2
}

test "a tower's lost time counts once when it and both its relays fail together" {
  network = network_of("hub,\nrelay,hub\nleaf,relay")
  out = network.out_of_service([outage(0, 60), outage(30, 70), outage(10, 20)])
  expect out.map(downtime => downtime.seconds()) == [60, 70, 70]
}

test "a route has to reach the core network" {
  expect refusal("A,\nA,") == "A is listed twice"
  expect refusal("A,B") == "A goes via B, which isn't a listed site"
  expect refusal(each("A,A", "A,B\nB,A\nC,B\nD,")) == "the route from A goes round in a circle"
  expect refusal(",A").contains("line 2")
}
