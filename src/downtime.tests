fn of_seconds(is_down: [Bool]) -> Downtime {
  var downtime = Downtime.new()
  for second, down in is_down {
    if down { downtime.add(second, second + 1) }
  }

  downtime
}

test "outages that overlap count once" {
  var relay = Downtime.new(), tower = Downtime.new()
  relay.add(10, 40)
  tower.add(0, 15)
  tower.add(20, 30)
  tower.add(50, 51)
  expect relay.union(tower).seconds() == 41
}

test "a union has each second that either side has" (seconds: List<(Bool, Bool)>) {
  union = of_seconds(seconds.map(pair => pair.0)).union(of_seconds(seconds.map(pair => pair.1)))
  expect union == of_seconds(seconds.map(pair => pair.0 or pair.1))
  expect union.seconds() == seconds.count(pair => pair.0 or pair.1)
}
