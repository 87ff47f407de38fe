import ./helpers { cut, equipped, fleet_of, hour, install, row }

const day = 24

// What's listed for A and for B, which relays for it. Times are in hours, and minimums in Wh.
fn listed(rows: [Text], start: Int = 0) -> List<Text> {
  sites = equipped("A") + equipped("B")
  list(fleet_of("A,B B,", "a,10000 b,10000", rows + [sites]), Seconds(start * hour))
    .map(found => "{found.site} {found.bank} {found.time / hour} {found.had_proved / 3600}")
}

// The bank runs out from full after so many hours.
fn lasts(site: Str, start: Int, hours: Int) -> Text {
  cut(site, start, start + 9, shutdown: start + hours)
}

test "a maximum of just half of the minimum is no collapse" {
  seconds = each(3419, 3420)
  rows = row(0, ",test,2100,a") + cut("A", 20, 22) + row(20 * hour + seconds, "A,shutdown")
  expect listed([rows]) == if seconds == 3420 { [] } else { ["A a 20 1995"] }
}

test "each site is listed by name, with its latest collapse" {
  rows = [lasts("A", 20, 8), lasts("A", 40, 3), lasts("A", 60, 1), lasts("A", 80, 1)]
  expect listed(rows + [lasts("B", 20, 8), lasts("B", 40, 1)]) == ["A a 61 2850", "B b 41 7600"]
}

test "a fall by smaller steps, or after a partial recharge, isn't a collapse" {
  expect listed([lasts("A", 20, 8), lasts("A", 40, 5), lasts("A", 60, 3)]) == []
  expect listed([cut("A", 20, 28), cut("A", 50, 51), lasts("A", 52, 1)]) == []
}

test "a long cut doesn't clear a warning, but it ends with the replayed days" {
  rows = [lasts("A", 20, 8), lasts("A", 40, 1), cut("A", 60, 68)]
  expect listed(rows, start: 40) == ["A a 41 7600"] and listed(rows, start: 41) == []
}

test "a minimum that was proved elsewhere counts, and a collapse that happened there doesn't" {
  moved = row(60 * hour, "B,remove,,b") + install(60, "A", "b") + lasts("B", 20, 8)
  expect listed([moved, lasts("A", 80, 1)]) == ["A b 81 7600"]
  expect listed([moved, lasts("B", 40, 1)]) == []
}

test "the minimum is the one that the bank had at the time, whatever has lapsed since" {
  end = row(each(190, 400) * day * hour, "B,load,1000")
  expect listed([lasts("A", 20, 8), lasts("A", 175 * day, 1), end]) == ["A a 4201 7600"]
  expect listed([lasts("A", 20, 8), lasts("A", 185 * day, 1), end]) == []
}
