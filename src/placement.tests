import ./events

fn history_of(rows: Str) -> History {
  text = rows.lines().map(row => "1970-01-01 01:0{row}\n").join("")
  follow(events.parse("time,event,site,bank\n{text}", 1000).banks)
}

fn refusal(rows: Str) -> Text {
  _ = history_of(rows) catch e { return e.reason }
  "accepted"
}

test "a new bank sends the old one to the store, from where it can move on" {
  history = history_of("0,install,A,old\n1,install,A,new\n2,install,B,old")
  expect history.placement.bank_at("A") == "new" and history.placement.site_of("old") == "B"
  expect history.stays["old"]
    == [Stay { site: "A", from: 0, to: 60 }, Stay { site: "B", from: 120 }]
}

test "two sites can swap banks in one instant" {
  history = history_of(
    "0,install,A,x\n0,install,B,y\n1,install,A,y\n1,install,B,x\n1,remove,A,x\n1,remove,B,y"
  )

  expect history.placement.site_of("x") == "B" and history.placement.site_of("y") == "A"
}

test "a log that loses track of a bank is refused" {
  expect refusal("0,install,A,x\n1,install,B,x")
    == "x can't go to B at 1970-01-01 01:01, as it's still at A"
  expect refusal("0,install,A,x\n1,remove,B,x")
    == "x can't leave B at 1970-01-01 01:01, as it isn't there"
  expect refusal("0,install,A,x\n0,install,A,y") == "x and y both go to A at 1970-01-01 01:00"
}

type Letter = a | b | c

test "in any log that's accepted, a bank's stays never overlap" (
  steps: List<(Bool, Letter, Letter)>,
) {
  var entries = List<BankEntry>()
  for time, (is_install, site, bank) in steps {
    event: events.BankEvent = if is_install { :install(site.name) } else { :remove(site.name) }
    entries.push(BankEntry { time, bank: bank.name, event })
    history = follow(entries) catch _ {
      _ = entries.pop()
      continue
    }

    for name, stays in history.stays {
      for at in 1..stays.size { expect stays[at - 1].to is some(to) and to <= stays[at].from }
      last = stays[stays.size - 1]
      expect history.placement.site_of(name) == if last.to is none { last.site } else { none }
    }
  }
}
