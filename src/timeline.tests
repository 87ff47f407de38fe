fn timeline_of(rows: [(Seconds, SiteEvent)]) -> Timeline {
  build(rows.map(((time, event)) => SiteEntry { time, event }))
}

// A site with a load of 7 and a charger of 9, whose mains is on at time 0.
fn site(rest: [(Seconds, SiteEvent)]) -> Timeline {
  start: List<(Seconds, SiteEvent)> = [(0, :load(7)), (0, :charger(9)), (0, :mains_on)]
  timeline_of(start + rest)
}

fn shown(stretches: [Stretch]) -> Text {
  stretches.map(stretch => "{stretch.start}-{stretch.end} {stretch.supply}").join(", ")
}

fn supplies(rest: [(Seconds, SiteEvent)]) -> Text { shown(site(rest).stretches) }

test "the bank carries the site until the generator starts, and again once it stops" {
  expect supplies([(1, :mains_off), (2, :generator_on), (3, :generator_off), (4, :mains_on)])
    == "0-1 charging(9), 1-2 battery(7), 2-3 charging(9), 3-4 battery(7)"
}

test "a cut that's still going on counts only as far as the last entry" {
  expect supplies([(1, :mains_off), (2, :load(8)), (3, :load(8))])
    == "0-1 charging(9), 1-2 battery(7), 2-3 battery(8)"
}

test "a site stays down until power returns, whatever its meter and its alarm say" {
  expect supplies([(1, :mains_off), (2, :shutdown), (3, :load(1)), (3, :shutdown), (4, :mains_on)])
    == "0-1 charging(9), 1-2 battery(7), 2-2 ran_out, 2-3 down(7), 3-4 down(7)"
}

test "a dead bank runs out as the cut begins" {
  expect supplies([(1, :mains_off), (1, :shutdown), (2, :mains_on)])
    == "0-1 charging(9), 1-1 ran_out, 1-2 down(7)"
}

test "a flicker changes nothing, whether the mains was on or off" {
  expect supplies([(1, :mains_off), (1, :mains_on), (2, :mains_off)])
    == "0-1 charging(9), 1-2 charging(9)"
  expect supplies([(1, :mains_off), (2, :mains_off), (2, :mains_on), (3, :mains_on)])
    == "0-1 charging(9), 1-2 battery(7), 2-3 battery(7)"
}

test "a lost mains_on isn't read as a long cut" {
  timeline = site([(1, :mains_off), (5, :load(7)), (8, :mains_off), (9, :mains_on)])
  expect shown(timeline.stretches) == "0-1 charging(9), 1-5 unknown, 5-8 unknown, 8-9 battery(7)"
  expect timeline.gaps == [Gap { time: 8, fault: :no_mains_on }]
}

test "a lost mains_off isn't read as a long recharge" {
  expect supplies([(8, :mains_on), (9, :mains_off)]) == "0-8 unknown, 8-9 charging(9)"
}

test "a row may have been lost before a flicker" {
  expect supplies([(4, :mains_off), (4, :shutdown), (4, :mains_on), (8, :mains_on)])
    == "0-4 unknown, 4-4 unknown, 4-8 unknown"
  expect supplies([(1, :generator_on), (4, :generator_off), (4, :generator_on), (8, :generator_on)])
    == "0-1 charging(9), 1-4 unknown, 4-8 unknown"
}

test "a lost generator row spoils only the time that it could have changed" {
  expect supplies([(1, :mains_off), (2, :mains_on), (3, :mains_off), (9, :generator_off)])
    == "0-1 unknown, 1-2 unknown, 2-3 unknown, 3-9 unknown"
  expect supplies([(1, :mains_off), (2, :shutdown), (9, :generator_off)])
    == "0-1 charging(9), 1-2 battery(7), 2-2 ran_out, 2-9 unknown"
  expect supplies([(1, :generator_on), (2, :generator_off), (3, :mains_off), (9, :generator_off)])
    == "0-1 charging(9), 1-2 charging(9), 2-3 unknown, 3-9 unknown"
  expect supplies([(1, :mains_off), (2, :generator_on), (9, :generator_on)])
    == "0-1 charging(9), 1-2 battery(7), 2-9 unknown"
}

test "a site that may be up or down has no known load once its meter reads another" {
  twice: List<(Seconds, SiteEvent)> = [(1, :mains_off), (2, :shutdown), (3, :mains_off)]
  expect supplies(twice + [(4, :load(7)), (5, :mains_on)]).ends_with("3-4 down(7), 4-5 down(7)")
  expect site(twice + [(4, :load(1))]).load is none
  expect site([(1, :mains_off), (2, :shutdown), (3, :mains_on), (4, :load(1)), (5, :mains_on)]).load
    is none
  expect site([(1, :shutdown), (2, :mains_off), (2, :mains_on), (3, :load(1))]).load == 7
}

test "a site that may have been up has no known load if its meter reads low as it comes back" {
  twice: List<(Seconds, SiteEvent)> = [(1, :mains_off), (2, :shutdown), (3, :mains_off)]
  expect site(twice + [(4, :load(1)), (4, :mains_on)]).load is none
  expect site(twice + [(4, :load(8)), (4, :mains_on)]).load == 8
}

test "a shutdown in the second of a gap is left out if the load changed, though that load counts" {
  (watts, is_kept) = each((7, true), (8, false))
  timeline =
    site([(1, :mains_off), (2, :load(watts)), (2, :generator_off), (2, :shutdown), (2, :mains_on)])
  expect timeline.stretches.any(stretch => stretch.supply is :ran_out) == is_kept
  expect timeline.load == watts
}

test "a gap leaves the load alone unless it changed in the time in question" {
  expect site([(1, :load(8)), (1, :mains_off), (2, :load(8)), (3, :mains_off)]).load == 8
  expect timeline_of([(5, :load(7)), (6, :generator_off)]).load == 7
}

test "a load that's read with the row that shows a gap counts from then on" {
  earlier: List<(Seconds, SiteEvent)> = each([], [(1, :load(8))], [(1, :load(6))])
  timeline = site(earlier + [(2, :load(8)), (2, :mains_on), (3, :mains_off), (4, :mains_on)])
  expect shown(timeline.between(1, 4)) == "1-2 unknown, 2-3 charging(9), 3-4 battery(8)"
  expect timeline.gaps == [Gap { time: 2, fault: :no_mains_off }]
}

test "a load that's read as a gap shows is unknown if the site goes down or comes up then" {
  expect site([(2, :load(8)), (2, :shutdown)]).load is none
  expect site([(1, :shutdown), (2, :load(8)), (2, :mains_on)]).load is none
  expect site([(1, :load(8)), (2, :load(1)), (2, :shutdown), (2, :mains_on)]).load is none
}

test "a shutdown with the power on says nothing about the bank" {
  timeline = site([(1, :mains_off), (2, :generator_on), (5, :shutdown), (9, :mains_on)])
  expect shown(timeline.stretches) == "0-1 charging(9), 1-2 battery(7), 2-5 unknown, 5-9 down(7)"
  expect timeline.gaps == [Gap { time: 5, fault: :powered_shutdown }]
}

test "nothing is measured without a reading, or before the first mains row" {
  entries: List<(Seconds, SiteEvent)> = [
    (0, :generator_off),
    (1, :mains_off),
    (2, :shutdown),
    (3, :mains_on),
    (4, :load(7)),
  ]
  expect shown(timeline_of(entries).stretches)
    == "0-1 unknown, 1-2 early(battery), 2-2 early(ran_out), 2-3 early(down), 3-4 early(charging)"
}

// What's replayed for a site whose mains is on at time 0, and whose meters haven't been read.
fn replayed(rest: [(Seconds, SiteEvent)]) -> Text {
  start: List<(Seconds, SiteEvent)> = [(0, :mains_on)]
  shown(timeline_of(start + rest).to_replay(0, 0))
}

test "the first load and the first charger reading each reach back, and later ones don't" {
  expect replayed([(1, :mains_off), (2, :charger(9)), (3, :load(7)), (4, :load(8)), (5, :mains_on)])
    == "0-1 charging(9), 1-2 battery(7), 2-3 battery(7), 3-4 battery(7), 4-5 battery(8)"
  expect replayed([(1, :load(7)), (2, :charger(0)), (3, :charger(9)), (4, :mains_off)])
    == "0-1 charging(0), 1-2 charging(0), 2-3 charging(0), 3-4 charging(9)"
}

test "the first load that counts covers the time around a 0, and around a dead site's reading" {
  expect replayed([
    (1, :mains_off),
    (2, :load(0)),
    (3, :shutdown),
    (4, :load(1)),
    (5, :mains_on),
    (6, :load(7)),
  ])
    == "0-1 unknown, 1-2 battery(7), 2-3 battery(7), 3-3 ran_out, 3-4 down(7), 4-5 down(7), 5-6 unknown"
}

test "a load that's read as a site shuts down or comes back up isn't its first" {
  cut: List<(Seconds, SiteEvent)> = [(1, :mains_off), (2, :shutdown), (3, :mains_on)]
  at = each(1, 2)
  rows = cut[..at] + [(Seconds(at + 1), SiteEvent.load(20))] + cut[at..]
  expect replayed(rows + [(4, :load(1000))])
    == "0-1 unknown, 1-2 battery(1000), 2-2 ran_out, 2-3 down(1000), 3-4 unknown"
}

test "a load that becomes unknown after the first one stays so until the next" {
  expect replayed([(1, :mains_off), (2, :load(7)), (3, :load(0)), (4, :load(8)), (5, :mains_on)])
    == "0-1 unknown, 1-2 battery(7), 2-3 battery(7), 3-4 unknown, 4-5 battery(8)"
  expect replayed([
    (1, :mains_off),
    (2, :load(7)),
    (3, :mains_on),
    (4, :load(8)),
    (5, :mains_on),
    (6, :mains_off),
    (7, :load(6)),
  ]).ends_with("5-6 unknown, 6-7 unknown")
}

test "a first load that's read in a gap reaches back, though it's unknown after the gap" {
  expect replayed([
    (1, :mains_off),
    (2, :mains_on),
    (3, :load(7)),
    (4, :mains_on),
    (5, :mains_off),
    (6, :load(8)),
  ]) == "0-1 unknown, 1-2 battery(7), 2-3 unknown, 3-4 unknown, 4-5 unknown, 5-6 unknown"
}

test "a gap is left out before the first readings too" {
  expect replayed([(1, :mains_off), (2, :shutdown), (3, :mains_off), (4, :mains_on), (5, :load(7))])
    == "0-1 unknown, 1-2 unknown, 2-2 unknown, 2-3 unknown, 3-4 down(7), 4-5 unknown"
}

test "nothing is assumed for a site with no load that counts" {
  expect replayed([(1, :mains_off), (2, :shutdown), (3, :load(1)), (4, :mains_on), (5, :load(0))])
    == "0-1 unknown, 1-2 unknown, 2-2 unknown, 2-3 unknown, 3-4 unknown, 4-5 unknown"
}

test "a period leaves out a shutdown at its edge" {
  timeline = site([(2, :mains_off), (4, :shutdown), (6, :mains_on)])
  expect shown(timeline.between(3, 5)) == "3-4 battery(7), 4-4 ran_out, 4-5 down(7)"
  expect shown(timeline.between(3, 4)) == "3-4 battery(7)"
  expect shown(timeline.between(4, 9)) == "4-6 down(7)"
}

// An event, and whether it comes a second after the one before it.
type Step = (Bool, SiteEvent)

// The steps as rows from time 0, and the time of the last.
fn rows_of(steps: [Step]) -> (List<(Seconds, SiteEvent)>, Int) {
  var now = 0, rows = List<(Seconds, SiteEvent)>()
  for (is_later, event) in steps {
    if is_later { now += 1 }
    rows.push((now, event))
  }

  (rows, now)
}

test "any entries give stretches with no break between them" (steps: List<Step>) {
  (rows, now) = rows_of(steps)
  var reached = 0
  for stretch in site(rows).stretches {
    expect stretch.start == reached
    reached = stretch.end
  }

  expect reached == now
}

test "whatever rows came before a shutdown, the cut after it is read as a cut" (steps: List<Step>) {
  (earlier, now) = rows_of(steps)
  var rest = earlier
  next: List<SiteEvent> = [:shutdown, :mains_on, :load(7), :mains_off, :shutdown, :mains_on]
  for at, event in next { rest.push((now + 1 + at, event)) }
  expect site(rest).between(now + 4, now + 6).map(stretch => stretch.supply)
    == [:battery(7), :ran_out, :down(7)]
}

test "whatever gaps a visit's rows show, its load lasts through the next cut" (
  steps: List<Step>,
  generator_rows: (Bool, Bool),
) {
  (earlier, now) = rows_of(steps)
  var rest = earlier
  rest.extend([(now + 1, :mains_on), (now + 2, :load(8)), (now + 2, :mains_on)])
  if generator_rows.0 { rest.push((now + 2, :generator_off)) }
  if generator_rows.1 { rest.push((now + 2, :generator_on)) }
  rest.extend([(now + 3, :mains_off), (now + 4, :mains_on)])
  expect site(rest).load == 8
}
