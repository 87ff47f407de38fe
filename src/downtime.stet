// The times when a tower was out of service. It's a set, so no second can be in it twice.
import ./units { Seconds }

data Span { start: Seconds, end: Seconds } where start < end

pub type Downtime { spans: List<Span> = [] }
  claim every i in 0..@spans.size {
    every j in 0..i { @spans[j].end <= @spans[i].start }
  }

spec fn covers(spans: [Span], second: Int) -> Bool {
  any span in spans { span.start <= second < span.end }
}

pub spec fn Downtime.has(self, second: Int) -> Bool { covers(@spans, second) }

pub fn Downtime.new() -> Downtime {
  claim every second: Int { not result.has(second) }

  Downtime {}
}

pub fn Downtime.is_empty(self) -> Bool {
  claim every second: Int {
    if result { not @has(second) }
  }

  @spans.is_empty()
}

pub spec fn Downtime.latest_start(self) -> Int { @spans.last()?.start else 0 }

// Adds an outage, which can't start before the latest one did.
pub fn Downtime.add(edit self, start: Seconds, end: Seconds) {
  require start < end
  require if @spans.last() is some(last) { last.start <= start }
  claim every second: Int {
    @has(second) == ((old self).has(second) or start <= second < end)
  }

  claim @spans.size > 0 and @spans[@spans.size - 1].start <= start

  if @spans.last() is some(last) and start <= last.end {
    @spans[@spans.size - 1] = Span { start: last.start, end: max(last.end, end) }
  } else {
    @spans.push(Span { start, end })
  }
}

pub fn Downtime.union(self, other: Downtime) -> Downtime {
  claim every second: Int { result.has(second) == (@has(second) or other.has(second)) }

  var merged = Downtime.new(), mine = 0, theirs = 0
  while mine < @spans.size or theirs < other.spans.size {
    invariant every second: Int {
      merged.has(second)
        == (covers(@spans[..mine], second) or covers(other.spans[..theirs], second))
    }

    if theirs == other.spans.size
        or (mine < @spans.size and @spans[mine].start <= other.spans[theirs].start) {
      merged.add(@spans[mine].start, @spans[mine].end)
      mine += 1
    } else {
      merged.add(other.spans[theirs].start, other.spans[theirs].end)
      theirs += 1
    }
  }

  merged
}

// Looks at each second before `until` just once.
spec fn count_covered(spans: [Span], until: Int) -> Int {
  decreases until

  if until <= 0 {
    0
  } else {
    count_covered(spans, until - 1) + Int(covers(spans, until - 1))
  }
}

pub spec fn Downtime.count(self, until: Int) -> Int { count_covered(@spans, until) }

pub fn Downtime.seconds(self) -> Int {
  claim result == count_covered(@spans, if @spans.last() is some(last) { last.end } else { 0 })
  claim result == @count(units.end_of_time)

  var total = 0
  for at, span in @spans {
    // The total is the count up to the end of the span before.
    invariant total == count_covered(@spans, if at == 0 { 0 } else { @spans[at - 1].end })

    // The gap before this span adds nothing to the count.
    proof count_run(@spans, if at == 0 { 0 } else { @spans[at - 1].end }, span.start, false)

    // The span itself adds its length.
    proof count_run(@spans, span.start, span.end, true)
    total += span.end - span.start
  }

  total
}

pub spec fn Downtime.count_outside(self, other: Downtime, until: Int) -> Int {
  decreases until

  if until <= 0 { return 0 }
  @count_outside(other, until - 1) + Int(@has(until - 1) and not other.has(until - 1))
}

// How many of these seconds aren't also in the other.
pub fn Downtime.seconds_outside(self, other: Downtime) -> Int {
  claim result == @count_outside(other, units.end_of_time)

  @union(other).seconds() - other.seconds()
}

pub proof fn count_union(one: Downtime, other: Downtime, both: Downtime, until: Int) {
  require every second: Int { both.has(second) == (one.has(second) or other.has(second)) }
  decreases until
  claim both.count(until) == one.count_outside(other, until) + other.count(until)

  if until > 0 { count_union(one, other, both, until - 1) }
}

// A run of seconds that are all covered adds its length to the count, and a gap adds nothing.
proof fn count_run(spans: [Span], from: Int, to: Int, is_covered: Bool) {
  require 0 <= from <= to
  require every second in from..to { covers(spans, second) == is_covered }
  decreases to - from
  claim count_covered(spans, to)
    == count_covered(spans, from) + if is_covered { to - from } else { 0 }

  if from < to { count_run(spans, from, to - 1, is_covered) }
}
