// What a replay makes of each second of a site's log.
part of timeline

// A first reading stands for the time before it. In a log that begins with a mains row and has no
// gap, a second is only left out if the rows leave it unknown, or its meter is never read.
pub proof fn first_readings_reach_back(entries: [SiteEntry], stretch: Stretch, second: Int) {
  require site_entries_are_in_order(entries)
  require build(entries).stretches.has(stretch) and stretch.start <= second < stretch.end
  claim if entries.last() is some(last) {
    timeline = build(entries)
    replayed = timeline.with_first_readings(stretch.supply)
    at_end = logged.site_at(entries, last.time)
    meant = logged.site_at(entries, second).with_first_readings(at_end).supply()
    replayed == (if meant is :early(_) { :unknown } else { meant })
      or (replayed is :unknown and not (timeline.gaps.is_empty() and begins_with_mains(entries)))
  }

  logged.first_load_counts(entries, entries[entries.size - 1].time)
}

// Once a meter has had a reading that counts, a second is replayed at its latest or not at all.
pub proof fn later_readings_apply(entries: [SiteEntry], stretch: Stretch, second: Int) {
  require site_entries_are_in_order(entries)
  require build(entries).stretches.has(stretch) and stretch.start <= second < stretch.end
  claim {
    site = logged.site_at(entries, second)
    match build(entries).with_first_readings(stretch.supply) {
      :battery(load) | :down(load) => site.first_load is none or site.load == load
      :charging(charger) => site.charger is none or site.charger == charger
      else => true
    }
  }
}
