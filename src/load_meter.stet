// Decides which of a site's load readings count.
//
// The meter goes on reading while the site is off, and what it shows then isn't the site's load.
// `read_load` judges a reading by what the site was doing, and `follow` allows for lost rows.
import ./units { Seconds, Watts }

pub type SiteState =
  | up          // It's running throughout.
  | down        // It's off throughout.
  | turning     // It shuts down, or comes back up.
  | restarting  // It shuts down, and comes straight back up.

// What a site's rows say of one second.
pub data Second {
  time: Seconds,
  reading: Watts?,
  site: SiteState,
  may_be_up: Bool,  // It was down as this began, but may have had power that the log doesn't show.
  gap_start: Seconds?,  // If these rows show a gap, when that began.
}

pub type LoadMeter {
  pub readonly load: Watts? = none,        // What the site draws now, if that's known.
  pub readonly first_load: Watts? = none,  // The earliest load that was known.
  pub readonly last_load: Watts? = none,   // Even if it's 0, or a gap has put it in question.
  highest_load: Watts = 0,
  // When a reading last differed from the load, even one that was ignored.
  changed_at: Seconds = 0,
  pub readonly has_had_gap: Bool = false,
}

pub fn LoadMeter.new() -> LoadMeter { LoadMeter {} }

pub fn LoadMeter.follow(edit self, second: Second) {
  if second.reading is some(watts) { @read_load(watts, second) }
  if second.gap_start is none { return }
  @has_had_gap = true

  // A gap ends with the row that shows it, so it casts no doubt on what a running site draws now.
  is_read_afresh = second.site is :up | :restarting and @load == second.reading
  if @changed_in(second.gap_start) and not is_read_afresh { @load = none }
}

// Whether the reading changed in this gap, when there's no telling if the site was up or down.
pub fn LoadMeter.changed_in(self, gap_start: Seconds?) -> Bool {
  gap_start is some(start) and @changed_at > start
}

fn LoadMeter.read_load(edit self, watts: Watts, second: Second) {
  if @load == watts { return }
  @changed_at = second.time
  if not @seems_running(watts, second.site) {
    // The reading is ignored, but if the site may have been up, the old load can't be trusted.
    if second.may_be_up { @load = none }
  } else if second.site is not :up
      and @load is none
      and @has_had_gap
      and watts * 4 < @highest_load {
    // After a gap, the last load may itself have been read while the site was off. So a reading
    // that's only large beside that one leaves the load unknown.
    @last_load = watts
  } else {
    @believe(watts)
  }
}

// As a site goes down or comes up, only the size of a reading shows whether it was running, and
// that takes an earlier load to compare it with.
fn LoadMeter.seems_running(self, watts: Watts, site: SiteState) -> Bool {
  match site {
    :up => true
    :down => false
    :turning | :restarting => @first_load is not none and watts * 4 >= (@last_load else 0)
  }
}

fn LoadMeter.believe(edit self, watts: Watts) {
  @load = usable(watts)
  @first_load = @first_load else @load
  @last_load = watts
  @highest_load = max(@highest_load, watts)
}

// A load of 0 may be a site that's switched off or a meter that has failed, so it proves nothing.
pub fn usable(load: Watts?) -> Watts? {
  if load == 0 { none } else { load }
}
