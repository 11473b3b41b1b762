// The record of every minute since the pour, and what follows from it.
import ./limits { Finding, Limits, breaks_limits, has_failed_sensor, judge, keeps_limits }
import ./maturity { Maturity, earned, has_kept_up }
import ./records { Records, records_of }
import ./sensors { Sample, Sensor }

// A run of minutes that have the same finding. It includes `from`, and stops just before `to`.
pub data Episode { from: Int, to: Int, finding: Finding }

// How many minutes have had each verdict.
pub data Tally { within: Int = 0, outside: Int = 0, gap: Int = 0 }

pub type Logbook {
  pub readonly limits: Limits,
  pub readonly minutes: List<Sample> = [],

  // For each minute, the limits that were set when it was logged.
  pub readonly in_force: List<Limits> = [],
  pub readonly maturity: Maturity = Maturity(),
  pub readonly tally: Tally = Tally {},
  pub readonly episodes: List<Episode> = [],

  // How many minutes broke the limits in force, and break none of today's.
  pub readonly cleared: Int = 0,
}
  claim @in_force.size == @minutes.size
  claim @cleared == range_list(0, @minutes.size)
    .count(minute => is_cleared(@minutes[minute], @in_force[minute], @limits))

  // A minute with a failed sensor counts as a gap, and never as within the limits.
  claim @tally.gap == @minutes.count(sample => has_failed_sensor(sample))
  claim @tally.within == @minutes.count(sample => keeps_limits(sample, @limits))
  claim @tally.within + @tally.outside + @tally.gap == @minutes.size

  // Every minute is in just one episode, which says what was found in it.
  claim (@episodes.first()?.from else 0) == 0 and (@episodes.last()?.to else 0) == @minutes.size
  claim every i in 1..@episodes.size { @episodes[i].from == @episodes[i - 1].to }
  claim every episode in @episodes { describes(episode, @minutes, @limits) }

  claim every sensor in Sensor.all {
    @maturity.units.at(sensor) == @minutes.sum(sample => earned(sample.at(sensor)))
  }

spec fn is_cleared(sample: Sample, in_force: Limits, today: Limits) -> Bool {
  breaks_limits(sample, in_force) and not breaks_limits(sample, today)
}

spec fn describes(episode: Episode, minutes: [Sample], limits: Limits) -> Bool {
  0 <= episode.from < episode.to <= minutes.size and every minute in episode.from..episode.to {
    judge(minutes[minute], limits) == episode.finding
  }
}

pub fn Logbook.new(limits: Limits) -> Logbook { Logbook { limits } }

pub fn Logbook.add_minute(edit self, sample: Sample) {
  claim @minutes == old @minutes + [sample] and @limits == old @limits
  claim @in_force == old @in_force + [@limits]
  claim has_kept_up(@maturity, old @maturity)

  finding = judge(sample, @limits)
  add_to_episodes(edit @episodes, @minutes.size, finding)
  @minutes.push(sample)
  @in_force.push(@limits)
  @maturity.add_minute(sample)
  match finding.verdict() {
    :within => @tally.within += 1
    :outside => @tally.outside += 1
    :gap => @tally.gap += 1
  }
}

// Logs the same readings for several minutes.
pub fn Logbook.add_minutes(edit self, count: Size, sample: Sample) {
  spec verdict = judge(sample, old @limits).verdict()
  claim @minutes == old @minutes + List.filled(count, sample) and @limits == old @limits
  claim @in_force == old @in_force + List.filled(count, @limits)
  claim @maturity.totals() == (old @maturity).totals().after(count, sample)
  claim if verdict != :outside { @tally.outside == old @tally.outside }
  claim if verdict != :gap { @tally.gap == old @tally.gap }

  for done in 0..count {
    invariant @maturity.totals() == (old @maturity).totals().after(done, sample)

    @add_minute(sample)
  }
}

fn add_to_episodes(edit episodes: List<Episode>, minute: Int, finding: Finding) {
  if episodes.last()?.finding == finding {
    episodes[episodes.size - 1].to = minute + 1
  } else {
    episodes.push(Episode { from: minute, to: minute + 1, finding })
  }
}

// The same readings, with every minute judged again.
pub fn Logbook.with_limits(take self, limits: Limits) -> Logbook {
  claim result.minutes == @minutes and result.limits == limits
  claim result.maturity == @maturity and result.in_force == @in_force

  var rejudged = Logbook(limits), cleared = 0
  for minute, sample in @minutes {
    invariant cleared
      == range_list(0, minute).count(done => is_cleared(@minutes[done], @in_force[done], limits))

    rejudged.add_minute(sample)
    was_breach = judge(sample, @in_force[minute]).is_breach()
    if was_breach and not judge(sample, limits).is_breach() { cleared += 1 }
  }

  Logbook { ..rejudged, in_force: @in_force, cleared }
}

// What the report's headline says of the whole record.
pub type Outcome = broken | broken_earlier | has_gaps | all_within

pub fn Logbook.outcome(self) -> Outcome {
  claim (result == :broken) == any sample in @minutes { breaks_limits(sample, @limits) }

  // No change of limits can make a record look clean, or look as if it only had gaps.
  claim (result is :has_gaps | :all_within) == every minute, sample in @minutes {
    not breaks_limits(sample, @limits) and not breaks_limits(sample, @in_force[minute])
  }

  claim (result == :all_within) == every minute, sample in @minutes {
    keeps_limits(sample, @limits) and keeps_limits(sample, @in_force[minute])
  }

  // Each minute's finding is in the episode that holds it.
  prove every minute, sample in @minutes {
    @episodes[position_of(minute, @episodes, 0)].finding == judge(sample, @limits)
  }

  // A breach that the working sensors saw during a gap isn't in the tally, but it did happen.
  if @episodes.any(episode => episode.finding.is_breach()) { return :broken }
  if @cleared > 0 { return :broken_earlier }
  if @tally.gap > 0 { :has_gaps } else { :all_within }
}

// The report's extremes, which leave out no minute.
pub fn Logbook.records(self) -> Records {
  claim result == records_of(@minutes)

  records_of(@minutes)
}

// The gaps and the breaches, in order.
pub fn Logbook.incidents(self) -> List<Episode> {
  @episodes.filter(episode => episode.finding.verdict() != :within)
}

// A minute is listed in a gap exactly when a sensor had failed in it.
pub proof fn gaps_are_listed(logbook: Logbook, minute: Int) {
  require 0 <= minute < logbook.minutes.size
  claim has_failed_sensor(logbook.minutes[minute]) == any episode in logbook.incidents() {
    episode.from <= minute < episode.to and episode.finding.verdict() == :gap
  }

  found = judge(logbook.minutes[minute], logbook.limits)
  holder = logbook.episodes[position_of(minute, logbook.episodes, 0)]

  // The episode that holds the minute has its finding, and so is listed if that's a gap.
  prove holder.finding == found
  prove if found.verdict() == :gap { logbook.incidents().has(holder) }
  prove every episode in logbook.incidents() {
    if episode.from <= minute < episode.to { episode.finding == found }
  }
}

// However the limits have been changed, a minute that broke those in force still shows. Either it's
// listed with a breach, or it's one of the minutes that are counted as cleared.
pub proof fn a_breach_always_shows(logbook: Logbook, minute: Int) {
  require 0 <= minute < logbook.minutes.size
  require breaks_limits(logbook.minutes[minute], logbook.in_force[minute])
  claim if breaks_limits(logbook.minutes[minute], logbook.limits) {
    any episode in logbook.incidents() {
      episode.from <= minute < episode.to and episode.finding.is_breach()
    }
  } else {
    logbook.cleared > 0
  }

  holder = logbook.episodes[position_of(minute, logbook.episodes, 0)]
  prove holder.finding == judge(logbook.minutes[minute], logbook.limits)
  prove if holder.finding.is_breach() { logbook.incidents().has(holder) }
}

// Which episode holds a minute, searching on from `start`.
spec fn position_of(minute: Int, episodes: [Episode], start: Int) -> Int {
  require 0 <= start < episodes.size
  require episodes[start].from <= minute < episodes[episodes.size - 1].to
  require every i in 1..episodes.size { episodes[i].from == episodes[i - 1].to }
  claim 0 <= result < episodes.size and episodes[result].from <= minute < episodes[result].to

  if minute < episodes[start].to { start } else { position_of(minute, episodes, start + 1) }
}
