// Holds each site to its own speed.
//
// A *lane* is a site's own line, as opposed to the line of orders. It's paced like the link, and
// its positions count the bytes that the site's speed could have carried since the interval began.
import ./cuts { Limit }
import ./pace { Meter, Progress }
import ./state { LanePace, State, bytes_to }
import ./terms { Terms }

// A lane at one moment.
pub data Lane {
  terms: Terms,  // With the site's speed in place of the link's.
  progress: Progress,
  position: Size,  // Where its next piece is due.
}

// Returns none if the site has no speed.
pub fn lane_of(state: State, terms: Terms, now: Moment, site: Str) -> Lane? {
  claim (result is none) == (terms.speed_for(state.speeds.row(site)) is none)
  claim if result is some(lane) and terms.speed_for(state.speeds.row(site)) is some(speed) {
    lane.progress.end == speed * terms.calendar.seconds
      and lane.position
        >= bytes_to(state.usage, state.intervals, site, terms.calendar.interval_at(now))
  }

  own = Terms { ..terms, link: try state.speed_of(terms, site) }
  interval = terms.calendar.interval_at(now)
  var meter = Meter {}
  latest = state.lane_paces.get(site) else state.usage.get(site)?.pace
  if latest is some(last) and last.interval == interval { meter = last.meter.for_link(own.end()) }

  progress = own.progress_at(now)
  position = max(meter.position(progress), state.sent_to(site, interval))
  Lane { terms: own, progress, position }
}

// What a plan can expect of it.
pub fn Lane.limit(self) -> Limit {
  Limit { peak: @progress.peak(), reach: max(@progress.peak() - @position, 0) }
}

// The most that the site may be sent now, which is 0 until a piece is due.
pub fn Lane.piece(self) -> Size {
  claim result == 0 or @position + result <= @progress.end

  if @position > @progress.now { return 0 }
  min(@progress.short_piece(@progress.end, due: @position), @progress.end - @progress.now)
}

// How long to wait for a piece that isn't due. It's never long, since the speed may be changed.
pub fn Lane.time_to_piece(self, now: Moment) -> Duration {
  min(@terms.time_until(now, min(@position, @progress.end)), 2 * @terms.step())
}

// How far it is from its position to a time, within this interval.
pub fn Lane.distance_to(self, time: Moment, now: Moment) -> Size {
  ms = min(
    @terms.calendar.ms_into_interval(now) + (time - now).ms(),
    1000 * @terms.calendar.seconds,
  )
  max(@terms.link * ms / 1000 - @position, 0)
}

// Moves the site's lane on, for a piece or for time that it won't use.
pub fn advance(edit state: State, now: Moment, site: Str, lane: Lane, distance: Size) {
  state.lane_paces.put(site, LanePace {
    interval: lane.terms.calendar.interval_at(now),
    meter: Meter { paced_to: lane.position + distance, end: lane.progress.end },
  })
}
