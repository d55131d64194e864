// Judges whether reservations fit at the sites' speeds, by the model in flows.tests. Like
// audit.tests, it shares no code with the planner.
import ./audit
import ./flows { Job }
import ./pairs

pub const link = 10_000
pub const peak = 90_000  // What a plan counts on in a whole interval.

// How things stood when the server made a decision. A job's intervals count from the `current` one.
pub data SpeedBooks {
  current: Int,
  room: Int,                // What the rest of it could carry at full speed.
  lanes: List<(Int, Int)>,  // What each site can take of that, and of a whole interval.
  volumes: Map<Int, Int>,
  ceilings: [Int; 2],
  free: Int,
  jobs: List<Job>,
}

// The most that can arrive in time. Bursts are best first, but the current interval may be left.
pub fn SpeedBooks.most_in_time(self) -> Int {
  count = @jobs.map(job => job.intervals).max() else return 0
  sites =
    @lanes.map(((rest, whole)) => List.filled_by(count, t => if t == 0 { rest } else { whole }))
  [0, 1]
      .filter_map(first_burst => {
        var free_left = [0, 1].map(
          month => @free - @volumes.count((interval, bytes) => {
            interval < @current
              and audit.month_number(interval) == month
              and bytes > @ceilings[month]
          })
        )

        var carried = List<Int>()
        for t in 0..count {
          month = audit.month_number(@current + t)
          room = if t == 0 { @room } else { peak }
          under_ceiling = @ceilings[month] - (@volumes.get(@current + t) else 0)
          if t >= first_burst and free_left[month] > 0 {
            free_left[month] -= 1
            carried.push(room)
          } else {
            if under_ceiling < 0 { return none }
            carried.push(min(under_ceiling, room))
          }
        }

        flows.most_in_time(@jobs, sites, carried)
      })
      .max()
    else panic("an interval that's over the ceiling is a free one")
}

pub fn SpeedBooks.can_keep_promises(self) -> Bool { @most_in_time() == @jobs.sum(job => job.bytes) }

// What the jobs need of the room, but no less than `least`.
pub fn SpeedBooks.room_needed(self, least: Int) -> Int {
  pairs.lowest(least, @room, room => SpeedBooks { ..self, room }.can_keep_promises())
}
