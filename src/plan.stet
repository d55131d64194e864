// Works out whether deadlines can be met, and when to spend a free interval on them.
//
// Orders are served earliest deadline first. So they can all be met exactly when, for each
// deadline, the intervals before it can carry everything that's due by then.
import ./calendar { Distance }

// What a month may still send. `spent` has the bytes of each interval that went over the ceiling,
// apart from the current one.
pub data Budget { ceiling: Size, free: Size, spent: List<Size> }

pub fn Budget.free_left(self) -> Size { max(@free - @spent.size, 0) }

// `bytes` includes those of the orders ahead.
pub data Due { bytes: Size, distance: Distance }

// How the rest of the current interval is used.
pub type Mode = ordinary | burst

pub data Outlook {
  peak: Size,   // What a whole interval carries at full speed.
  used: Size,   // What the current interval has carried.
  reach: Size,  // What the rest of it could carry at full speed.
  this_month: Budget,
  next_month: Budget,
}

// The most that `count` whole intervals can carry, if up to `bursts` of them go over the ceiling.
pub fn carried(count: Size, bursts: Size, ceiling: Size, peak: Size) -> Int {
  claim result == most_carried(count, bursts, ceiling, peak)

  at_peak = min(bursts, count)
  at_peak * peak + (count - at_peak) * min(ceiling, peak)
}

// Each burst adds what the peak has over the ceiling.
spec fn most_carried(count: Int, bursts: Int, ceiling: Int, peak: Int) -> Int {
  ordinary = min(ceiling, peak)
  count * ordinary + min(bursts, count) * (peak - ordinary)
}

// **Capacity.** No schedule that stays within the free intervals sends more than `carried` says.
pub proof fn no_schedule_carries_more(volumes: [Size], bursts: Size, ceiling: Size, peak: Size) {
  require every bytes in volumes { bytes <= peak }
  require volumes.count(bytes => bytes > ceiling) <= bursts
  claim volumes.sum() <= most_carried(volumes.size, bursts, ceiling, peak)

  only_bursts_add(volumes, ceiling, peak)
}

proof fn only_bursts_add(volumes: [Size], ceiling: Size, peak: Size) {
  require every bytes in volumes { bytes <= peak }

  spec ordinary = min(ceiling, peak)
  claim volumes.sum()
    <= volumes.size * ordinary + volumes.count(bytes => bytes > ceiling) * (peak - ordinary)

  if volumes.size > 0 { only_bursts_add(volumes[..volumes.size - 1], ceiling, peak) }
}

pub fn Outlook.allows(self, mode: Mode) -> Bool {
  match mode {
    :ordinary => @used <= @this_month.ceiling
    :burst => @this_month.free_left() > 0
  }
}

// The most that can be sent before a deadline, with up to these many bursts in later intervals.
fn Outlook.capacity_with(self, mode: Mode, distance: Distance, bursts: Distance) -> Int {
  require @allows(mode)

  (now, free_later) = match mode {
    :ordinary => (min(@this_month.ceiling - @used, @reach), @this_month.free_left())
    :burst => (Int(@reach), @this_month.free_left() - 1)
  }

  this_bursts = min(bursts.this_month, free_later)
  next_bursts = min(bursts.next_month, @next_month.free_left())
  now
    + carried(distance.this_month, this_bursts, @this_month.ceiling, @peak)
    + carried(distance.next_month, next_bursts, @next_month.ceiling, @peak)
}

// The most that can be sent before a deadline, using all the free intervals that are left.
pub fn Outlook.capacity(self, mode: Mode, distance: Distance) -> Int {
  require @allows(mode)

  // It counts on the rest of this interval, and on every free one that's left after that.
  spec left = @this_month.free - @this_month.spent.size - Int(mode is :burst)
  claim result
    == (if mode is :burst { @reach } else { min(@this_month.ceiling - @used, @reach) })
      + most_carried(distance.this_month, max(left, 0), @this_month.ceiling, @peak)
      + most_carried(
        distance.next_month,
        max(@next_month.free - @next_month.spent.size, 0),
        @next_month.ceiling,
        @peak,
      )

  @capacity_with(mode, distance, distance)
}

pub fn Outlook.meets_in(self, mode: Mode, due: Due) -> Bool {
  @allows(mode) and due.bytes <= @capacity(mode, due.distance)
}

pub fn Outlook.meets(self, dues: [Due]) -> Bool {
  dues.all(due => @meets_in(:ordinary, due)) or dues.all(due => @meets_in(:burst, due))
}

// An order would like `more` bytes by its deadline, beside those that are `due` by then.
pub data Want { due: Due, more: Size }

// Shares out what the deadlines leave, earliest first, in whichever mode leaves most.
pub fn Outlook.share_out(self, wants: [Want]) -> List<Size> {
  require @meets(wants.map(want => want.due))

  // **Partial reservations.** What's shared out costs no deadline its room.
  claim @has_room_for(:ordinary, wants, result) or @has_room_for(:burst, wants, result)

  modes = Mode.all.filter(mode => wants.all(want => @meets_in(mode, want.due)))
  modes.map(mode => @share_out_in(mode, wants)).max_by(shares => shares.sum())
    else panic("some mode meets the deadlines")
}

spec fn Outlook.has_room_for(self, mode: Mode, wants: [Want], shares: [Size]) -> Bool {
  shares.size == wants.size and every i, want in wants {
    shares[i] <= want.more
      and @allows(mode)
      and want.due.bytes + shares[..i + 1].sum() <= @capacity(mode, want.due.distance)
  }
}

fn Outlook.share_out_in(self, mode: Mode, wants: [Want]) -> List<Size> {
  require every want in wants { @meets_in(mode, want.due) }
  claim @has_room_for(mode, wants, result)

  // An order gets all that it wants, unless a byte more would miss its deadline or a later one.
  claim every i, want in wants {
    result[i] == want.more or any j in i..wants.size {
      wants[j].due.bytes + result[..i + 1].sum() == @capacity(mode, wants[j].due.distance)
    }
  }

  // Bytes that are sent by one deadline come out of what all the later ones have to spare.
  var spare = wants.map(want => @capacity(mode, want.due.distance) - want.due.bytes)
  spec own = spare
  for i in reverse 1..wants.size {
    invariant every k in 0..spare.size {
      0 <= spare[k] <= own[k] and any j in k..own.size { spare[k] == own[j] }
    }

    spare[i - 1] = min(spare[i - 1], spare[i])
  }

  var shares = List<Size>(), given = 0
  for i, want in wants {
    invariant shares.size == i and given == shares.sum() and (i == 0 or given <= spare[i - 1])
    invariant every k in 0..i {
      shares[k] <= wants[k].more
        and shares[..k + 1].sum() <= spare[k]
        and (shares[k] == wants[k].more or shares[..k + 1].sum() == spare[k])
    }

    share = min(want.more, spare[i] - given)
    shares.push(share)
    given += share
  }

  shares
}

// How much of this interval others may take first, so that the ceiling alone still meets the
// deadline with a whole interval to spare.
pub fn Outlook.spare(self, due: Due) -> Size {
  // **Late bytes.** That's so once they've taken it all, and it's only 0 if a byte would be too
  // much.
  claim if result > 0 { @can_spare(due, result) }
  claim if result == 0 and @peak > 0 { not @can_spare(due, 1) }

  early = due.distance.less_one() else return 0
  later = carried(early.this_month, 0, @this_month.ceiling, @peak)
    + carried(early.next_month, 0, @next_month.ceiling, @peak)
  if due.bytes <= later { return @peak }
  max(min(@this_month.ceiling - @used, @reach) + later - due.bytes, 0)
}

// Whether the ceiling alone meets the deadline without its last interval, if others take those
// bytes of this one.
spec fn Outlook.can_spare(self, due: Due, taken: Int) -> Bool {
  last_ceiling = if due.distance.next_month > 0 { @next_month.ceiling } else { @this_month.ceiling }
  rest = min(@this_month.ceiling - @used, @reach)
  due.distance.this_month + due.distance.next_month > 0
    and due.bytes <= @under_ceiling(due.distance) - min(last_ceiling, @peak) - min(taken, rest)
}

// The length of the front of the line, up to the last order that has nothing to spare. To go ahead
// of an earlier one would be to go ahead of that one too.
pub fn Outlook.count_hurried(self, dues: [Due]) -> Size {
  last = dues.find_last_where(due => @spare(due) == 0) else return 0
  last + 1
}

// Whether the deadline could be missed if others took the rest of this interval, in either mode.
pub fn Outlook.is_urgent(self, due: Due) -> Bool {
  without_rest = Outlook { ..self, reach: 0 }
  Mode.all.any(mode => @allows(mode) and not without_rest.meets_in(mode, due))
}

// Returns the mode that's needed by the latest deadline which only one mode meets.
//
// A site that keeps fetching keeps its own deadline and all the later ones within reach of one
// mode. So if an earlier deadline needs the other mode, it's that order which has fallen behind.
pub fn Outlook.mode_of_latest(self, dues: [Due]) -> Mode? {
  // If the deadlines from some place on can all be met, this mode meets them.
  claim every first in 0..dues.size {
    if result is some(mode) and @meets(dues[first..]) {
      every due in dues[first..] { @meets_in(mode, due) }
    }
  }

  due = try dues.last_where(due => @meets_in(:ordinary, due) != @meets_in(:burst, due))
  if @meets_in(:ordinary, due) { :ordinary } else { :burst }
}

pub data Reservation { bytes: Size, distance: Distance, is_partial: Bool }

// Returns how much of each reservation can still be met. The full ones are judged by themselves, so
// that lost time comes out of the partial ones before it costs a punctual site anything.
pub fn Outlook.cut_to_fit(self, reservations: [Reservation]) -> List<Size> {
  mode = @mode_of_latest(full_dues(reservations))
  var fits_ordinary = mode is not some(:burst), fits_burst = mode is not some(:ordinary)
  var wants = List<Want>(), ahead = 0
  for Reservation { bytes, distance, is_partial } in reservations {
    due = Due { bytes: ahead + bytes, distance }
    still_ordinary = fits_ordinary and @meets_in(:ordinary, due)
    still_burst = fits_burst and @meets_in(:burst, due)
    if is_partial or not (still_ordinary or still_burst) {
      wants.push(Want { due: Due { bytes: ahead, distance }, more: bytes })
      continue
    }

    wants.push(Want { due, more: 0 })
    ahead = due.bytes
    fits_ordinary = still_ordinary
    fits_burst = still_burst
  }

  shares = @share_out(wants)
  List.filled_by(wants.size, i => reservations[i].bytes - wants[i].more + shares[i])
}

fn full_dues(reservations: [Reservation]) -> List<Due> {
  var dues = List<Due>(), ahead = 0
  for reservation in reservations {
    if reservation.is_partial { continue }
    ahead += reservation.bytes
    dues.push(Due { bytes: ahead, distance: reservation.distance })
  }

  dues
}

// Decides how to use the rest of the current interval.
pub fn Outlook.choose_mode(self, dues: [Due]) -> Mode {
  // **Free intervals.** There's no burst once the others have all been spent.
  claim if result is :burst { @this_month.spent.size < @this_month.free }

  // None is started while the ceiling alone meets the deadlines.
  claim if @used <= @this_month.ceiling
      and every due in dues { due.bytes <= @under_ceiling(due.distance) } {
    result is :ordinary
  }

  // One is started whenever the deadlines can't be met without it.
  claim if @allows(:burst) and any due in dues { not @meets_in(:ordinary, due) } {
    result is :burst
  }

  // And whenever one of this month's would otherwise expire while next month's are needed.
  claim if any due in dues { @would_waste_one(due) } { result is :burst }

  if not @allows(:burst) { return :ordinary }
  if not @allows(:ordinary) { return :burst }

  if dues.all(due => @can_wait(due)) { :ordinary } else { :burst }
}

// A burst is put off while it can be, since an order may be closed or a more urgent one may come.
// But bursts that are left until the last moment have no room for a mishap, so they start once half
// of the intervals before a deadline would be needed. An interval that's partly lost is worth less
// than a later one, and is only spent if there's no other way.
//
// This month's free intervals expire with it, so next month's don't count unless there's time for
// all of this month's first.
fn Outlook.can_wait(self, due: Due) -> Bool {
  require @allows(:ordinary)
  claim if result { @meets_in(:ordinary, due) }
  claim if due.bytes <= @under_ceiling(due.distance) { result }

  if not @meets_in(:ordinary, due) { return false }

  later = due.distance
  half = Distance { this_month: later.this_month / 2, next_month: later.next_month / 2 }
  room = if @used + @reach < @peak { later } else { half }
  next_month = if @this_month.free_left() > room.this_month { 0 } else { room.next_month }
  due.bytes <= @capacity_with(:ordinary, later, Distance { ..room, next_month })
}

// What can be sent before a deadline with no burst at all.
spec fn Outlook.under_ceiling(self, distance: Distance) -> Int {
  min(@this_month.ceiling - @used, @reach)
    + distance.this_month * min(@this_month.ceiling, @peak)
    + distance.next_month * min(@next_month.ceiling, @peak)
}

// Whether more are free than this month has intervals to come, and the deadline needs more than all
// of those at full speed.
spec fn Outlook.would_waste_one(self, due: Due) -> Bool {
  later = due.distance.this_month
  @this_month.free - @this_month.spent.size > later
    and due.bytes > @under_ceiling(due.distance) + later * max(@peak - @this_month.ceiling, 0)
}
