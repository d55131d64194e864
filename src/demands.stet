// Hides which of the two planners is at work. Where no site has a speed, it's enough to know what's
// due by when, and plan.stet answers. Otherwise sharing.stet does.
import ./plan { Due, Mode, Outlook, Reservation, Want }
import ./sharing { Sharing }

// What a plan has to meet, with an entry for each order in the line.
pub type Demand = on_link(List<Due>) | shared(Sharing)

pub fn Demand.is_met(self, outlook: Outlook) -> Bool {
  match self {
    :on_link(dues) => outlook.meets(dues)
    :shared(shared) => shared.is_met(outlook)
  }
}

// Returns how much of each reservation can still be met. With speeds, lost time comes out of the
// orders whose sites have lagged most, so `rank` gives their places with the most deserving first.
pub fn Demand.cut_to_fit(
  self,
  outlook: Outlook,
  reservations: [Reservation],
  rank: fn() -> List<Size>,
) -> List<Size> {
  if @is_met(outlook) { return reservations.map(reservation => reservation.bytes) }
  match self {
    :on_link(_) => outlook.cut_to_fit(reservations)
    :shared(shared) => {
      ranked = rank()
      shared.cut_to_fit(
        outlook,
        full: ranked.filter(i => not reservations[i].is_partial),
        partial: ranked.filter(i => reservations[i].is_partial),
      )
    }
  }
}

// Returns how many of those bytes fit beside all the others, for an order that has none yet.
pub fn Demand.room_for(take self, outlook: Outlook, index: Size, bytes: Size) -> Size {
  match edit self {
    :on_link(dues) => {
      var wants = dues.map(due => Want { due, more: 0 })
      wants[index].more = bytes
      outlook.share_out(wants).sum()
    }
    :shared(shared) => {
      shared.loads[index].bytes = bytes
      shared.room_for(outlook, index)
    }
  }
}

// The length of the front of the line, up to the last order that has no interval to spare.
pub fn Demand.count_hurried(self, outlook: Outlook) -> Size {
  match self {
    :on_link(dues) => outlook.count_hurried(dues)
    :shared(shared) => max(outlook.count_hurried(shared.dues()), shared.count_hurried(outlook))
  }
}

// How the current interval would stand if some of what's left of it were lost.
pub data Setback { used: Size, reach: Size }

// The outlook after as much of a setback as the demand can bear. It has to be met without one.
pub fn Demand.after(self, outlook: Outlook, setback: Setback) -> Outlook {
  worse = Outlook { ..outlook, used: setback.used, reach: min(setback.reach, outlook.reach) }
  if worse == outlook or @is_met(worse) { return worse }

  modes = Mode.all.filter(mode => outlook.allows(mode) and @excess(outlook, mode) == 0)
  late = modes.map(mode => @excess(worse, mode)).min() else panic("the line has been reviewed")
  Outlook {
    ..outlook,
    used: max(worse.used - late, outlook.used),
    reach: min(worse.reach + late, outlook.reach),
  }
}

fn Demand.excess(self, outlook: Outlook, mode: Mode) -> Size {
  require outlook.allows(mode)

  match self {
    :on_link(dues) =>
      dues.map(due => max(due.bytes - outlook.capacity(mode, due.distance), 0)).max() else 0
    :shared(shared) => shared.excess(sharing.supply_in(outlook, mode))
  }
}

// A new promise has to outlast a setback, but not the part of it that would be the `others`' loss.
// So an order that's behind can't stand in its way.
pub data Caution { setback: Setback, others: Demand }

// What a raise has to be enough for.
pub data Goal { demand: Demand, caution: Caution? = none }

// What the goal may count on. That's less under higher ceilings, if they help the others too.
pub fn Goal.counted_on(self, outlook: Outlook) -> Outlook {
  Caution { setback, others } = @caution else return outlook
  others.after(outlook, setback)
}

pub fn Goal.is_met(self, outlook: Outlook) -> Bool { @demand.is_met(@counted_on(outlook)) }

// What it takes for the urgent orders to outlast a setback. On the link alone, only the orders
// ahead can be in their way. With speeds a later one can too, so they're all judged together,
// beside those that aren't being promised.
pub fn Demand.goal_for_urgent(
  self,
  setback: Setback,
  is_urgent: fn(Size) -> Bool,
  is_promised: fn(Size) -> Bool,
) -> Goal {
  match self {
    :on_link(dues) => {
      urgent = List.filled_by(dues.size, i => Size(i)).filter(i => is_urgent(i))
      others: Demand = :on_link(dues[..urgent.first() else 0])
      Goal { demand: :on_link(urgent.map(i => dues[i])), caution: Caution { setback, others } }
    }
    :shared(shared) => {
      others: Demand = :shared(shared.only(i => not is_promised(i)))
      Goal { demand: self, caution: Caution { setback, others } }
    }
  }
}

// The deadline that's missed by most. `index` is its place in the line.
pub data Shortfall { index: Size, needed: Size, possible: Size }

// Says why the deadlines can't be met, in whichever mode comes closer.
pub fn Demand.shortfall(self, outlook: Outlook) -> Shortfall {
  require not @is_met(outlook)

  worst_by_mode = Mode.all.filter(mode => outlook.allows(mode)).map(mode => match self {
    :on_link(dues) => shortfall_on_link(outlook, mode, dues)
    :shared(shared) => shortfall_at_speeds(outlook, mode, shared)
  })

  worst_by_mode.min_by(worst => worst.needed - worst.possible)
    else panic("an interval that's over the ceiling is a free one")
}

fn shortfall_on_link(outlook: Outlook, mode: Mode, dues: [Due]) -> Shortfall {
  index = dues.find_max_by(due => due.bytes - outlook.capacity(mode, due.distance))
    else panic("some deadline is missed")
  Shortfall {
    index,
    needed: dues[index].bytes,
    possible: outlook.capacity(mode, dues[index].distance),
  }
}

// What's possible is the most that could arrive in time, of all that's due by the deadline.
fn shortfall_at_speeds(outlook: Outlook, mode: Mode, shared: Sharing) -> Shortfall {
  supply = sharing.supply_in(outlook, mode)
  distance = shared.loads[shared.count_short(supply) - 1].distance
  index = shared.loads.find_last_where(load => load.distance == distance) else never
  needed = shared.loads[..index + 1].sum(load => load.bytes)
  Shortfall { index, needed, possible: needed - shared.excess(supply) }
}
