// Plans for orders whose sites have speeds.
//
// Serving the earliest deadline first isn't enough for those, since a slow site may have to start
// early. So each question is answered by trying a change, and seeing how much would then be late.
import ./cuts { Limit, Load, Stretch, Supply }
import ./plan { Due, Mode, Outlook }

// The orders in the line, and what their sites can take.
pub data Sharing { limits: List<Limit>, loads: List<Load> }

// What a plan has to meet. Where no site has a speed, it's enough to know what's due by when.
pub type Demand = on_link(List<Due>) | shared(Sharing)

pub fn Demand.is_met(self, outlook: Outlook) -> Bool {
  match self {
    :on_link(dues) => outlook.meets(dues)
    :shared(sharing) => sharing.is_met(outlook)
  }
}

// What the link carries in that mode, with every free interval that's left.
pub fn supply_in(outlook: Outlook, mode: Mode) -> Supply {
  require outlook.allows(mode)

  Outlook { peak, used, reach, this_month, next_month } = outlook
  Supply {
    now: if mode is :burst { reach } else { min(this_month.ceiling - used, reach) },
    peak,
    this_month: Stretch {
      ceiling: this_month.ceiling,
      bursts: this_month.free_left() - Int(mode is :burst),
    },
    next_month: Stretch { ceiling: next_month.ceiling, bursts: next_month.free_left() },
  }
}

fn supplies(outlook: Outlook) -> List<Supply> {
  Mode.all.filter(mode => outlook.allows(mode)).map(mode => supply_in(outlook, mode))
}

pub fn Sharing.excess(self, supply: Supply) -> Size { cuts.excess(@limits, @loads, supply) }

fn Sharing.fits(self, supply: Supply) -> Bool { @excess(supply) == 0 }

pub fn Sharing.is_met(self, outlook: Outlook) -> Bool {
  supplies(outlook).any(supply => @fits(supply))
}

// Returns how much of one order's bytes fits beside all the others, which have to fit without it.
pub fn Sharing.room_for(self, outlook: Outlook, index: Size) -> Size {
  var others = copy self
  others.loads[index].bytes = 0
  late = supplies(outlook).filter(supply => others.fits(supply)).map(supply => @excess(supply))
  @loads[index].bytes - (late.min() else panic("the others fit"))
}

// Returns how much of each reservation can still be met. `full` and `partial` are their places in
// the line, with the most deserving first. The full ones are judged by themselves, and then those
// that didn't fit share what's left with the partial ones.
pub fn Sharing.cut_to_fit(self, outlook: Outlook, full: [Size], partial: [Size]) -> List<Size> {
  var kept = Sharing { ..self, loads: @loads.map(load => Load { ..load, bytes: 0 }) }
  left_out = kept.add_those_that_fit(outlook, self, full)
  for index in partial + left_out {
    kept.loads[index].bytes = @loads[index].bytes
    kept.loads[index].bytes = kept.room_for(outlook, index)
  }

  kept.loads.map(load => load.bytes)
}

// Adds each of those orders in turn if all of it fits, and returns the others. Few are left out, so
// it tries many at once.
fn Sharing.add_those_that_fit(
  edit self,
  outlook: Outlook,
  all: Sharing,
  places: [Size],
) -> List<Size> {
  for index in places { @loads[index].bytes = all.loads[index].bytes }
  if @is_met(outlook) { return [] }

  for index in places { @loads[index].bytes = 0 }
  if places.size <= 1 { return copy places }
  half = places.size / 2
  left_out = @add_those_that_fit(outlook, all, places[..half])
  left_out + @add_those_that_fit(outlook, all, places[half..])
}

// The length of the shortest front of the line that leaves as much late as the whole of it does.
pub fn Sharing.count_short(self, supply: Supply) -> Size {
  late = @excess(supply)
  if late == 0 { return 0 }
  least(@loads.size, count => cuts.excess(@limits, @loads[..count], supply) == late)
}

// The least number up to `most` that passes the test, given that `most` and any larger one do.
fn least(most: Size, passes: fn(Size) -> Bool) -> Size {
  var low: Size = 0, high = most
  while low < high {
    middle = low + (high - low) / 2
    if passes(middle) { high = middle } else { low = middle + 1 }
  }

  high
}
