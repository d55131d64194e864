import ./small_worlds { World, small_peak }

test "the plan meets its deadlines exactly when some schedule does" (world: World) {
  if not world.is_possible() { return }
  expect world.outlook().meets(world.dues()) == world.has_schedule()
}

test "the chosen mode keeps every deadline that could be met" (world: World) {
  outlook = world.outlook()
  dues = world.dues()
  if not outlook.meets(dues) or world.used + world.reach > small_peak { return }
  expect dues.all(due => outlook.meets_in(outlook.choose_mode(dues), due))
}

// The ceiling is 10 and the peak is 100, with five free intervals.
fn mode_for(bytes: Size, later: Size, reach: Size = 100) -> Mode {
  budget = Budget { ceiling: 10, free: 5, spent: [] }
  outlook = Outlook { peak: 100, used: 0, reach, this_month: budget, next_month: budget }
  outlook.choose_mode([Due { bytes, distance: Distance { this_month: later, next_month: 0 } }])
}

test "bursts start once half of the later intervals would be needed" {
  expect mode_for(10, later: 0) == :ordinary
  expect mode_for(11, later: 0) == :burst
  expect mode_for(10 + 2 * 100 + 2 * 10, later: 4) == :ordinary
  expect mode_for(10 + 2 * 100 + 2 * 10 + 1, later: 4) == :burst
}

test "an interval that's partly lost is spent only if the later ones aren't enough" {
  expect mode_for(10 + 4 * 100, later: 4, reach: 50) == :ordinary
  expect mode_for(10 + 4 * 100 + 1, later: 4, reach: 50) == :burst
}
