import ./calendar { Distance }
import ./plan { Budget }

// One site takes 27 an interval, and the ceiling is 20. So each burst adds 7.
fn course_for(bytes: Size, later: Size, guess: Size = 0) -> Course {
  budget = Budget { ceiling: 20, free: 5, spent: [] }
  outlook = Outlook { peak: 180, used: 0, reach: 180, this_month: budget, next_month: budget }
  load = Load { site: 0, bytes, distance: Distance { this_month: later, next_month: 0 } }
  Sharing { limits: [Limit { peak: 27, reach: 27 }], loads: [load] }.choose_course(outlook, guess)
}

test "a course counts on the fewest bursts that will do, whatever the guess" {
  (bursts, guess) = (each(0..=5), each(0..=7))
  expect course_for(12 * 20 + 7 * bursts, later: 11, guess: guess).bursts == bursts
  expect course_for(12 * 20 + 7 * bursts - 6, later: 11, guess: guess).bursts == bursts
}

test "a slow site's bursts start once half of the later intervals would be needed" {
  expect course_for(5 * 20 + 2 * 7, later: 4).mode == :ordinary
  expect course_for(5 * 20 + 2 * 7 + 1, later: 4).mode == :burst
}
