# Reviews

## 2027-01-09, of 9341a45
I read the code and ran the built server. Two bugs turned up, both beside an order that has no slack and has lost some time.

These showed nothing wrong:
- 42 random runs of orders, closes and speeds, each ending in a kill. Every punctual site met its deadline, and BILL agreed with INTERVALS and WHY.
- A kill during a burst, a journal cut short (exit code 4), and 3,000 open orders after a minute's outage.
- Odd numbers, months and deadlines, an empty bundle, a link, a pipe, a folder, a replaced file and another site's order.

I didn't run the built server across a month's end.

Each case below starts on fresh data, with `--link 20000000 --ceiling 2000000 --free 3 --price 5000 --interval 10`, so the ceiling starts at 20,000,000 an interval, or 80,000 cents. Times run from the start of an interval. An MB is 1,000,000 bytes.

### Bug 1: a CLOSE gives back nothing while a slow site is behind
1. At 0 s, west orders 530 MB due at 30 s, which raises nothing. It sets no speed, starts its GET and reads at 12 MB a second.
2. At 0 s, east orders 400 MB due at 60 s, which raises the ceiling to 130,040,000. It never fetches.
3. At 6 s, west's lost time has taken the ceiling to about 133,000,000, and ORDERS shows it a partial reservation of about 439 MB. East closes its order.

**The right answer** is `ceiling=20000000 projected_cents=80000`, and a `cause=close` line in WHY. A CLOSE brings the ceiling down to the lowest that meets the reservations that are left. West's is the only one, and its three intervals can all be free ones, so a higher ceiling can't bring it a byte more. If west reads at full speed, the same CLOSE does give that answer.

**The program** replied `OK`, added no line and left `ceiling=133172299 projected_cents=532690`. From 31 s north fetched 900 MB that was due in an hour. That filled the raise, and BILL showed `cents=532690`, which a later CLOSE couldn't undo. So the owner pays over six times the bill, for an order that's gone.

- It's the same with 300-second intervals. West orders 15,900 MB due at 900 s and reads at 5 MB a second. East orders 12,000 MB due at 1,800 s and closes at 80 s, which left `projected_cents=533331`.
- Next month's raise stays too, though nothing is due then. In step 2, east orders a sparse file of 15,000,000 MB due at the end of next month, and closes it at 8 s. Next month was left at `projected_cents=183232`, and not 80,000.

### Bug 2: an order that fits gets `ERR late` while another site is behind
West orders and reads as in step 1 above. At 6 s, east orders 30 MB due at 60 s. It's east's only order.

**The right answer** is `OK`, with no raise. West's reservation ends at 30 s, and the three intervals after that carry 60 MB under the ceiling. NOTES.md says that any deadline that can be met beside those already accepted is accepted. An order of 400 MB due at 60 s fits too, with a raise.

**The program** replied `ERR late` to both, and again at 7, 8, 14, 16 and 25 s. At 31 s, once west's deadline had passed, it accepted the 400 MB, with far less time left. So one slow site can have other sites told that their deadlines can't be met.

- West needn't fetch at all. If it orders 539 MB due at 30 s and does nothing, east's 30 MB gets `ERR late` at 0.6 s, and `OK` at 1.5 s.
- West needn't be slower than it said. It sets `SPEED 3000000`, orders 80 MB due at 30 s, and reads at that speed from 2 s. East's 500 MB due at 60 s was accepted at 4.6 s and closed, got `ERR late` at 9 s, and was accepted again at 14.6 s.

### For the owner to decide
README.md or NOTES.md names each of these, so they aren't counted as bugs. I tried them with `--interval 1`.

- **One site can set the whole month's bill without fetching a byte.** While north fetched in no hurry, east ordered 170 MB due at 10 s, moved the deadline to an hour's time and closed at 4.5 s. The month cost 665,334 cents, and not 80,000. Only `--max-ceiling` limits that, and it's off by default. Should it be required?
- **Even a quick CLOSE can spend a free interval.** Beside the same download, east closed such an order after a quarter of an interval, four times. The first three each spent a free interval, whose rest then ran at full speed for an order that was due in an hour. The fourth left the month at 175,773 cents. Should a raise wait for its order's GET before other traffic may use it?
- **A site can grow WHY without limit.** Ordering and closing in a loop added 26,830 saved lines in five seconds.
- **A write through a memory mapping can go unnoticed.** After one, a second GET of the same order was sent the new byte, with a good hash. A site that resumes would get a mix of two versions, with no warning.
