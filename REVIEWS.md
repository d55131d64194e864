# Reviews
Bugs 1 to 5 have since been fixed. The owner has left each review's questions as the program has them.

## 2027-01-09, of 9341a45
I read the code and ran the built server. Two bugs turned up, both beside an order that has no slack and has lost some time.

These showed nothing wrong:
- 42 random runs of orders, closes and speeds, each ending in a kill. Every punctual site met its deadline, and BILL agreed with INTERVALS and WHY.
- A kill during a burst, a journal cut short (exit code 4), and 3,000 open orders after a minute's outage.
- Odd numbers, months and deadlines, an empty bundle, a link, a pipe, a folder, a replaced file and another site's order.

I didn't run the built server across a month's end.

Each case below starts on fresh data, with `--link 20000000 --ceiling 2000000 --free 3 --price 5000 --interval 10`, so the ceiling starts at 20,000,000 an interval, or 80,000 cents. Times run from the start of an interval. An MB is 1,000,000 bytes.

### Bug 1: a CLOSE gives back nothing while a slow site is behind
1. At 0 s, west orders 530 MB due at 30 s, which raises nothing. It sets no speed, starts its GET and reads at 12 MB a second.
2. At 0 s, east orders 400 MB due at 60 s, which raises the ceiling to 130,040,000. It never fetches.
3. At 6 s, west's lost time has taken the ceiling to about 133,000,000, and ORDERS shows it a partial reservation of about 439 MB. East closes its order.

**The right answer** is `ceiling=20000000 projected_cents=80000`, and a `cause=close` line in WHY. A CLOSE brings the ceiling down to the lowest that meets the reservations that are left. West's is the only one, and its three intervals can all be free ones, so a higher ceiling can't bring it a byte more. If west reads at full speed, the same CLOSE does give that answer.

**The program** replied `OK`, added no line and left `ceiling=133172299 projected_cents=532690`. From 31 s north fetched 900 MB that was due in an hour. That filled the raise, and BILL showed `cents=532690`, which a later CLOSE couldn't undo. So the owner pays over six times the bill, for an order that's gone.

- It's the same with 300-second intervals. West orders 15,900 MB due at 900 s and reads at 5 MB a second. East orders 12,000 MB due at 1,800 s and closes at 80 s, which left `projected_cents=533331`.
- Next month's raise stays too, though nothing is due then. In step 2, east orders a sparse file of 15,000,000 MB due at the end of next month, and closes it at 8 s. Next month was left at `projected_cents=183232`, and not 80,000.

### Bug 2: an order that fits gets `ERR late` while another site is behind
West orders and reads as in step 1 above. At 6 s, east orders 30 MB due at 60 s. It's east's only order.

**The right answer** is `OK`, with no raise. West's reservation ends at 30 s, and the three intervals after that carry 60 MB under the ceiling. NOTES.md says that any deadline that can be met beside those already accepted is accepted. An order of 400 MB due at 60 s fits too, with a raise.

**The program** replied `ERR late` to both, and again at 7, 8, 14, 16 and 25 s. At 31 s, once west's deadline had passed, it accepted the 400 MB, with far less time left. So one slow site can have other sites told that their deadlines can't be met.

- West needn't fetch at all. If it orders 539 MB due at 30 s and does nothing, east's 30 MB gets `ERR late` at 0.6 s, and `OK` at 1.5 s.
- West needn't be slower than it said. It sets `SPEED 3000000`, orders 80 MB due at 30 s, and reads at that speed from 2 s. East's 500 MB due at 60 s was accepted at 4.6 s and closed, got `ERR late` at 9 s, and was accepted again at 14.6 s.

### For the owner to decide
README.md or NOTES.md names each of these, so they aren't counted as bugs. I tried them with `--interval 1`.

- **One site can set the whole month's bill without fetching a byte.** While north fetched in no hurry, east ordered 170 MB due at 10 s, moved the deadline to an hour's time and closed at 4.5 s. The month cost 665,334 cents, and not 80,000. Only `--max-ceiling` limits that, and it's off by default. Should it be required?
- **Even a quick CLOSE can spend a free interval.** Beside the same download, east closed such an order after a quarter of an interval, four times. The first three each spent a free interval, whose rest then ran at full speed for an order that was due in an hour. The fourth left the month at 175,773 cents. Should a raise wait for its order's GET before other traffic may use it?
- **A site can grow WHY without limit.** Ordering and closing in a loop added 26,830 saved lines in five seconds.
- **A write through a memory mapping can go unnoticed.** After one, a second GET of the same order was sent the new byte, with a good hash. A site that resumes would get a mix of two versions, with no warning.

## 2027-01-09, of 5869aa6
The code is the same as in the review above, so I looked where that one didn't, and didn't retry its two bugs. I ran the built server, and reached the end of January by shifting the date that its process saw. Three more bugs turned up, one on a fast link and two at a month's end.

These showed nothing wrong:
- 160 random runs, about half of them across a month's end. Punctual sites ran beside ones that nibble, lag, start late, connect twice, resend, change speed, or order and close in a loop. No punctual site missed its deadline, and BILL agreed with INTERVALS and WHY.
- 64 runs of up to 12 punctual sites across a month's end, most with speeds, and four of them with 300-second intervals. None missed a deadline or needed a raise for lost time.
- The ticket's case 7, and data from the build before falls, whose raises were given back.
- SIGTERM during a download, a disk that refuses writes and then recovers, and a second server on the same data (exit code 3). With each data file removed, emptied or one bit off, it either had every byte or wouldn't start (exit code 4).
- Strangers, requests sent behind an 80-second GET, a site that reads 10 KB a second, and orders fetched one after another.
- Up to about 2,000 orders over two months, from sites with speeds. The slowest ORDER or CLOSE took about a second.

Each case below starts on fresh data. Unless it says otherwise, it has `--link 20000000 --ceiling 2000000 --free 3 --price 5000 --interval 1`, so a month starts at 80,000 cents. Times run from the start of an interval.

### Bug 3: on a 10-gigabit link, a punctual site misses its deadline and the bill doubles
Start with `--link 1250000000 --ceiling 125000000 --free 3 --price 50 --interval 10`. At 0 s, the only site orders a sparse file of 40,000 MB due at 100 s, and gets `OK` with no raise. It sends its GET at once and throws the bytes away as they come, which takes it 5 s of processor time in all.

**The right answer** is the whole bundle by 100 s for 50,000 cents, by rule 5, or else an ORDER that's refused or raised for at the start.

**The program** carried 6,200 to 9,700 MB in each burst, where its plan counts on 11,250 MB. In one run the bundle came at 122.6 s, and the month cost 101,688 cents. In another it came at 99 s, and the month cost 168,453. WHY had 2,085 and 10,135 lines, and those that I read blame the site, with `cause=behind`.

- With `--link 3125000000`, an order of 80,000 MB was accepted, and 29,926 MB had come by its deadline. All three free intervals were spent.
- It depends on the machine, which had four cores. Four downloads that shared the 10-gigabit link, with 2-second intervals, were on time.
- README.md gives the speed of one download. It doesn't say that `--link` has to be under that, and the server gives no warning.

### Bug 4: a month's free intervals expire unused, while next month's are spent in their place
January ends at 8 s.
1. At 0 s, east orders 80 MB due at 16 s, which takes three bursts and no raise. It fetches the bundle at once, and then closes it.
2. At 17 s, west orders 60 MB due at 27 s, fetches it and closes it.

**The right answer** is 80,000 cents for February. East was fetching through January's last eight intervals, and three of those could have been bursts at no cost to anyone. February's three would then have carried west's order with no raise.

**The program** held all eight at 2 MB, and January ended with `free=3 spent=0`. It gave east February's three instead, so west's order got a raise with `free_left=0`, and February cost 240,000 cents. It's the same with 10-second intervals, and ten times the sizes and times.

This follows NOTES.md's line on putting off a burst, and breaks no numbered rule. I count it because an owner gains nothing by saving a free interval that's about to expire.

### Bug 5: after a change of price, a raise goes to the month where it costs more
Start with `--free 0`. January ends at 10 s.
1. At 0 s, east orders a byte, fetches it and closes it, which saves January's price.
2. The server is started again with `--price 10000`, which applies from February.
3. At 1 s, east orders 48 MB due at 20 s, and fetches it.

**The right answer** is to raise January's ceiling to 3,111,112, which adds 44,445 cents. NOTES.md says that the raise goes to this month, next month or both, "whichever adds least".

**The program** raised February's to 3,000,000, with `added_cents=80000`, and February was billed at that.

### For the owner to decide
README.md or NOTES.md names each of these, or has a rule that allows it, so they aren't counted as bugs.

- **An order that can never be sent still raises the bill.** East ordered 60 MB due at 10 s. After a `chmod` of its bundle, its GET got `ERR changed`. West's 60 MB due at 10 s, which fits by itself, was then judged beside it, and the month cost 377,143 cents. Removing the file does the same. Should such an order lose its reservation?
- **A site that's slower than the ceiling raises it, and gains nothing.** East set no speed, ordered 100 MB due at 30 s and read 1 MB a second. That made 38 raises, which north's unhurried download filled, and the month cost 464,877 cents.
- **A short break can cost a site all of its reservation.** With `--free 0 --max-ceiling 2000000`, east ordered 60 MB due at 30 s, and was away from 2.2 to 3.3 s. West's 50 MB for the same deadline, refused before, was accepted at 3.2 s. East lost under 2 MB by being away, but had its bundle at 55.5 s.
- **A few late bytes can wait for the whole of another download.** West's 10 KB was due at 1 s, and its GET came at 1.5 s. It waited until 28.3 s, behind east's 80 MB due at 30 s. With a deadline that's weeks away, the same rule would have it wait for weeks, unless it orders again.
- **Listings aren't paced or counted.** One connection that kept asking for a WHY of 1,000 lines was sent 436 MB a second, while BILL showed `level=0`. The carrier would count those bytes, so any site can take the real bill past `--max-ceiling`.
- **A clock that's set back has the plan count on intervals that are already full.** I restarted the server 8 s earlier, after a download had filled those intervals. An order of 60 MB due in 7 s was accepted with no raise. It came 9.7 s late, and February cost 200,000 cents.
- **`--data` may be the same folder as `--bundles`.** The server starts, and a site can then order the store's files. I fetched three of the four, and the journal got `ERR changed`.

## 2027-01-09, while fixing those five
These are still open. I ran three plays of src/turns.tests with 24,000 seeds each, with `free` as `seed % 4` and `cap` as `Cap.all[seed / 4 % 3]`. In at least 19 of the 72,000 runs, a punctual site lost some or all of a reservation, or caused a small raise. Before the fixes it was at least 18, many with the same seeds. I saw three kinds, and didn't look for them on the built server.

- **Just after a restart,** which forgets who had lagged: `play_any_sites` with 22253, 27127, 30566 and 32137.
- **A site keeps moving the deadline of another order of its own:** `play_any_sites` with 23951, 29349 and 34929.
- **A site with no speed takes pieces no faster than the link,** often for two orders on one line, and so asks late for the next: `play_any_sites` with 24945 and 33786, `play_beside_laggard` with 22953, 28210, 35181 and 36911, and `play_mistake` with 23562.

In src/orders.tests, the test of a crowd with seed 8815, `free` 0 and `:any_raises` sends one piece ahead of late bytes that should have come first. That was so before the fixes too.
