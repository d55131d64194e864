# Notes

## What must always hold
1. The billing level that I'm shown is exactly what sorting the month's recorded intervals gives, and every resend is in them.
2. No more intervals go over the ceiling than the carrier ignores.
3. The ceiling is raised only when no way of sharing the intervals, within the sites' speeds and the free intervals that are left, meets the accepted deadlines.
4. A restart, a crash or a power cut never forgets bytes that were sent, so it never forgets a spent interval.
5. If my deadline was accepted and I keep fetching at my speed, or at the pace that I'm offered if I have none, my bundle arrives in time. That's so whatever other sites order, whatever speeds they set, and however their late orders are helped.
6. No free interval is spent while the ceilings alone would meet the deadlines at the sites' speeds.
7. The pieces that I get, across any number of resumes, make up the bundle that I ordered.
8. If I fall behind and then keep fetching, I'm sent all that still fits before my deadline.
9. Orders that a site doesn't fetch can't raise my ceiling by keeping other sites waiting.
10. I'm never sent more in an interval than my speed allows.
11. My ceiling is never under the one that its month started with.
12. WHY explains every change in my projected bill, up or down.
13. An order that fits is accepted, even if that takes a raise, and a CLOSE gives back what it can, whoever else is behind.

## Other rules
- Months and intervals are in UTC, by the machine's clock.
- The projected bill is the price of the month's ceiling, which is the most that the month can cost as things stand. So it moves exactly when the ceiling does, and a quiet month ends up cheaper.
- Only the bytes of pieces are counted, in the interval in which they're released. The carrier also counts TCP's headers and retransmissions and the protocol's own lines, so choose a ceiling a few percent under the level that you mean to pay for. A site that stops reading can also carry a few megabytes into a later interval, where the carrier counts them.
- A piece that's recorded and then lost, as in a crash or a dropped connection, stays recorded.
- An interval is spent if it's over the month's ceiling. So a raise gives back any that it now covers, and a fall spends any that it uncovers.
- A raise or a fall leaves no slack. So behind dozens of slow sites, or if the server stalls for over an eightieth of an interval, a punctual site can lose a few pieces to a later deadline, which costs a small raise or, at `--max-ceiling`, its reservation.
- Any one site can raise the ceiling with an order that it never fetches, and keep it up until ordinary traffic has filled it. Only `--max-ceiling` limits that.
- A site that sets no speed is planned for at the link's, or at `--max-speed` if that's lower. One that's slower than its plan, or starts late, falls behind, and its deadline then raises the ceiling like any other, up to `--max-ceiling`. WHY names it, and it may still miss its deadline.
- A month's ceiling, price and number of free intervals are saved with its first order, piece or raise, and new options apply only to later months. That's the ceiling that it started with, and WHY accounts for its projected bill from then on. The server won't start with a different `--interval` from its records'.
- A new promise can't count on time that has gone unused in the current interval, if it depends on that interval. Orders that are behind keep as much of that time as their reservations need, so they cause no refusal or raise. A raise that helps them too leaves them needing less of it. Up to a tenth of an interval could still be made up, so a ceiling can end up higher, or an order be refused, by up to that tenth's bytes.
- A deadline counts only the whole intervals that end by it, so even a byte that's due before this one ends gets `ERR late`.
- A deadline can't be after the end of next month. One that's in next month raises this month's ceiling, next month's or both to one level, whichever adds fewest cents at each month's price. Ties go as for a fall.
- A deadline in next month doesn't fix that month's terms, unless it raises that month's ceiling. So a restart with a lower `--ceiling` or `--free` can cost it a raise or its reservation, as a lower `--link` or `--max-speed` can for any order.
- Unless sites' speeds need otherwise, the earliest deadline is served first, and what it leaves goes to the next. An order whose GET is waiting isn't overtaken by a later one. A site that's still taking a piece when its next is due keeps its turn for an eightieth of an interval, or less if earlier deadlines are being fetched too. Traffic uses the whole ceiling even when no deadline is near.
- When an order is placed whose deadline depends on the current interval, later deadlines wait up to an eightieth of an interval for its GET. Other orders hold nobody up.
- Each site gets one such wait in every interval, whoever is behind. So several that take turns can cost a deadline that has no slack up to an eightieth of an interval each, and a small raise.
- Once a site has had such a wait, its further orders in that interval get one only while no piece is overdue, until its GET of the first has caught up with the pace or finished. One that gets none is still accepted, but may lose a few pieces before its GET arrives, which can cost a small raise. If even `--max-ceiling` wouldn't make up for them, it gets `ERR late`, unless the loss would be another order's anyway. No site is limited in how often it orders.
- A burst is put off until half of the intervals before a deadline would have to be bursts. This month's free intervals go before next month's, so for a deadline in next month it's also only put off until half of this month's remaining intervals would have to be. An interval that's partly lost is spent if a free one would otherwise expire while next month's are needed. Once an interval is over the ceiling, every order may use the rest of it.
- Until it falls behind, an order that nobody fetches counts like any other. So a site with an earlier deadline may spend a free interval to leave room for it.
- A plan doesn't count on the part of the current interval that has already been paced out at the ceiling, or on any of it once a waiting site has found the ceiling used up.
- An order that has fallen behind keeps what still fits while it's being fetched, or for the eightieth of an interval in which an urgent order's GET is expected. If nobody is fetching it, or its site is over an eightieth of an interval late in asking for a piece, it loses its reservation, and ORDERS shows `reserved=0` once the plan has next been reviewed. Its room goes to whoever asks first. To get a new promise, send its ORDER again, with the same deadline or another. An ORDER is promised in full, which may raise the ceiling, or refused, and after `ERR late` the order stays open as it was.
- A GET reserves all that its order has yet to be sent, and any resend, as a new order would. If even a raise can't make room, it reserves as much as fits before its deadline, under the ceiling as it stands and the free intervals that are left, beside every other reservation. That *partial* reservation has its place in the line, may start bursts and shows in ORDERS. Time that's lost later comes out of the partial reservations before any full one.
- Bytes that a GET wants and has no reservation for, before or after its deadline, go ahead of orders with later deadlines, for as long as the ceiling alone would still meet each of those with one whole interval to spare. They wait behind the last order that has no such interval, and all that are due before it. Among themselves they go earliest deadline first, and they start no burst or raise.
- A GET can't start past the bytes that the order has been sent.
- A bundle is a plain file, and not a link, whose name has up to 200 letters, digits, dots, dashes and underscores, and doesn't start with a dot. If its size, inode, time or status time changes, its orders get `ERR changed`, and have to be closed and placed again. A GET that's under way when its file is removed, or replaced by a rename, finishes with the old file, unless that still has another name.
- A change of mode or owner, or a new hard link, moves a file's status time (ctime), so it ends the bundle's orders too. Writes through a memory mapping can go unnoticed, and so can a rewrite within a tick of the disk's clock.
- The `--bundles` folder is opened once, so a new folder that's put in its place isn't seen until a restart.
- An order lasts until it's closed, and a site can have 100. Every site can read BILL, INTERVALS and WHY.
- The server closes a connection after a line that isn't a command or is over 1,024 bytes, and after a minute's silence between requests. A site that closes its sending side while a GET waits is taken to have left.

## Giving back a raise
- After each CLOSE, a raised ceiling *falls* to the lowest at which the reservations that are left, full or partial, can still be met, judged as for a raise. It doesn't matter which order caused the raise. Nothing else lowers a ceiling, and a later order may raise it again.
- It leaves the lowest total of projected cents among three falls: this month's as far as it goes and then next month's, the other way round, or both toward the lowest common level that will do and then further as in the first. Ties go to the lower sum of ceilings, and then to the first of those. Past months stay as they are.
- It never falls under the one that its month started with, whatever the options are now.
- Nor does it fall under the month's level so far, which counts the current interval, since that would break rule 2. So a raise that traffic has filled for more intervals than are free is paid for.
- It may use up free intervals. Those that ordinary traffic filled under the raise count as spent once the ceiling is under them, so a later order may need a raise that they would have saved.
- The plan is reviewed first, so an order that has fallen behind while nobody fetches it keeps no ceiling up. Its GET may raise it again.
- If a site is fetching, or has just ordered, a fall doesn't count on time that has gone unused in the current interval, apart from any that an order which is behind already needs. And if it makes an order depend on that interval while its GET may be on the way, later deadlines wait for that GET as they would for a new order's.
- Each fall adds one line to its month's WHY, in order with the raises, which names the order that was closed. A CLOSE that lowers nothing adds none.

## Sites' speeds
- A site's speed covers all of its orders and connections, and lasts through restarts and new months. No piece takes its bytes in an interval past its speed times the interval's length, counting resends and whatever it was sent before a restart or a change of speed.
- On a link that's faster than `--max-speed`, that's the speed of every site that sets none or a higher one, so all of these rules apply to every site. SPEED still replies with what the site set, and one that isn't under `--max-speed` is always accepted and raises nothing. On other links the option does nothing.
- Plans count on nine tenths of a speed. An ORDER that the speed can't carry, beside the site's other reservations, gets `ERR late` and raises nothing. Nor is there a raise for a site that has fallen too far behind for its own speed.
- In WHY, `needed` is all that's due by the deadline, and `possible` is the most of that which could have arrived in time at the sites' speeds.
- A later deadline is served beside an earlier one, or ahead of it, only as far as the deadlines need that. Otherwise the earliest goes first, and what its site can't take goes to the next.
- A site's own orders go earliest deadline first. A later one gets pieces only while the earlier ones are over an eightieth of an interval behind.
- Partial reservations, and the interval that an order has to spare, allow for the speeds.
- While any site has a speed, these hold for every site:
  - A piece is about a fortieth of what the interval allows, and up to a tenth when it's overdue.
  - A plan counts on as few free intervals as will do, and on next month's only after all of this month's, even if a later deadline then has to go ahead of an earlier one. Once an order that's being fetched needs a burst, any order with a reservation may take the interval over the ceiling.
  - The room that an order needs is kept for it until its site is a tenth of an interval behind, and for that long after a restart. So a site that stalls can leave a little of an interval unused.
  - Lost time comes out of the orders whose sites have lagged most, with partial reservations still before full ones.
- Only a site's latest interval is counted toward its limit, so a clock that's set back by over a minute can start its count again. Bytes that a build from before SPEED sent in the current interval count toward every site's.
- A lower speed, or a first one, is accepted if every full reservation can still be met, with a raise if need be. WHY gives that as `cause=speed`, with one of the site's bundles. Otherwise it gets `ERR late`, and nothing changes. It raises nothing to keep a partial reservation, so the site's own shrink to fit, and then other sites' if that isn't enough. A higher speed, the same one or `none` is always accepted, and raises nothing.
