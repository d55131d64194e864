# Notes
README.md explains the words, and has the rules that aren't here. There are no open questions.

## What must always hold
1. The billing level that I'm shown is exactly what sorting the month's recorded intervals gives, and every resend is in them.
2. No more intervals go over the ceiling than the carrier ignores.
3. The ceiling is raised only when no way of sharing the intervals, within the sites' speeds and the free intervals that are left, meets the accepted deadlines.
4. A restart, a crash or a power cut never forgets bytes that were sent, so it never forgets a spent interval.
5. If my deadline was accepted and I keep fetching at my speed, or at the pace that I'm offered if I have none, my bundle arrives in time. That's so whatever other sites order, whatever speeds they set, and however their late orders are helped.
6. No free interval is spent while the ceilings alone would meet the deadlines at the sites' speeds.
7. The pieces that I get, across any number of resumes, make up the bundle that I ordered.
8. If I fall behind and then keep fetching, I'm sent all that still fits before my deadline.
9. Orders that a site doesn't fetch can't raise my ceiling by keeping other sites waiting.
10. I'm never sent more in an interval than my speed allows.
11. My ceiling is never under the one that its month started with.
12. WHY explains every change in my projected bill, up or down.
13. An order that fits is accepted, even if that takes a raise, and a CLOSE gives back what it can, whoever else is behind.

## Months and records
- Months and intervals are in UTC, by the machine's clock.
- A piece is counted in the interval in which it's released, and stays counted if it's then lost, as in a crash or a dropped connection. A site that stops reading can carry a few megabytes into a later interval, where the carrier counts them.
- A month's starting ceiling, price and number of free intervals are saved with its first order, piece or raise, and new options apply only to later months. A deadline in next month doesn't save that month's, unless it raises its ceiling. So a restart with a lower `--ceiling` or `--free` can cost that order a raise or its reservation, as a lower `--link` or `--max-speed` can for any order.

## Orders
- A deadline counts only the whole intervals that end by it, so even a byte that's due before this one ends gets `ERR late`.
- An order lasts until it's closed. An ORDER is promised in full or refused, and after `ERR late` an open order stays as it was.
- Neither a new promise that depends on the current interval, nor a fall while a site is fetching or has just ordered, counts on time that has gone unused in that interval. Orders that are behind keep as much of it as their reservations need, so they cause no refusal or raise, and a raise that helps them leaves them needing less. Up to a tenth of an interval could still be made up, so a ceiling can end up higher, or an order be refused, by up to that tenth's bytes.
- A plan doesn't count on the part of the current interval that has already been paced out at the ceiling, or on any of it once a waiting site has found the ceiling used up.

## Raises and falls
- For a deadline in next month, this month's ceiling, next month's or both are raised to one level. A fall takes this month's as far as it goes and then next month's, or the other way round, or both toward the lowest common level that will do and then further as in the first. Each takes the way that leaves the fewest projected cents, at each month's price. Ties go to the lower sum of ceilings, and then to the first of those ways. Some other pair of ceilings can be cheaper still.
- After each CLOSE, a raised ceiling falls to the lowest that meets the reservations that are left, full or partial, judged as for a raise. It doesn't matter which order caused the raise. An order that has fallen behind while nobody fetches it keeps no ceiling up, though its GET or a later order may raise it again. The level so far, which it can't go under, counts the current interval.
- The projected bill is the most that the month can cost as things stand, so a quiet month ends up cheaper.
- A raise gives back any spent interval that it now covers, and a fall spends any that it uncovers. So after a fall, a later order may need a raise that those would have saved.
- A raise or a fall leaves no slack. So behind dozens of slow sites, or if the server stalls for over an eightieth of an interval, a punctual site can lose a few pieces to a later deadline, which costs a small raise or, at `--max-ceiling`, its reservation.

## Bursts
- A burst is put off until half of the intervals before a deadline would have to be bursts. This month's free intervals go before next month's, so for a deadline in next month it's also only put off until half of this month's remaining intervals would have to be. An interval that's partly lost is spent if a free one would otherwise expire while next month's are needed.
- Once an interval is over the ceiling, every order may use the rest of it.
- Until it falls behind, an order that nobody fetches counts like any other. So a site with an earlier deadline may spend a free interval to leave room for it.

## Taking turns
- The earliest deadline is served first, and what it leaves goes to the next. A later one is served beside it, or ahead of it, only as far as the sites' speeds need that. Traffic uses the whole ceiling even when no deadline is near.
- An order whose GET is waiting isn't overtaken by a later one. A site that's still taking a piece when its next is due keeps its turn for an eightieth of an interval, or less if earlier deadlines are being fetched too.
- When an ORDER or a fall makes an order depend on the current interval while its GET may be on the way, the line is *held*: later deadlines wait up to an eightieth of an interval for that GET. Other orders hold nobody up.
- Each site gets one hold in every interval, whoever is behind. So several that take turns can cost a deadline that has no slack up to an eightieth of an interval each, and a small raise.
- No site is limited in how often it orders. But its further orders in that interval get a hold only while no piece is overdue, until its GET of the first has caught up with the pacer or finished. One that gets none is still accepted, but may lose a few pieces before its GET arrives, which can cost a small raise. If even `--max-ceiling` wouldn't make up for them, it gets `ERR late`, unless the loss would be another order's anyway.

## Falling behind
- An order that has fallen behind keeps what still fits while it's being fetched, or for the eightieth of an interval in which an urgent order's GET is expected. If nobody is fetching it, or its site is over an eightieth of an interval late in asking for a piece, it loses its reservation, and its room goes to whoever asks first. ORDERS shows `reserved=0` once the plan has next been reviewed.
- A GET reserves all that its order has yet to be sent, and any resend, as a new order would. If even a raise can't make room, it gets a partial reservation of what fits beside all the others, under the ceiling as it stands and with the free intervals that are left. That has its place in the line, and may start bursts. Time that's lost later comes out of the partial reservations before any full one.
- Bytes that a GET wants and has no reservation for, before or after its deadline, go ahead of orders with later deadlines, for as long as the ceiling alone would still meet each of those with one whole interval to spare. They wait behind the last order that has no such interval, and all that are due before it. Among themselves they go earliest deadline first, and they start no burst or raise.

## Sites' speeds
- A site's limit for an interval is its speed times the interval's length. That counts resends, and whatever it was sent before a restart or a change of speed. Only its latest interval is counted, so a clock that's set back by over a minute can start its count again. Bytes that a build from before SPEED sent in the current interval count toward every site's.
- On a link that's faster than `--max-speed`, that's the speed of every site that sets none or a higher one, so all of these rules apply to every site. A speed that isn't under `--max-speed` is then always accepted, and raises nothing.
- An ORDER that the speed can't carry, beside the site's other reservations, gets `ERR late` and raises nothing. Nor is there a raise for a site that has fallen too far behind for its own speed. Partial reservations, and the interval that an order has to spare, allow for the speeds too.
- A site's own orders go earliest deadline first. A later one gets pieces only while the earlier ones are over an eightieth of an interval behind.
- A lower speed, or a first one, is accepted if every full reservation can still be met, with a raise if need be, for which WHY names one of the site's bundles. Otherwise nothing changes. It raises nothing to keep a partial reservation, so the site's own shrink to fit, and then other sites' if that isn't enough.
- While any site has a speed, these hold for every site:
  - A piece is about a fortieth of what the interval allows, and up to a tenth when it's overdue.
  - A plan counts on as few free intervals as will do, and on next month's only after all of this month's, even if a later deadline then has to go ahead of an earlier one. Once an order that's being fetched needs a burst, any order with a reservation may take the interval over the ceiling.
  - The room that an order needs is kept for it until its site is a tenth of an interval behind, and for that long after a restart. So a site that stalls can leave a little of an interval unused.
  - Among the partial reservations, and then among the full ones, lost time comes out of the orders whose sites have lagged most.

## Bundles and connections
- A bundle is a plain file, and not a link, whose name has up to 200 letters, digits, dots, dashes and underscores, and doesn't start with a dot.
- A bundle has changed if its size, inode, time or status time (ctime) has. Writes through a memory mapping can go unnoticed, and so can a rewrite within a tick of the disk's clock. A GET that's under way when its file is removed, or replaced by a rename, finishes with the old file, unless that still has another name.
- The `--bundles` folder is opened once, so a new folder that's put in its place isn't seen until a restart.
- Every site can read BILL, INTERVALS and WHY.
- The server closes a connection, with no reply, after a line of over 1,024 bytes or a minute's silence between requests. A site that closes its sending side while a GET waits is taken to have left.
