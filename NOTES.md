# Notes

## Open questions
SPEC.md is a brief, so these are decisions that the owner may want to change.

- **Should a raise stay once its order is closed?** It does. Any one site can raise the ceiling with an order, and then close it without fetching a byte. One that keeps moving a sizable order into the current interval can do that again and again, since each time its own bytes need the room. So set `--max-ceiling`.
- **Who pays for a slow site?** The plan assumes that a site can take the link's full speed. One that can't, or that starts late, falls behind, and its deadline then raises the ceiling like any other, up to `--max-ceiling`. WHY names it. It may still miss its deadline, with the projected bill raised for nothing. The other choice would be to raise nothing for it.
- **Should several sites together be able to hold up the line?** Each site gets one wait for an unfetched order in every interval, whoever is behind. Several that took turns, back to back, could cost a deadline that has no slack up to an eightieth of an interval each, and so a small raise. The other choice would be to deny such waits to sites that have done nothing wrong.

## What must always hold
1. The billing level that I'm shown is exactly what sorting the month's recorded intervals gives, and every resend is in them.
2. No more intervals go over the ceiling than the carrier ignores.
3. The ceiling is raised only when the accepted deadlines can't be met with the free intervals that are left, and every raise is explained.
4. A restart, a crash or a power cut never forgets bytes that were sent, so it never forgets a spent interval.
5. If my deadline was accepted and I keep fetching at the pace that I'm offered, my bundle arrives in time, whatever other sites order.
6. No free interval is spent while the ceiling alone would meet the deadlines.
7. The pieces that I get, across any number of resumes, make up the bundle that I ordered.
8. If I fall behind and then keep fetching, I'm sent all that still fits before my deadline.
9. Helping a late order never costs a punctual site its deadline.
10. Orders that a site doesn't fetch can't raise my ceiling by keeping other sites waiting.

## Other rules
- Months and intervals are in UTC, by the machine's clock.
- The projected bill is the price of the month's ceiling, which is the most that the month can cost as things stand. So it rises exactly when the ceiling does, and a quiet month ends up cheaper.
- Only the bytes of pieces are counted, in the interval in which they're released. The carrier also counts TCP's headers and retransmissions and the protocol's own lines, so choose a ceiling a few percent under the level that you mean to pay for. A site that stops reading can also carry a few megabytes into a later interval, where the carrier counts them.
- A piece that's recorded and then lost, as in a crash or a dropped connection, stays recorded.
- An interval is spent if it's over the month's ceiling. So a raise gives back any that it now covers.
- A raise leaves no slack. So behind dozens of slow sites, or if the server stalls for over an eightieth of an interval, a punctual site can lose a few pieces to a later deadline, which costs a small raise or, at `--max-ceiling`, its reservation.
- A ceiling never comes down within its month, even if the order that raised it is closed.
- A month's ceiling, price and number of free intervals are saved with its first order, piece or raise, and new options apply only to later months. The server won't start with a different `--interval` from its records'.
- Any deadline that the link can meet beside those already accepted is accepted, even if that raises the ceiling.
- A deadline counts only the whole intervals that end by it, so even a byte that's due before this one ends gets `ERR late`.
- A deadline can't be after the end of next month. One that's in next month raises this month's ceiling, next month's or both to one level, whichever adds least.
- A deadline in next month doesn't fix that month's terms, unless it raises that month's ceiling. So a restart with a lower `--ceiling` or `--free` can cost it a raise or its reservation, as a lower `--link` can for any order.
- The earliest deadline is served first, and what it leaves goes to the next. An order whose GET is waiting isn't overtaken by a later one. A site that's still taking a piece when its next is due keeps its turn for an eightieth of an interval, or less if earlier deadlines are being fetched too. Traffic uses the whole ceiling even when no deadline is near.
- When an order is placed whose deadline depends on the current interval, later deadlines wait up to an eightieth of an interval for its GET. Other orders hold nobody up.
- Once a site has had such a wait, its further orders in that interval get one only while no piece is overdue, until its GET of the first has caught up with the pace or finished. One that gets none is still accepted, but may lose a few pieces before its GET arrives, which can cost a small raise. If even `--max-ceiling` wouldn't make up for them, it gets `ERR late`. No site is limited in how often it orders.
- A burst is put off until half of the intervals before a deadline would have to be bursts. Once an interval is over the ceiling, every order may use the rest of it.
- Until it falls behind, an order that nobody fetches counts like any other. So a site with an earlier deadline may spend a free interval to leave room for it.
- A plan doesn't count on the part of the current interval that has already been paced out at the ceiling, or on any of it once a waiting site has found the ceiling used up.
- An order that has fallen behind keeps what still fits while it's being fetched, or for the eightieth of an interval in which an urgent order's GET is expected. If nobody is fetching it, or its site is over an eightieth of an interval late in asking for a piece, it loses its reservation, and ORDERS shows `reserved=0` once the plan has next been reviewed. Its room goes to whoever asks first. To get a new promise, send its ORDER again, with the same deadline or another. An ORDER is promised in full, which may raise the ceiling, or refused, and after `ERR late` the order stays open as it was.
- A GET reserves all that its order has yet to be sent, and any resend, as a new order would. If even a raise can't make room, it reserves as much as fits before its deadline, under the ceiling as it stands and the free intervals that are left, beside every other reservation. That *partial* reservation has its place in the line, may start bursts and shows in ORDERS. Time that's lost later comes out of the partial reservations before any full one.
- Bytes that a GET wants and has no reservation for, before or after its deadline, go ahead of orders with later deadlines, for as long as the ceiling alone would still meet each of those with one whole interval to spare. They wait behind the last order that has no such interval, and all that are due before it. Among themselves they go earliest deadline first, and they start no burst or raise.
- A GET can't start past the bytes that the order has been sent.
- A bundle is a plain file, and not a link, whose name has up to 200 letters, digits, dots, dashes and underscores, and doesn't start with a dot. If its size, inode, time or status time changes, its orders get `ERR changed`, and have to be closed and placed again. A GET that's under way when its file is removed, or replaced by a rename, finishes with the old file, unless that still has another name.
- A change of mode or owner, or a new hard link, moves a file's status time (ctime), so it ends the bundle's orders too. Writes through a memory mapping can go unnoticed, and so can a rewrite within a tick of the disk's clock.
- The `--bundles` folder is opened once, so a new folder that's put in its place isn't seen until a restart.
- An order lasts until it's closed, and a site can have 100. Every site can read BILL, INTERVALS and WHY.
- The server closes a connection after a line that isn't a command or is over 1,024 bytes, and after a minute's silence between requests. A site that closes its sending side while a GET waits is taken to have left.
