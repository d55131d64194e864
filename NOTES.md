# Notes

## Open questions
SPEC.md is a brief, so these are decisions that the owner may want to change.

- **What is the projected bill?** It's taken to be the price of the month's ceiling, which is the most that the month can cost as things stand. So it rises exactly when the ceiling does. A quiet month ends up cheaper.
- **Which bytes count?** The bytes of pieces, in the interval in which they're released. The carrier also counts TCP's headers and retransmissions and the protocol's own lines, which aren't recorded, so choose a ceiling a few percent under the level that you mean to pay for.
- **Which deadlines are accepted?** Any that the link can meet beside those already accepted, even if that raises the ceiling. The operator can bound that.

## What must always hold
1. The billing level that I'm shown is exactly what sorting the month's recorded intervals gives, and every resend is in them.
2. No more intervals go over the ceiling than the carrier ignores.
3. The ceiling is raised only when the accepted deadlines can't be met with the free intervals that are left, and every raise is explained.
4. A restart, a crash or a power cut never forgets bytes that were sent, so it never forgets a spent interval.
5. If my deadline was accepted and I keep fetching, my bundle arrives in time, whatever other sites order.
6. No free interval is spent while the ceiling alone would meet the deadlines.
7. The pieces that I get, across any number of resumes, make up the bundle that I ordered.
