# Spending the Free Peaks

A TCP server that paces bulk downloads under percentile billing. The carrier cuts the month into intervals, ignores the busiest few and charges for the highest one left. So the server holds ordinary traffic under a ceiling, and spends an ignored (*free*) interval at full speed when a deadline needs it. If the free intervals aren't enough, it raises the ceiling just far enough, and records why. When an order is closed, it gives back as much of a raise as it can.

## Running it
Build it with `stet build`. Each file in `--bundles` is a bundle, and TOKENS has a `name:token` pair for each site, with commas between.

    mkdir -p tmp/bundles && echo 'red shoes' > tmp/bundles/shoes
    TOKENS=east:a-long-random-token tmp/main --listen 127.0.0.1:7000 --bundles tmp/bundles \
      --data tmp/data --link 125000000 --ceiling 12500000 --price 50

Then, in another bash:

    exec 3<> /dev/tcp/127.0.0.1/7000
    printf '%s\n' 'HELLO a-long-random-token' "ORDER shoes $(date -u -d tomorrow +%FT%TZ)" \
      'GET shoes 0' 'CLOSE shoes' INTERVALS BILL >&3
    timeout 1 cat <&3

| Option | Meaning |
|-|-|
| `--link` | Full speed, in bytes a second. Plans count on nine tenths of it |
| `--ceiling` | The speed of ordinary traffic, in bytes a second. Each month starts at this |
| `--max-ceiling` | The most that deadlines may raise it to. Without this, only the link limits it |
| `--max-speed` | The most that one site is sent or planned for, on a link that's faster than this. It's 400,000,000 bytes a second by default |
| `--price` | Cents a month, for each megabit a second of the level |
| `--interval` | The seconds in an interval, 300 by default. Use a few only for trials, since each one with traffic is kept |
| `--free` | How many intervals the carrier ignores each month, 5% by default |

**Don't promise more than the machine can send.** `--link` mustn't be more than it can send to all sites together, and `--max-speed` mustn't be more than it can send in one download. To find that, start a server on spare data with `--max-speed` at the link's speed and `--ceiling` at nine tenths of it, and time one large download while the machine is as busy as it gets. Choose a little under the slowest that you see. If it's too high, punctual sites miss deadlines and WHY blames them. If it's too low, tight orders are refused or raise the bill.

**If you publish bundles, set a file's mode and owner before it gets its name.** A later `chmod`, `chown` or hard link ends the bundle's open orders with `ERR changed`, just as new contents do. Prepare the file under a name that starts with a dot, and then rename it.

There's no TLS, so run it on a private network or in a tunnel.

## The protocol
A request is a line of words. The reply is `OK` with some `name=value` fields, or `ERR word` (src/refusal.stet explains the words). A listing is `OK lines=N` and then N lines. Times are RFC 3339, months are `2027-01`, and levels and ceilings are in bytes an interval.

| Request | Reply |
|-|-|
| `HELLO token` | `site`. It has to come first, or the reply is `ERR denied` |
| `SPEED [n]` | `speed`. With `n`, from 1,000 to 100,000,000,000 bytes a second or `none`, it first sets the site's speed, or gets `ERR late` if its reservations can't be met at that |
| `ORDER bundle deadline` | `size`, or `ERR late` if the deadline can't be met. Repeat it safely, which renews the promise if the order has fallen behind. Another time moves the deadline |
| `GET bundle offset [end]` | Pieces, as the pace allows, and then `OK` or `ERR word` |
| `CLOSE bundle` | Ends the order, whether or not it was all sent. A raised ceiling then comes down as far as it can |
| `ORDERS` | Lists the site's orders: `bundle size sent reserved deadline` |
| `BILL [month]` | `month level cents ceiling projected_cents free spent` |
| `INTERVALS [month skip]` | Lists up to 1,000 recorded intervals: `start bytes resent` |
| `WHY [month skip]` | Lists up to 1,000 changes in the projected bill |

A piece is the line `PIECE offset=… size=… sha256=…` and then that many bytes, 1 MiB at most. While a site is kept waiting, it gets the line `WAIT` every 15 seconds. To resume, or to replace a piece that fails its check, GET from that offset on any connection. test/client.py has a small client.

**If you run a site, set its `SPEED`** to what its line can really spare, before you order. It covers all of the site's orders and connections, and is kept through restarts. The site is never sent more than that in an interval, and plans count on nine tenths of it. A site that sets none is planned for at the link's speed, and no site for more than the server's `--max-speed`. If it's slower than its plan, it falls behind, may miss its deadline and may raise the bill.

**A deadline is kept for a site that keeps a GET open from the time of its order,** and takes pieces at its speed, or as fast as they come if it has none. Slow sites are served side by side where their deadlines need that. A site that falls behind and then keeps fetching is sent all that still fits before its deadline, and ORDERS shows that as `reserved`. The rest goes ahead of later deadlines that have a whole interval to spare.

**If you mistype a deadline, close the order and place it again,** before you fetch any of it. A deadline that's too early may have raised the bill, and only a CLOSE brings that down. Moving the deadline doesn't. Be quick, since a raise stays once other traffic has filled it for more intervals than are free.

There's no limit on how often a site may order. But if it leaves an urgent order unfetched, others don't keep waiting for its further orders in that interval. One of those that needs nearly all that `--max-ceiling` allows may then get `ERR late`, so fetch the first one, or try again in the next interval.

`ERR down` means that a disk failed, so try again, and `ERR busy` that there's no room for another connection.

A line of WHY looks like this. West's order made 72,300 bytes due by 09:04, and the old ceiling with the one free interval left could carry only 72,000. The `cause` may also be `resend`, `behind` for an order that lost time, or `speed` for a site that lowered its own. `possible` allows for the sites' speeds.

    at=… from=6000 to=6100 added_cents=14 cause=order site=west bundle=hats deadline=2027-03-01T09:04:00.000Z needed=72300 possible=72000 free_left=1

A *fall* has just these fields, and names the order that was closed. The ceiling comes down to what the other reservations need, but not under the one that its month started with, or under the month's level so far.

With a deadline in next month, a raise or a fall may move this month's ceiling, next month's or both. The server tries three ways (NOTES.md has them), and takes the cheapest at each month's price. Some other pair of ceilings can be cheaper still.

    at=… from=6100 to=6000 added_cents=-14 cause=close site=west bundle=hats

## What's proved
The rules are numbered as in NOTES.md. The proofs take the store's word for what it holds and what it has saved.

- **The level (1).** A month's level is what sorting its stored intervals gives, and is never over its ceiling. Each piece, resent or not, is added to the current interval. Working out which interval a time is in, and printing BILL and INTERVALS, are only tested.
- **Free intervals (2).** No more of a month's intervals go over its ceiling than are free.
- **WHY (12).** Each move of a ceiling adds one line, with the old and new values. Nothing else adds a line, and none is ever changed. New options aren't a move, so they can change the ceiling of a month that has no order, piece or raise yet, with no line. A line's cents, and the order and cause that it names, are only tested.
- **The first ceiling (11).** A ceiling never goes under the one that its month started with. A CLOSE raises no ceiling, and lowers only this month's and next month's.
- **Restarts (4).** A piece is sent only after its bytes have been recorded and saved, and recorded bytes are never taken back. Recovery from crashes, power cuts and bad disks is only tested.
- **Pieces (7).** A GET's pieces are the bytes that were read at their offsets, in order and with no gap or overlap, and one that succeeds has sent all that was asked for. Noticing that a file has changed, and the pieces' headers and hashes, are only tested.
- **Speeds (10).** Each piece is added to its site's count for the interval, and never takes that past what the site's speed allows, or past `--max-speed` on a link that's faster. That nothing resets the count early isn't proved, and is tested for restarts and changes of speed. A higher speed, the same one or `none` is never refused, and changes no ceiling. On such a link, the same goes for any that isn't under `--max-speed`.

The rest is proved only of the *planner*, the arithmetic that judges whether deadlines fit. Giving it the right deadlines, spent intervals and time left, and acting on its answers, are only tested. So is its judgment of what fits once any site has a speed. **So it isn't proved that an order which fits is accepted, or that a CLOSE gives back all that it can (13).**

- **Raises (3).** The planner raises no ceiling while it judges that the deadlines fit. They fit after any raise that it makes, and it never goes past the limit that it's given. Where no site has a speed, it counts on every free interval that's left, and no schedule could send more in the whole intervals to come. That a raise's line in WHY shows a shortfall is checked on every raise.
- **Falls.** The planner lowers a ceiling only to one at which the deadlines still fit. It stops only at the least that it's allowed, or where they wouldn't fit with a byte less, beside the other month's ceiling as it stood at some step of the fall. That it picks the cheapest of its three falls, or of its three raises, is only tested.
- **Bursts (6).** The planner starts no burst while the ceiling alone meets the deadlines. Where no site has a speed, it starts one if they need it and one is left. There it also starts one rather than let a free interval expire while a deadline needs next month's. How long it puts them off is only tested. A fall can still spend free intervals, by bringing the ceiling under what they've carried.
- **Late orders (5 and 8), where no site has a speed.** Partial reservations leave room for every other reservation. Once it's settled whether this interval is a burst, a late order gets less than it wants only if a byte more would miss a deadline. What an order is said to be able to spare for late bytes still lets the ceiling alone finish it an interval early, and is nothing only if a byte would be too much.

## What's only tested
- **That accepted deadlines are met (5).** Generated runs mix punctual sites with ones that are slow, stall, never fetch, close or repeat an order, move a deadline, start again or connect twice, and some order all that would fit. No punctual site may miss its deadline or lose its reservation, though one that has left another order unfetched may be short until its GET arrives. Those runs call the rules directly, with ten-second intervals, and a punctual site takes its pieces in no time. Others have one that's a little slow, behind many idle orders. Smaller ones run the whole server through a kill, a power cut, a deploy or a change of link.
- **That late orders are helped, at no cost to punctual ones (5 and 8).** In those runs, each GET has to have all that it wants reserved, or all that fits with no raise. No full reservation may be cut for a partial one, and no piece may go to a site while one that should come first is waiting.
- **That unfetched orders stall nobody (9).** One site moves, replaces or adds orders up to a hundred times a second, beside others that have no slack. slow/delays.py runs such a site, and the cases of late starts and outages, on the built server.
- **That each raise, refusal and spent interval was needed (3 and 6).** src/audit.tests judges those runs without the planner's code, and checks that a byte less of a raise wouldn't do and that the explanation's numbers are true. It takes the server's word for how far the pacer has got in the current interval, and for what the other orders have reserved, and it lets a site that has left an order unfetched be refused any deadline that depends on the current interval. But no order may move the pacer once a punctual site has been told to wait, and a small one that's due much later may never move it or raise a ceiling. The planner's test is also compared with a search of every schedule.
- **That each fall goes as far as it can, and costs no punctual site its reservation (5 and 13).** The audit and the model of speeds judge every CLOSE in the generated runs, some of which close a large order just as others are placed. Where nothing fell, they count on time that went unused only as far as the reservations need it. src/falls.tests has the owner's cases, and slow/falls.py runs them on the built server, apart from those at a month's end.
- **That a site which is behind stands in nobody's way (13).** Some generated runs have one with no slack that's slow, stalls or never fetches, while others order, close and set speeds. Each refusal and fall is judged beside the reservations as they stand, and so is each raise where no site has a speed. src/holds.tests has the owner's cases, and slow/faults.py runs them on the built server.
- **Two months.** Raises and falls are compared with a plain model of the bills, in src/pairs.tests, at drawn prices. src/bursts.tests checks, with speeds and without, that none of next month's free intervals is spent where one of this month's could have been. The built server isn't run across a month's end.
- **That plans allow for the speeds (3, 5, 6 and 8).** The test of what fits is compared with a model that builds schedules, in src/flows.tests. src/turns.tests plays sites that take pieces at their speeds, at once or more slowly than they said, with changes of speed, restarts, plans that have no slack and a `--max-speed` that's under the link. No punctual site may miss its deadline or lose its reservation. The model judges each raise and spent interval, on the server's word for the reservations and the pacers, and each refusal to within a fifth of an interval. slow/speeds.py runs the owner's cases on the built server, and slow/faults.py the one on a 10-gigabit link. With far more seeds than the gate tries, about one run in 3,000 does cost a punctual site some of its reservation, or a small raise. REVIEWS.md has those seeds.
- Files that are rewritten, cut, replaced or removed during a GET, links and folders, resuming, pacing, prices and sign-in.

On a four-core machine, one download ran at about 450 MB/s, and at anything from 200 to 1,100 on a virtual one whose host was shared. 1,000 at once kept to their deadline in 50 to 110 MB of memory. Each piece takes longer as the line grows, so beside 10,000 open orders a download ran at 90 to 160 MB/s. Once any site has a speed, as all do on a link that's faster than `--max-speed`, planning takes longer, and that download is about a quarter slower. Plans with no slack cost most: each piece took 5 ms with 600 such orders from 30 sites, and 20 to 90 ms with 2,000 to 3,000 from 100 sites, which is too slow to fill a fast link. While a ceiling is raised, a CLOSE beside 10,000 open orders took 5 to 10 ms, and up to 80 ms for a fall with 20 slow sites.

## The code
In src/, billing, plan, ceilings and pace are the arithmetic, on plain values, along with cuts and sharing for sites that have speeds. schedule, holds, falls and orders apply it to the tables in state, as lanes, lags, turns and speeds do for those sites. talk, protocol, delivery and reports speak the protocol. src/proofs has the lemmas, and proofs/found has the proofs that took a long search.
