# Spending the Free Peaks

This is a TCP server that sends large files to several sites by their deadlines, while keeping the bandwidth bill low.

The carrier cuts the month into intervals, ignores the busiest few and charges for the highest one left. So the server holds ordinary traffic under a ceiling, and spends an ignored interval at full speed when a deadline needs it. If those aren't enough, it raises the ceiling just far enough, and records why. When an order is closed, it gives back as much of a raise as it can. NOTES.md has the finer rules.

## Its words
- A **site** is a client, and a **bundle** is a file that it can order.
- The **level** is the bytes in the busiest interval that the carrier charges for.
- The **ceiling** is the most that an ordinary interval may carry. Its price is the **projected bill**.
- A **free interval** is one that the carrier ignores. A **burst** at full speed **spends** one, by going over the ceiling.
- A **reservation** is the bytes of an order that the server has kept room for before its deadline. A **partial** one covers only some of them.
- **The line** is the orders that have reservations, earliest deadline first.
- **The pacer** spreads an interval's bytes over its length.
- A **punctual** site fetches as soon as it has ordered, and keeps up with its speed, or with the pacer if it has set none.

## Running it
Build the server, make a bundle and start it. TOKENS has a `name:token` pair for each site, with commas between.

    stet build
    mkdir -p tmp/bundles && echo 'red shoes' > tmp/bundles/shoes
    TOKENS=east:a-long-random-token tmp/main --listen 127.0.0.1:7000 --bundles tmp/bundles \
      --data tmp/data --link 125000000 --ceiling 12500000 --price 50

Once it prints `listening on 127.0.0.1:7000`, order and fetch the bundle from another bash:

    exec 3<> /dev/tcp/127.0.0.1/7000
    printf '%s\n' 'HELLO a-long-random-token' "ORDER shoes $(date -u -d tomorrow +%FT%TZ)" \
      'GET shoes 0' 'CLOSE shoes' BILL >&3
    timeout 1 cat <&3

That prints the following, apart from the month and its number of free intervals.

    OK site=east
    OK size=10
    PIECE offset=0 size=10 sha256=b741e16bc6d6e6892c095eb21658ffaa4e02f4e659675e23e2e8a5afe3f6c7b5
    red shoes
    OK
    OK
    OK month=2027-01 level=0 cents=0 ceiling=3750000000 projected_cents=5000 free=446 spent=0

| Option | Meaning |
|-|-|
| `--listen` | The address that sites connect to. There's no TLS, so use a private network or a tunnel. |
| `--bundles` | The folder of files that sites can order. |
| `--data` | The folder for the server's records. It mustn't be the `--bundles` folder, or sites can fetch them. |
| `--link` | Full speed, in bytes a second. Plans count on nine tenths of it. |
| `--ceiling` | The speed of ordinary traffic, in bytes a second. Each month starts at this. |
| `--max-ceiling` | The most that deadlines may raise it to. Without this, only the link limits it. |
| `--max-speed` | The most that one site is sent or planned for, on a link that's faster than this. It's 400,000,000 bytes a second by default. |
| `--price` | Cents a month, for each megabit a second of the level. |
| `--interval` | The seconds in an interval, 300 by default. Use a few only for trials, since each one with traffic is kept. |
| `--free` | How many intervals the carrier ignores each month, 5% by default. |

**Don't promise more than the machine can send,** or punctual sites will miss deadlines. `--link` has to be within what it can send to all sites together, and `--max-speed` within what it can send in one download. To measure that, time a large download on spare data while the machine is busy, with `--max-speed` at the link's speed and `--ceiling` at nine tenths of it.

**Prepare a bundle under a name that starts with a dot, and then rename it.** A later `chmod`, `chown` or hard link ends its open orders with `ERR changed`, just as new contents do.

The **exit code** is 0 after SIGTERM or SIGINT, or 143 if that interrupted a write. It's 2 for a missing or invalid setting, or an `--interval` that isn't the records', 3 if another server is using `--data`, and 4 if the records are damaged. It's 101 after a bug outside any request, 102 if memory ran out, and 1 for any other failure.

## The protocol
A request is a line of words. The reply is `OK` with some `name=value` fields, or `ERR` and a word. A listing is `OK lines=N` and then N lines. Times are RFC 3339, months look like `2027-01`, and levels and ceilings are in bytes an interval. test/client.py has a small client.

| Request | What it does |
|-|-|
| `HELLO token` | Signs in, and has to come first. It replies with `site`. |
| `SPEED [n]` | Replies with the `speed` that the site has set. With `n`, from 1,000 to 100,000,000,000 bytes a second or `none`, it sets that first. |
| `ORDER bundle deadline` | Places an order, and replies with its `size`. It's safe to repeat, which renews the promise if the order has fallen behind. Another time moves the deadline. |
| `GET bundle offset [end]` | Sends pieces as the pacer allows, and then `OK` or an error. |
| `CLOSE bundle` | Ends the order, whether or not it was all sent. |
| `ORDERS` | Lists the site's orders, with `bundle size sent reserved deadline`. |
| `BILL [month]` | Replies with `month level cents ceiling projected_cents free spent`. |
| `INTERVALS [month skip]` | Lists up to 1,000 recorded intervals, with `start bytes resent`. |
| `WHY [month skip]` | Lists up to 1,000 changes in the projected bill. |

A piece is a `PIECE` line and then that many bytes, 1 MiB at most. While a site is kept waiting, it gets the line `WAIT` every 15 seconds. To resume, or to replace a piece that fails its check, GET from that offset on any connection.

| Error | Meaning |
|-|-|
| `denied` | The first line wasn't a HELLO with a site's token. The connection is closed. |
| `unknown` | There's no such command. The connection is closed. |
| `bad` | An argument is missing, malformed or out of range. |
| `missing` | There's no such bundle. |
| `unordered` | The site has no open order for that bundle. |
| `changed` | The bundle has changed since it was ordered. Close the order and place it again. |
| `many` | The site has 100 open orders already. |
| `late` | The deadline can't be met, or the site's reservations couldn't be at that speed. |
| `far` | The deadline is after the end of next month. |
| `range` | The GET goes past the bundle's end, ends before it starts, or starts past the bytes that have been sent. |
| `down` | A disk failed, so try again. |
| `busy` | There's no room for another connection. |

**If you run a site, set its `SPEED` before you order.** It covers all of the site's orders and connections, and lasts through restarts and new months. Plans count on nine tenths of it, or of the link if there's none. A site that starts late or is slower than its plan falls behind, which may raise the ceiling, and it may still miss its deadline.

**If you mistype a deadline, close the order at once and place it again.** Only a CLOSE gives back a raise, and not once traffic has filled it for more intervals than are free.

### Reading WHY
A *raise* looks like this. West's order made 72,300 bytes due by 09:04, and the old ceiling with the one free interval left could carry only 72,000, at the sites' speeds.

    at=… from=6000 to=6100 added_cents=14 cause=order site=west bundle=hats deadline=2027-03-01T09:04:00.000Z needed=72300 possible=72000 free_left=1

The `cause` may also be `resend`, `behind` for an order that lost time, or `speed` for a site that lowered its own.

A *fall* names the order that was closed. The ceiling comes down to what the other reservations need, but not under the one that its month started with, or under the month's level so far.

    at=… from=6100 to=6000 added_cents=-14 cause=close site=west bundle=hats

## Known limits
- **Only the bytes of pieces are counted.** The carrier also counts TCP's overhead and the protocol's lines, so choose a ceiling a few percent under the level that you mean to pay for. Listings aren't paced or counted, so a site that keeps asking for them can raise the real bill.
- **Any site can raise the ceiling** with an order that it never fetches. Only `--max-ceiling` limits that. Ordering and closing in a loop also grows WHY without limit.
- **An order whose bundle has changed keeps its reservation** until it's closed or falls behind.
- **After a clock is set back,** plans count on intervals that are already full.
- **Many orders slow it down.** On four cores, one download ran at 200 to 1,100 MB/s, and at 90 to 160 beside 10,000 open orders. With speeds, 2,000 orders that have no slack are too many to fill a fast link.
- **A deadline with no slack can rarely be missed.** Where sites have speeds, about one simulated run in 3,000 costs a punctual site some or all of its reservation, or a small raise. With seeds 33786 and 34929, one that had ordered the most that would be accepted was late by 9 s and by half a second.

These replay the three known kinds. Each stops at the first lost reservation or raise, so set those checks aside in src/speed_plays.tests to see a missed deadline.

    # Just after a restart, which forgets who had lagged.
    stet eval src/turns.stet 'play_any_sites(22253, 1, :some_raises)'
    # A site keeps moving the deadline of another order of its own.
    stet eval src/turns.stet 'play_any_sites(34929, 1, :any_raises)'
    # A site with no speed takes pieces no faster than the link, and so asks late for the next.
    stet eval src/turns.stet 'play_any_sites(33786, 2, :some_raises)'

With no speeds, one known run sends a piece ahead of a late order's bytes that should have come first:

    stet eval src/orders.stet 'play_crowd(8815, 0, :any_raises)'

## What's proved
The numbers are those of the rules in NOTES.md. The proofs take the store's word for what it has saved.

- **The level (1).** A month's level is what sorting its stored intervals gives, and is never over its ceiling. Each piece, resent or not, is added to the current interval. Finding that interval and printing the reports are only tested.
- **Free intervals (2).** No more of a month's intervals go over its ceiling than are free.
- **Restarts (4).** A piece is sent only after its bytes have been recorded and saved, and recorded bytes are never taken back. Recovery from crashes and bad disks is only tested.
- **Pieces (7).** A GET's pieces are the bytes that were read at their offsets, in order and with no gap or overlap, and one that succeeds has sent them all. Their headers and hashes, and noticing a changed file, are only tested.
- **Speeds (10).** No piece takes its site's count for the interval past its speed, or past `--max-speed` on a faster link. That nothing resets the count early is only tested. A higher speed, the same one or `none` is never refused, and changes no ceiling.
- **Ceilings (11 and 12).** A ceiling never goes under the one that its month started with, and a CLOSE raises none and leaves past months alone. Once a month has begun with an order, a piece or a raise, each change in its ceiling adds one line to WHY, with the old and new values. Nothing else adds or changes a line.

The rest is proved only of the *planner*, the arithmetic that judges whether deadlines fit. Giving it the right facts and acting on its answers are only tested, and so is its judgment once any site has a speed.

- **Raises and falls (3).** It raises no ceiling while the deadlines fit, or past its limit, and they fit after any raise or fall. A fall stops only at the least that's allowed, or where a byte less wouldn't fit beside the other month's ceiling as it then stood.
- **Bursts (6).** It starts no burst while the ceiling alone meets the deadlines. Where no site has a speed, it starts one if they need it and one is left.
- **Late orders (8).** Where no site has a speed, partial reservations leave room for all the others.

## What's only tested
Simulated runs mix punctual sites with ones that are slow, stall, change their orders or never fetch. Separate models judge each run, though they take the server's word for the reservations and the pacer.

- A punctual site meets its deadline, through restarts too, apart from the rare failures above (5).
- A late order is sent all that still fits (8), and orders that nobody fetches stall nobody (9).
- Each raise and each spent interval was needed (3 and 6), and a line of WHY gives the true cents, order and cause (12).
- An order that fits is accepted, and a CLOSE gives back all that it can (13). With speeds, a refusal is judged to within a fifth of an interval.
- At a month's end, a raise or a fall takes the cheapest of three ways, and this month's free intervals go first. The built server isn't run across a month's end.

`stet prove --thorough` checks the proofs, and `stet test --thorough --scripts` runs the tests. The scripts in slow/ check the built server, and need a quiet machine.

## The code
Each module in src/ begins by saying what it's for. Start with talk.stet, which handles a request, and follow it to orders.stet. state.stet has the stored data, and demands.stet chooses between the two planners.
