# Spending the Free Peaks

A TCP server that paces bulk downloads under percentile billing. The carrier cuts the month into intervals, ignores the busiest few and charges for the highest one left. So the server holds ordinary traffic under a ceiling, and spends an ignored (*free*) interval at full speed when a deadline needs it. If the free intervals aren't enough, it raises the ceiling just far enough, and records why.

## Running it
Build it with `stet build`. Each file in `--bundles` is a bundle, and TOKENS has a `name:token` pair for each site, with commas between.

    mkdir -p tmp/bundles && echo 'red shoes' > tmp/bundles/shoes
    TOKENS=east:a-long-random-token tmp/main --listen 127.0.0.1:7000 --bundles tmp/bundles \
      --data tmp/data --link 125000000 --ceiling 12500000 --price 50

Then, in another bash:

    exec 3<> /dev/tcp/127.0.0.1/7000
    printf '%s\n' 'HELLO a-long-random-token' "ORDER shoes $(date -u -d tomorrow +%FT%TZ)" \
      'GET shoes 0' 'CLOSE shoes' INTERVALS BILL >&3
    timeout 1 cat <&3

| Option | Meaning |
|-|-|
| `--link` | Full speed, in bytes a second. Plans count on nine tenths of it |
| `--ceiling` | The speed of ordinary traffic, in bytes a second. Each month starts at this |
| `--max-ceiling` | The most that deadlines may raise it to. Without this, only the link limits it |
| `--price` | Cents a month, for each megabit a second of the level |
| `--interval` | The seconds in an interval, 300 by default. Use a few only for trials, since each one with traffic is kept |
| `--free` | How many intervals the carrier ignores each month, 5% by default |

There's no TLS, so run it on a private network or in a tunnel.

## The protocol
A request is a line of words. The reply is `OK` with some `name=value` fields, or `ERR word` (src/refusal.stet explains the words). A listing is `OK lines=N` and then N lines. Times are RFC 3339, months are `2027-01`, and levels and ceilings are in bytes an interval.

| Request | Reply |
|-|-|
| `HELLO token` | `site`. It has to come first, or the reply is `ERR denied` |
| `ORDER bundle deadline` | `size`, or `ERR late` if the deadline can't be met. Repeat it safely, or with another time to move the deadline |
| `GET bundle offset [end]` | Pieces, as the pace allows, and then `OK` or `ERR word` |
| `CLOSE bundle` | Ends the order, whether or not it was all sent |
| `ORDERS` | Lists the site's orders: `bundle size sent reserved deadline` |
| `BILL [month]` | `month level cents ceiling projected_cents free spent` |
| `INTERVALS [month skip]` | Lists up to 1,000 recorded intervals: `start bytes resent` |
| `WHY [month skip]` | Lists up to 1,000 rises in the projected bill |

A piece is the line `PIECE offset=… size=… sha256=…` and then that many bytes, 1 MiB at most. While a site is kept waiting, it gets the line `WAIT` every 15 seconds. To resume, or to replace a piece that fails its check, GET from that offset on any connection. test/client.py has a small client.

**A deadline is kept for a site that keeps a GET open from the time of its order,** and takes pieces as fast as they come. `ERR down` means that a disk failed, so try again, and `ERR busy` that there's no room for another connection.

A line of WHY looks like this. West's order made 72,300 bytes due by 09:04, and the old ceiling with the one free interval left could carry only 72,000. The `cause` may also be `resend`, or `behind` for an order that lost time.

    at=… from=6000 to=6100 added_cents=14 cause=order site=west bundle=hats deadline=2027-03-01T09:04:00.000Z needed=72300 possible=72000 free_left=1

## What's proved
- The level of a list of intervals is what sorting it gives, and isn't over the ceiling if only free intervals are.
- Each piece, resent or not, is added to the current interval, and is sent only after the store has confirmed the change. No change takes recorded bytes back.
- An ordinary piece never takes its interval over the ceiling that it's given.
- The planner raises no ceiling while its test says that the deadlines can be met. What it returns passes that test, and it raises nothing past the operator's limit. For a run of whole intervals, no schedule within the free ones carries more than that test counts on.
- The planner starts no burst if the free intervals are all spent, or if the ceiling alone meets the deadlines that it's given.

**Checked on every change,** which isn't saved otherwise: no more intervals are over a month's ceiling than are free, and a saved ceiling moves only with an explanation that shows a shortfall.

**Only tested:** gathering the intervals and deadlines that those functions are given, and printing their answers; that the planner's test agrees with a search of every schedule, and that a byte less of a raise wouldn't do; that accepted deadlines are met; pacing, prices, hashes, resuming and sign-in; and recovery from crashes, power cuts and bad disks.

On a four-core machine, one download ran at about 450 MB/s, and 1,000 at once kept to their deadline in 70 MB of memory.

## The code
In src/, billing, plan, ceilings and pace are the arithmetic, on plain values. schedule and orders apply it to the tables in state. talk, protocol, delivery and reports speak the protocol.
