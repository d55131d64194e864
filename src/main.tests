// These tests run the real main on a simulated network, disk and clock. scenes.tests has their
// steps.
import tasks
import time
import server/scenarios {
  checkpoint, close, count_writes_containing, day, move_clock, remove_file, run_command,
  send_sigterm, set_disk_fault, wait, write_bytes, write_bytes_until, write_file,
}
import ./scenes {
  Download, Restart, fetch_through_restarts, flags, get, number, order, pictures, read_frames,
  reasons, reconnect, recorded, restart, send, set_speed, sign_in, sign_in_once_up, tokens,
  unexplained_cents, whole,
}

with scenarios

// Starts the server, and signs in each site on a connection that has its name.
fn with_server(more_flags: Str = "--interval 60 --free 2", scenario: fn()) {
  settings = [tokens] + "{flags} {more_flags}".words().list()
  scenarios.run(main, settings: settings, files: [("bundles/shoes", pictures(2_500))], () => {
    for site in ["east", "west"] { sign_in(site) }
    scenario()
  })
}

test "a month with no traffic has a level of 0, and 5% of its intervals are free" {
  with_server("", () => {
    expect send("east", "BILL")
      == "OK month=2027-03 level=0 cents=0 ceiling=30000 projected_cents=800 free=446 spent=0"
    expect send("east", "BILL 2027-04")
      == "OK month=2027-04 level=0 cents=0 ceiling=30000 projected_cents=800 free=432 spent=0"
    expect send("east", "BILL April") == "ERR bad"
  })
}

test "a line that isn't a command closes the connection, and the lines after it aren't run" {
  with_server(() => {
    reply = write_bytes("east", "HOWDY\nBILL\n", 1s)
    expect reply.bytes() == "ERR unknown\n"
    expect reply.is_closed()
  })
}

test "a caller without a site's token is told nothing" {
  with_server(() => {
    reply = write_bytes("stranger", "{each("HELLO guess", "HELLO ", "BILL")}\nBILL\n", 1s)
    expect reply.bytes() == "ERR denied\n"
    expect reply.is_closed()
  })
}

test "a token is never logged or saved, whether or not it's right" {
  with_server(() => {
    since = checkpoint()
    sign_in("east 2")
    expect order("east 2", "coats", 600, "12:00") == "OK size=600"
    expect send("stranger", "HELLO token-of-the-east-site!") == "ERR denied"
    expect send("east 2", "HELLO token-of-the-east-site") == "ERR unknown"
    expect since.places_reached("token-of-the").is_empty()
    expect count_writes_containing("token-of-the") == 0 and count_writes_containing("coats") > 0
  })
}

test "an order is its site's own, is safe to repeat, and lasts until it's closed" {
  with_server(() => {
    for _ in 0..2 {
      expect send("east", "ORDER shoes 2027-03-02T00:00:00Z") == "OK size=2500"
    }

    expect send("west", "ORDERS") == "OK lines=0"
    expect send("west", "CLOSE shoes") == "ERR unordered"

    expect send("east", "ORDER shoes 2027-03-03T08:00:00+08:00") == "OK size=2500"
    expect send("east", "ORDERS")
      == "OK lines=1\nbundle=shoes size=2500 sent=0 reserved=2500 deadline=2027-03-03T00:00:00.000Z"
    expect send("east", "CLOSE shoes") == "OK"
    expect send("east", "ORDERS") == "OK lines=0"
  })
}

test "an order needs a bundle, a deadline that's still to come, and room in the site's quota" {
  with_server(() => {
    expect send("east", "ORDER socks 2027-03-02T00:00:00Z") == "ERR missing"
    expect send("east", "ORDER shoes 2027-03-01T08:00:00Z") == "ERR late"
    expect send("east", "ORDER shoes 2027-05-01T00:00:01Z") == "ERR far"

    for n in 0..100 {
      write_file("bundles/{n}", "x")
      expect send("east", "ORDER {n} 2027-03-02T00:00:00Z") == "OK size=1"
    }

    expect send("east", "ORDER shoes 2027-03-02T00:00:00Z") == "ERR many"
    expect send("west", "ORDER shoes 2027-03-02T00:00:00Z") == "OK size=2500"
  })
}

test "a download resumes on another connection, after a power cut" {
  with_server(() => {
    expect send("east", "ORDER shoes 2027-03-02T00:00:00Z") == "OK size=2500"
    first = get("east", "shoes", 0, end: 900)
    restart(:power_loss)
    expect number(send("east", "ORDERS"), "sent") == 900
    expect first.bytes + get("east", "shoes", 900).bytes == pictures(2_500)
  })
}

test "a site can only fetch what it ordered, and can't skip ahead" {
  with_server(() => {
    expect send("east", "ORDER shoes 2027-03-02T00:00:00Z") == "OK size=2500"
    expect send("west", "GET shoes 0") == "ERR unordered"
    expect send("east", "GET shoes {each("1", "0 2501", "2501", "5 4")}") == "ERR range"
    expect get("east", "shoes", 0) == whole(2_500)
    expect send("east", "GET shoes 2500") == "OK"
  })
}

test "a bundle that has changed isn't mixed with its old pieces" {
  with_server(() => {
    expect send("east", "ORDER shoes 2027-03-02T00:00:00Z") == "OK size=2500"
    expect get("east", "shoes", 0, end: 100).last_line == "OK"
    write_file("bundles/shoes", pictures(2_500).reversed())
    expect send("east", "GET shoes 100") == "ERR changed"
    expect send("east", "ORDER shoes 2027-03-02T00:00:00Z") == "ERR changed"

    expect send("east", "CLOSE shoes") == "OK"
    expect send("east", "ORDER shoes 2027-03-02T00:00:00Z") == "OK size=2500"
    expect get("east", "shoes", 0).bytes == pictures(2_500).reversed()
  })
}

// Has east fetch 10,000 bytes of coats, and does something once it has the first 1,200.
fn interrupt_download(interruption: fn()) -> Download {
  expect order("east", "coats", 10_000, "12:00") == "OK size=10000"
  sign_in("east 2")
  (download, _) = tasks.all(
    () => get("east", "coats", 0),
    () => {
      wait(8s)
      interruption()
    },
  )
  download
}

test "a GET stops if its file is rewritten, and none of the new bytes are sent" {
  with_server(() => {
    size = each(0, 1_500, 10_000, 12_000)
    download = interrupt_download(() => write_file("bundles/coats", pictures(size).reversed()))
    expect download == Download { bytes: pictures(1_200), last_line: "ERR changed" }
    expect send("east", "GET coats 1200") == "ERR changed"
  })
}

test "a GET stops if its order is closed" {
  with_server(() => {
    download = interrupt_download(() => { expect send("east 2", "CLOSE coats") == "OK" })
    expect download == Download { bytes: pictures(1_200), last_line: "ERR unordered" }
    expect recorded("east") == [1_200]
  })
}

test "a GET of the old file takes nothing from an order for its replacement" {
  with_server(() => {
    download = interrupt_download(() => {
      expect send("east 2", "CLOSE coats") == "OK"
      remove_file("bundles/coats")
      write_file("bundles/coats", pictures(10_000).reversed())
      expect send("east 2", "ORDER coats 2027-03-01T12:00:00Z") == "OK size=10000"
    })

    expect download == Download { bytes: pictures(1_200), last_line: "ERR changed" }
    expect number(send("east", "ORDERS"), "sent") == 0
    expect get("east", "coats", 0).bytes == pictures(10_000).reversed()
  })
}

test "two connections that fetch one order at once each get all of it, and both are recorded" {
  with_server(() => {
    expect order("east", "coats", 4_000, "12:00") == "OK size=4000"
    sign_in("east 2")
    downloads =
      simulate(only: [], () => tasks.map(["east", "east 2"], name => get(name, "coats", 0)))
    expect downloads == [whole(4_000), whole(4_000)]
    expect recorded("east") == [6_000, 2_000]
    expect send("east", "INTERVALS").lines()[1..].sum(line => number(line, "resent")) == 4_000
    expect send("east", "ORDERS").contains(" sent=4000 ")
  })
}

test "nothing is sent that can't be recorded" {
  with_server(() => {
    expect send("east", "ORDER shoes 2027-03-02T00:00:00Z") == "OK size=2500"
    set_disk_fault(:full)
    expect get("east", "shoes", 0) == Download { last_line: "ERR down" }
    set_disk_fault(:ok)
    expect get("east", "shoes", 0) == whole(2_500)
  })
}

test "ordinary traffic is held at the ceiling, and resends count" {
  with_server(() => {
    expect order("east", "coats", 10_000, "12:00") == "OK size=10000"
    expect get("east", "coats", 0) == whole(10_000)
    expect number(send("east", "BILL"), "level") == 0

    expect get("east", "coats", 7_000).bytes == pictures(10_000)[7_000..]
    expect number(send("east", "BILL"), "level") == 1_000
    expect send("east", "INTERVALS 2027-03 1") == """
      OK lines=2
      start=2027-03-01T09:01:00.000Z bytes=6000 resent=2000
      start=2027-03-01T09:02:00.000Z bytes=1000 resent=1000
      """
  })
}

test "sites that fetch at once share one ceiling" {
  with_server(() => {
    sites = ["east", "west"]
    for site in sites { expect order(site, site, 4_000, "12:00") == "OK size=4000" }
    downloads = simulate(only: [], () => tasks.map(sites, site => get(site, site, 0)))
    expect downloads == [whole(4_000), whole(4_000)]
    expect recorded("east") == [6_000, 2_000]
  })
}

test "a waiting site hears from the server, and nothing more is recorded once it has left" {
  with_server("--interval 3600", () => {
    expect order("east", "coats", 100_000, "12:00") == "OK size=100000"
    reply = write_bytes_until("east", "GET coats 0\n", 40s, _ => false)
    expect reply.bytes().ends_with("WAIT\nWAIT\n")
    close("east")
    wait(9m)
    reconnect("west")
    expect recorded("west") == [36_000]
  })
}

test "a shutdown doesn't wait for a download" {
  with_server(() => {
    expect order("east", "coats", 10_000, "12:00") == "OK size=10000"
    expect get("east", "coats", 0, patience: 1s).bytes.size == 600
    since = checkpoint()
    send_sigterm()
    expect since.exit_codes() == [0]
    expect checkpoint().at - since.at < 1000
  })
}

test "a free interval is spent on a tight deadline, and a restart doesn't give it back" {
  with_server("--interval 60 --free 1 --max-ceiling 100", () => {
    expect order("east", "coats", 65_000, "09:03") == "OK size=65000"
    expect get("east", "coats", 0) == whole(65_000)
    expect recorded("east") == [6_000, 59_000]

    restart(:power_loss, ["west"])
    expect send("west", "BILL")
      == "OK month=2027-03 level=6000 cents=800 ceiling=6000 projected_cents=800 free=1 spent=1"
    expect order("west", "coats", 65_000, "09:06") == "ERR late"
  })
}

test "when two sites want the last room before a deadline, only one gets it" {
  with_server("--interval 60 --free 2 --max-ceiling 100", () => {
    write_file("bundles/coats", pictures(70_000))
    replies = simulate(
      only: [],
      () => tasks.map(["east", "west"], site => send(site, "ORDER coats 2027-03-01T09:02:00Z")),
    )
    expect replies.sorted() == ["ERR late", "OK size=70000"]
  })
}

test "a later deadline gets nothing that an earlier one needs" {
  with_server("--interval 60 --free 0", () => {
    expect order("west", "hats", 6_000, "12:00") == "OK size=6000"
    expect order("east", "coats", 12_000, "09:02") == "OK size=12000"
    (hats, sent_by_then) = tasks.all(
      () => get("west", "hats", 0),
      () => {
        expect get("east", "coats", 0, patience: 115s) == whole(12_000)
        recorded("east")
      },
    )
    expect sent_by_then == [6_000, 6_000]
    expect hats == whole(6_000)
  })
}

test "a deadline that's brought forward during its GET gets the very next piece" {
  with_server("--interval 60 --free 0 --max-ceiling 100", () => {
    for connection in ["east 2", "west 2"] { sign_in(connection) }
    expect order("west", "hats", 12_000, "10:00") == "OK size=12000"
    expect order("west", "socks", 600, "11:00") == "OK size=600"
    expect order("east", "coats", 6_600, "12:00") == "OK size=6600"
    downloads = tasks.all(
      () => get("west", "hats", 0),
      () => get("west 2", "socks", 0),
      () => get("east", "coats", 0, patience: 115s),
      () => {
        wait(47s)  // East is asleep at the back of the line, and this minute has one piece left.
        send("east 2", "ORDER coats 2027-03-01T09:02:00Z")
      },
    )
    expect downloads == (whole(12_000), whole(600), whole(6_600), "OK size=6600")
  })
}

test "an order that nobody fetches doesn't hold up the others, or spend a free interval" {
  with_server(() => {
    expect order("east", "coats", 100_000, "09:03") == "OK size=100000"
    expect order("west", "hats", 20_000, "12:00") == "OK size=20000"
    expect get("west", "hats", 0) == whole(20_000)
    expect recorded("west") == [6_000, 6_000, 6_000, 2_000]
  })
}

test "the ceiling is raised only once the free intervals aren't enough, and just far enough" {
  with_server("--interval 60 --free 1", () => {
    expect order("east", "coats", 54_000 + 3 * 6_000, "09:04") == "OK size=72000"
    expect number(send("east", "BILL"), "ceiling") == 6_000

    expect order("west", "hats", 300, "09:04") == "OK size=300"
    expect number(send("east", "BILL"), "ceiling") == 6_100

    downloads = tasks.all(
      () => get("east", "coats", 0, patience: 4m),
      () => get("west", "hats", 0, patience: 4m),
    )
    expect downloads == (whole(72_000), whole(300))
    expect send("east", "BILL")
      == "OK month=2027-03 level=6100 cents=814 ceiling=6100 projected_cents=814 free=1 spent=1"
    expect reasons("east") == [
      "from=6000 to=6100 added_cents=14 cause=order site=west bundle=hats"
        + " deadline=2027-03-01T09:04:00.000Z needed=72300 possible=72000 free_left=1",
    ]
  })
}

test "a deadline that the link can't meet is refused, and raises nothing" {
  with_server("--interval 60 --free 1", () => {
    expect order("east", "coats", 2 * 54_000 + 1, "09:02") == "ERR late"
    expect number(send("east", "BILL"), "ceiling") == 6_000
  })
}

test "an order that nobody fetches doesn't raise the ceiling" {
  with_server("--interval 60 --free 0", () => {
    expect order("east", "coats", 18_000, "09:03") == "OK size=18000"
    expect order("west", "hats", 13_000, "12:00") == "OK size=13000"
    expect get("west", "hats", 0) == whole(13_000)
    expect order("west", "socks", 10, "12:00") == "OK size=10"
    expect number(send("west", "BILL"), "ceiling") == 6_000
  })
}

test "a resend that the plan has no room for is named as the cause of a raise" {
  with_server("--interval 60 --free 0", () => {
    expect order("east", "coats", 18_000, "09:03") == "OK size=18000"
    expect get("east", "coats", 0, end: 600).last_line == "OK"
    expect get("east", "coats", 0, patience: 3m) == whole(18_000)
    expect reasons("east") == [
      "from=6000 to=6200 added_cents=27 cause=resend site=east bundle=coats"
        + " deadline=2027-03-01T09:03:00.000Z needed=18000 possible=17400 free_left=0",
    ]
    expect recorded("east") == [6_200, 6_200, 6_200]
  })
}

test "time that's lost while the server is down is made up, and the raise is explained" {
  with_server("--interval 60 --free 0", () => {
    expect order("east", "coats", 18_000, "09:03") == "OK size=18000"
    restart(:kill, outage: 1m)
    expect get("east", "coats", 0, patience: 115s) == whole(18_000)
    expect reasons("east") == [
      "from=6000 to=9000 added_cents=400 cause=behind site=east bundle=coats"
        + " deadline=2027-03-01T09:03:00.000Z needed=18000 possible=12000 free_left=0",
    ]
  })
}

test "each month has its own ranking, free intervals and ceiling" {
  with_server("--interval 60 --free 1", () => {
    move_clock(day * 30 + 14h + 58m)  // to 23:58 on the 31st
    write_file("bundles/coats", pictures(180_000))
    expect send("east", "ORDER coats 2027-04-01T00:05:00Z") == "OK size=180000"
    expect get("east", "coats", 0, patience: 7m) == whole(180_000)

    march = send("east", "BILL 2027-03")
    april = send("east", "BILL")
    expect ["level", "ceiling", "spent"].map(name => number(march, name)) == [6_000, 6_000, 1]
    expect ["level", "ceiling", "spent"].map(name => number(april, name)) == [16_500, 16_500, 1]
    expect reasons("east", "WHY 2027-03 0").is_empty()
    expect reasons("east").size == 1
    expect reasons("east", "WHY 2027-04 1").is_empty()
  })
}

test "new options don't change a month that has begun, and the intervals keep their length" {
  with_server("--interval 60 --free 1", () => {
    expect order("east", "coats", 600, "12:00") == "OK size=600"

    restart(:deploy, ["west"], more_flags: "--interval 60 --free 7")
    expect number(send("west", "BILL"), "free") == 1
    expect number(send("west", "BILL 2027-04"), "free") == 7

    send_sigterm()
    refused = run_command("{flags} --interval 300")
    expect refused.exit_code == 2 and refused.stderr.contains("made with --interval 60")
  })
}

test "options that contradict each other are refused" {
  scenarios.run(main, autostart: false, settings: [tokens], () => {
    bad = each(
      "--interval 7",
      "--max-ceiling 99",
      "--ceiling 901",
      "--link 999",
      "--max-speed 999",
      "--max-speed 100000000001",
    )
    refused = run_command("{flags} {bad}")
    expect refused.exit_code == 2 and refused.stderr.contains(bad.cut(' ').0)
  })
}

type Second = Int where 0 <= it <= 280
type Rival = fetches | stays_away | comes_late | closes | moves_deadline | fetches_twice_at_once

// What west does about its hats, which are due before east's coats.
fn act_as(rival: Rival, delay: Duration) {
  if rival is :stays_away { return }
  if rival is :fetches_twice_at_once {
    copies = tasks.map(["west 3", "west 4"], name => fetch_through_restarts(name, "hats"))
    expect copies == [pictures(3_000), pictures(3_000)]
    return
  }

  if rival is not :fetches { wait(delay) }
  if rival is :fetches | :comes_late {
    expect fetch_through_restarts("west 3", "hats") == pictures(3_000)
    return
  }

  sign_in_once_up("west 3")
  request = if rival is :closes { "CLOSE hats" } else { "ORDER hats 2027-03-01T11:00:00Z" }
  expect send("west 3", request).starts_with("OK")
}

fn check_tight_deadline(rival: Rival, rival_at: Second, how: Restart, restart_at: Second) {
  with_server("--interval 60 --free 1 --max-ceiling 100", () => {
    deadline = time.parse("2027-03-01T09:05:00Z") else panic("that's a time")
    expect order("west", "hats", 3_000, "09:02") == "OK size=3000"
    expect order("west", "socks", 2_000, "12:00") == "OK size=2000"
    expect order("east", "coats", 54_000 + 4 * 6_000 - 3_000, "09:05") == "OK size=75000"
    expect order("east", "gloves", 1, "09:05") == "ERR late"

    _ = tasks.all(
      () => {
        expect fetch_through_restarts("east 2", "coats") == pictures(75_000)
        expect checkpoint().at < deadline.ms()
      },
      () => {
        expect fetch_through_restarts("west 2", "socks") == pictures(2_000)
      },
      () => act_as(rival, 1s * rival_at),
      () => {
        wait(1s * restart_at + 500ms)  // No restart begins during one of west's single requests.
        restart(how, connections: [])
      },
    )

    reconnect("east")
    volumes = recorded("east").sorted().reversed()
    expect volumes.sum() >= 77_000
    expect number(send("east", "BILL"), "level") == volumes[1] and volumes[1] <= 6_000
  })
}

test "a deadline with no slack is met through a restart, whatever another site does" (
  rival: Rival,
  rival_at: Second,
  how: Restart,
  restart_at: Second,
) {
  check_tight_deadline(rival, rival_at, how, restart_at)
}

test "a site that calls during a deploy gets in once it's over" {
  check_tight_deadline(:closes, rival_at: 15, how: :deploy, restart_at: 14)
}

// This runs many times, each with a different fault inside `simulate`: a crash, a power loss, a
// full disk or a failed sync, at each write and sync in turn.
test "whatever fails, a burst that reached the site stays spent, and the download resumes" {
  with_server("--interval 10 --free 1 --max-ceiling 100", () => {
    expect order("east", "coats", 3_000, "12:00") == "OK size=3000"
    expect send("east", "ORDER coats 2027-03-01T09:00:10Z") == "OK size=3000"
    first = simulate(() => get("east", "coats", 0, patience: 4s)).bytes

    restart(:power_loss, ["west"])
    expect recorded("west").sum() >= first.size
    if first.size > 1_000 { expect number(send("west", "BILL"), "spent") == 1 }

    reconnect("east")
    expect first + get("east", "coats", first.size).bytes == pictures(3_000)
    expect number(send("east", "BILL"), "level") <= 1_000
  })
}

test "whatever fails, an accepted order is kept along with the raise that it needed" {
  with_server("--interval 60 --free 0", () => {
    write_file("bundles/coats", pictures(400_000))
    reply = simulate(() => send("east", "ORDER coats 2027-03-01T10:00:00Z"))

    restart(:power_loss)
    orders = number(send("east", "ORDERS"), "lines")
    expect orders == 1 or reply != "OK size=400000"
    expect reasons("east").size == orders
    expect (number(send("east", "BILL"), "ceiling") > 6_000) == (orders == 1)
  })
}

test "a site that's slow over one piece isn't overtaken, behind many orders that nobody fetches" {
  // A piece is 72,000 bytes, which is enough to fill a connection. One is due every 5.4 seconds.
  with_server("--interval 60 --free 0 --link 20000 --ceiling 12000", () => {
    for n in 0..30 { expect order("east", "{n}", 1, "09:02") == "OK size=1" }
    expect order("east", "hats", 72_000, "12:00") == "OK size=72000"
    wait(1m - 1ms * (checkpoint().at % 60_000))
    for connection in ["east 2", "east 3", "west 2"] { sign_in(connection) }
    expect order("west 2", "coats", 700_000, "09:02") == "OK size=700000"
    _ = tasks.all(
      () => get("east 2", "hats", 0, patience: 20s),
      () => {
        _ = write_bytes_until("west 2", "GET coats 0\n", 10s, reply => reply.bytes().size > 72_000)
        wait(11s)  // West only takes its second piece when the third has just come due.
        _ = write_bytes_until("west 2", "", 10s, _ => false)
      },
    )
    expect reasons("east 3").is_empty()
    expect send("east 3", "ORDERS").contains("bundle=hats size=72000 sent=0 ")
  })
}

test "small orders that aren't due for hours don't hold up a download, or raise the bill" {
  with_server("--interval 60 --free 0", () => {
    expect order("east", "idle", 1, "09:02") == "OK size=1"
    expect order("west", "coats", 11_000, "09:02") == "OK size=11000"
    (coats, _) = tasks.all(
      () => get("west", "coats", 0, patience: 119s),
      () => for n in 0..99 {
        expect order("east", "{n}", 1, "12:00") == "OK size=1"
        wait(500ms)
      },
    )
    expect reasons("west").is_empty()
    expect coats == whole(11_000)
  })
}

test "a small order isn't refused because another site is catching up" {
  with_server("--interval 60 --free 1 --max-ceiling 100", () => {
    expect order("west", "coats", 53_000, "09:01") == "OK size=53000"
    wait(3s)
    expect order("east", "hats", 1, "12:00") == "OK size=1"
    expect get("west", "coats", 0, patience: 56s) == whole(53_000)
  })
}

test "an order that's repeated after an outage is refused if its deadline can't be met any more" {
  with_server("--interval 60 --free 0 --max-ceiling 100", () => {
    expect order("east", "coats", 18_000, "09:03") == "OK size=18000"
    restart(:kill, outage: 1m)
    expect send("east", "ORDER coats 2027-03-01T09:03:00Z") == "ERR late"
    expect send("east", "ORDER coats 2027-03-01T09:04:00Z") == "OK size=18000"
  })
}

// Restarts the server with another link speed during a download that needs the whole ceiling.
fn check_change_of_link(from: Int, to: Int, after: Duration) {
  with_server("--interval 60 --free 0 --link {from}", () => {
    expect order("east", "coats", 12_000, "09:02") == "OK size=12000"
    _ = tasks.all(
      () => {
        expect fetch_through_restarts("east 2", "coats") == pictures(12_000)
      },
      () => {
        wait(after)
        restart(:deploy, connections: [], more_flags: "--interval 60 --free 0 --link {to}")
      },
    )
    sign_in("east 3")
    expect reasons("east 3").is_empty()
    expect recorded("east 3") == [6_000, 6_000]
  })
}

test "a restart with a slower link doesn't lose the rest of the interval" {
  check_change_of_link(from: 10_000, to: 1_000, after: 10s)
}

type Thousands = Int where 1 <= it <= 100
type Wait = Int where 1 <= it <= 100

test "a change of link costs nothing, if the new one is fast enough" (
  from: Thousands,
  to: Thousands,
  after: Wait,
) {
  check_change_of_link(1_000 * from, 1_000 * to, 1s * after)
}

// These are the owner's cases of small delays and unfetched orders. Here an interval is
// a minute, and this many bytes stand for a megabyte.
const mb = 3_000

// How long it is until a time such as "09:05:30" on the first day.
fn until(clock: Str) -> Duration {
  (time.parse("2027-03-01T{clock}Z") else panic("that's a time")) - Moment.from_ms(checkpoint().at)
}

fn sign_in_at(connection: Str, clock: Str) {
  wait(max(until(clock), 0s))
  sign_in(connection)
}

fn check_nothing_was_raised(spent: Int) {
  sign_in("east 9")
  bill = send("east 9", "BILL")
  expect (number(bill, "ceiling"), number(bill, "spent")) == (2 * mb, spent)
  expect reasons("east 9").is_empty()
}

test "a GET that starts a little late still gets the free intervals" {
  with_server("--interval 60 --free 3", () => {
    expect order("east", "coats", 53 * mb, "09:03") == "OK size={53 * mb}"
    wait(until("09:00:18"))
    expect get("east", "coats", 0, patience: until("09:05:00")) == whole(53 * mb)
    check_nothing_was_raised(spent: 3)
  })
}

test "a GET that starts a little late still goes ahead of one that's due much later" {
  with_server("--interval 60 --free 3", () => {
    expect order("east", "coats", 53 * mb, "09:03") == "OK size={53 * mb}"
    expect order("west", "hats", 60 * mb, "23:00") == "OK size={60 * mb}"
    downloads = tasks.all(
      () => get("west", "hats", 0),
      () => {
        wait(until("09:00:18"))
        get("east", "coats", 0, patience: until("09:07:00"))
      },
    )
    expect downloads == (whole(60 * mb), whole(53 * mb))
    check_nothing_was_raised(spent: 3)
  })
}

test "after an outage, a download that can't be on time still gets the free intervals" {
  with_server("--interval 60 --free 3 --max-ceiling 100", () => {
    expect order("east", "coats", 60 * mb, "09:07") == "OK size={60 * mb}"
    first = get("east", "coats", 0, patience: until("09:00:30")).bytes
    restart(:kill, outage: until("09:03:30"))
    rest = get("east", "coats", first.size, patience: until("09:09:00")).bytes
    expect first + rest == pictures(60 * mb)
    check_nothing_was_raised(spent: 3)
  })
}

test "a GET that starts after its deadline goes ahead of one that's in no hurry" {
  with_server("--interval 60 --free 3", () => {
    expect order("east", "coats", 3 * mb, "09:02") == "OK size={3 * mb}"
    expect order("west", "hats", 60 * mb, "23:00") == "OK size={60 * mb}"
    downloads = tasks.all(
      () => get("west", "hats", 0),
      () => {
        sign_in_at("east 2", "09:03:00")
        get("east 2", "coats", 0, patience: until("09:05:00"))
      },
    )
    expect downloads == (whole(60 * mb), whole(3 * mb))
    check_nothing_was_raised(spent: 0)
  })
}

test "a GET that starts after its deadline waits for one that has no interval to spare" {
  with_server("--interval 60 --free 3", () => {
    expect order("east", "coats", 3 * mb, "09:02") == "OK size={3 * mb}"
    for connection in ["east 2", "west 2"] { sign_in_at(connection, "09:03:00") }
    expect order("west 2", "hats", 27 * mb / 2, "09:10") == "OK size={27 * mb / 2}"
    (coats, (hats, orders)) = tasks.all(
      () => get("east 2", "coats", 0, patience: until("09:12:00")),
      () => {
        hats = get("west 2", "hats", 0, patience: until("09:10:00"))
        sign_in("east 3")
        (hats, send("east 3", "ORDERS"))
      },
    )
    expect (coats, hats) == (whole(3 * mb), whole(27 * mb / 2))
    expect number(orders, "sent") <= mb / 5  // East may get one piece before west's GET arrives.
    check_nothing_was_raised(spent: 0)
  })
}

test "time that's lost comes out of a partial reservation, and not out of a punctual site's" {
  with_server("--interval 60 --free 0 --max-ceiling 100", () => {
    expect order("east", "coats", 18_000, "09:06") == "OK size=18000"
    expect order("west", "hats", 18_000, "09:07") == "OK size=18000"
    _ = tasks.all(
      () => {
        expect fetch_through_restarts("west 2", "hats") == pictures(18_000)
        expect until("09:07:00") > 0s
      },
      () => {
        // East starts again, and takes all the room that's left. Then the server loses a minute.
        expect get("east", "coats", 0, end: 12_000).last_line == "OK"
        expect get("east", "coats", 0, patience: until("09:02:59")).bytes.size == 6_000
        restart(:kill, connections: [], outage: until("09:03:58"))
        expect fetch_through_restarts("east 2", "coats") == pictures(18_000)
      },
    )
  })
}

test "a byte whose deadline keeps moving doesn't stall a download, or raise the bill" {
  with_server("--interval 60 --free 0", () => {
    write_file("bundles/byte", "x")
    expect order("east", "coats", 11 * mb / 2, "09:03") == "OK size={11 * mb / 2}"
    (coats, _) = tasks.all(
      () => get("east", "coats", 0, patience: until("09:03:00")),
      () => {
        var count = 0
        while until("09:03:00") > 0s {
          count += 1
          deadline = Moment.from_ms(checkpoint().at.round_up(60_000) + count)
          expect send("west", "ORDER byte {deadline}") is "OK size=1" | "ERR late"
          wait(150ms)
        }
      },
    )
    check_nothing_was_raised(spent: 0)
    expect coats == whole(11 * mb / 2)
  })
}

test "a site can place its orders one after another, and then fetch them" {
  with_server("--interval 60 --free 0 --max-ceiling {each(100, 900)}", () => {
    for n in 0..20 {
      expect order("east", "{n}", mb / 20, "09:01") == "OK size={mb / 20}"
    }

    for n in 0..20 { expect get("east", "{n}", 0) == whole(mb / 20) }
    expect until("09:01:00") > 0s
    check_nothing_was_raised(spent: 0)
  })
}

test "a site that takes its time over a run of orders has them all accepted, and stalls nobody" {
  with_server("--interval 60 --free 0", () => {
    expect order("east", "coats", 5 * mb, "09:03") == "OK size={5 * mb}"
    _ = tasks.all(
      () => {
        expect get("east", "coats", 0, patience: until("09:03:00")) == whole(5 * mb)
      },
      () => {
        for n in 0..100 {
          expect order("west", "{n}", 10, "09:01") == "OK size=10"
          wait(200ms)
        }

        expect recorded("west") == [3_600]  // East has had a piece every 5.4 seconds.
        for n in 0..100 { expect get("west", "{n}", 0) == whole(10) }
        expect until("09:01:00") > 0s
      },
    )
    check_nothing_was_raised(spent: 0)
  })
}

test "a speed is its site's own, and lasts through a power cut and a new month" {
  with_server(() => {
    expect send("east", "SPEED") == "OK speed=none"
    set_speed("east", 3_000)
    expect send("east", "SPEED 999") == "ERR bad"
    expect send("west", "SPEED") == "OK speed=none"

    move_clock(day * 31)
    restart(:power_loss)
    expect send("east", "SPEED") == "OK speed=3000"
    expect send("east", "SPEED none") == "OK speed=none"
    expect send("east", "SPEED") == "OK speed=none"
  })
}

// These are the owner's cases of speeds. Each request takes a scene a tenth of a second, so
// intervals are ten seconds. This many bytes stand for a megabyte, and this speed for one an
// interval.
const megabyte = 20_000
const megabyte_speed = megabyte / 10

// The time that's this many seconds after 09:01, which is when those cases begin.
fn at_second(seconds: Int) -> Moment {
  (time.parse("2027-03-01T09:01:00Z") else panic("that's a time")) + 1s * seconds
}

fn time_to(seconds: Int) -> Duration { at_second(seconds) - Moment.from_ms(checkpoint().at) }

fn with_case(free: Int = 3, scenario: fn()) {
  with_server(
    "--interval 10 --link {20 * megabyte_speed} --ceiling {2 * megabyte_speed} --free {free}",
    () => {
      wait(time_to(-10))
      for connection in ["east", "west"] { reconnect(connection) }
      for connection in ["east 2", "west 2"] { sign_in(connection) }
      wait(time_to(0))
      scenario()
    },
  )
}

fn ask_for(connection: Str, bundle: Str, size: Size, due: Int) -> Text {
  write_file("bundles/{bundle}", pictures(size))
  send(connection, "ORDER {bundle} {at_second(due)}")
}

fn place(connection: Str, bundle: Str, size: Size, due: Int) {
  expect ask_for(connection, bundle, size, due) == "OK size={size}"
}

fn fetch(connection: Str, bundle: Str, size: Size, by: Int) {
  reply = write_bytes_until(connection, "GET {bundle} 0\n", time_to(by), so_far => {
    so_far.bytes().size > size and so_far.bytes().ends_with("OK\n")
  })

  expect read_frames(reply.bytes(), 0) == whole(size)
}

fn check_bill(spent: Int) {
  sign_in("east 9")
  expect number(send("east 9", "BILL"), "spent") == spent
  expect reasons("east 9").is_empty()
}

test "a site's speed covers both of its connections, its resends and what it had before a crash" {
  with_case(free: 0, () => {
    set_speed("east", 1_000)
    for name in ["east", "east 2"] { place(name, name.replace(" ", "-"), 12_000, due: 3_600) }
    _ = tasks.map(["east", "east 2"], name => {
      get(name, name.replace(" ", "-"), 0, patience: time_to(5))
    })

    restart(:kill, ["east", "east 2"])
    expect send("east", "SPEED") == "OK speed=1000"
    _ = tasks.all(
      () => fetch("east", "east", 12_000, by: 40),
      () => fetch("east 2", "east-2", 12_000, by: 40),
    )
    expect recorded("east").max() == 10_000
  })
}

test "a slow site's pieces are spread through the interval" {
  with_case(free: 0, () => {
    set_speed("east", 1_000)
    place("east", "coats", 12_000, due: 3_600)
    seconds = each(1, 5, 8)
    had = get("east", "coats", 0, patience: 1s * seconds).bytes.size

    // A piece, and the time since its order.
    expect 1_000 * seconds <= had <= 1_000 * seconds + 500
  })
}

test "what a site was sent before it had a speed, or at a higher one, counts toward its limit" {
  with_case(free: 0, () => {
    if each(true, false) { set_speed("east", 4_000) }
    place("east", "coats", 20_000, due: 3_600)
    first = each(8_000, 12_000)
    expect get("east", "coats", 0, end: first).last_line == "OK"
    set_speed("east", 1_000)
    expect get("east", "coats", first).last_line == "OK"
    expect recorded("east") == [max(first, 10_000), 20_000 - max(first, 10_000)]
  })
}

test "what a slow site can't take goes to the others" {
  with_case(() => {
    set_speed("east", megabyte_speed / 2)
    place("east", "coats", 4 * megabyte, due: 100)
    place("west", "hats", 30 * megabyte, due: 3_600)
    _ = tasks.all(
      () => fetch("east", "coats", 4 * megabyte, by: 100),
      () => fetch("west", "hats", 30 * megabyte, by: 180),
      () => for intervals in 1..8 {
        wait(time_to(10 * intervals) - 1ms)
        expect number(send("east 2", "ORDERS"), "sent") <= intervals * megabyte / 2
      },
    )
    check_bill(spent: 0)
  })
}

test "an order is refused if its site's speed can't carry it, and a raise allows for the speed" {
  with_case(() => {
    set_speed("east", 3 * megabyte_speed)
    expect ask_for("east", "coats", 30 * megabyte, due: 100) == "ERR late"
    expect reasons("east").is_empty()

    place("east", "coats", 30 * megabyte, due: 120)
    expect reasons("east") == [
      "from=40000 to=48667 added_cents=6934 cause=order site=east bundle=coats"
        + " deadline=2027-03-01T09:03:00.000Z needed=600000 possible=522000 free_left=3",
    ]
    fetch("east", "coats", 30 * megabyte, by: 120)
    expect reasons("east").size == 1
  })
}

test "a site's speed has to carry all of its orders together" {
  with_case(() => {
    set_speed("east", 2 * megabyte_speed)
    place("east", "coats", 10 * megabyte, due: 100)
    expect ask_for("east", "hats", 10 * megabyte, due: 100) == "ERR late"
    place("east", "hats", 10 * megabyte, due: 120)
    _ = tasks.all(
      () => fetch("east 2", "hats", 10 * megabyte, by: 120),
      () => fetch("east", "coats", 10 * megabyte, by: 100),
    )
    check_bill(spent: 0)
  })
}

test "a site that's too far behind for its speed keeps what it can take, and gets no raise" {
  with_case(() => {
    set_speed("east", 3 * megabyte_speed)
    place("east", "coats", 20 * megabyte, due: 100)
    wait(time_to(50))
    expect get("east", "coats", 0, end: 1).last_line == "OK"
    expect number(send("east", "ORDERS"), "reserved")
      == 3 * 27 * megabyte / 10 + 2 * 2 * megabyte - 1

    fetch("east", "coats", 20 * megabyte, by: 150)
    expect reasons("east").is_empty()
    expect recorded("east").all(bytes => bytes <= 3 * megabyte)
  })
}

test "four slow sites share the free intervals side by side, with no raise" {
  with_case(() => {
    sites = ["east", "west", "north", "south"]
    _ = tasks.map(sites, site => {
      sign_in("{site} 3")
      set_speed("{site} 3", 5 * megabyte_speed)
      place("{site} 3", site, 16 * megabyte, due: 100)
      fetch("{site} 3", site, 16 * megabyte, by: 100)
    })

    check_bill(spent: 3)
  })
}

test "a slow site with a later deadline is served from the start, if it has to be" {
  with_case(() => {
    set_speed("west", megabyte_speed)
    place("east", "coats", 8 * megabyte, due: 80)
    place("west", "hats", 17 * megabyte / 2, due: 100)
    _ = tasks.all(
      () => fetch("east", "coats", 8 * megabyte, by: 80),
      () => fetch("west", "hats", 17 * megabyte / 2, by: 100),
    )
    check_bill(spent: 0)
  })
}

test "the earliest deadline still goes first, if a slow site has time to wait" {
  with_case(() => {
    set_speed("west", megabyte_speed)
    size = 38 * megabyte / 10  // West may have a piece or two before east's GET arrives.
    place("east", "coats", size, due: 80)
    place("west", "hats", 7 * megabyte, due: 100)
    _ = tasks.all(
      () => fetch("east", "coats", size, by: 20),
      () => fetch("west", "hats", 7 * megabyte, by: 100),
    )
    check_bill(spent: 0)
  })
}

test "a slow site with the earliest deadline gets its whole share, beside a fast one" {
  with_case(() => {
    set_speed("east", megabyte_speed)
    place("east", "coats", 7 * megabyte / 2, due: 600)
    place("west", "hats", 6 * megabyte, due: 3_600)
    _ = tasks.all(
      () => fetch("east", "coats", 7 * megabyte / 2, by: 40),
      () => fetch("west", "hats", 6 * megabyte, by: 50),
    )
  })
}

test "a slow site's order that nobody fetches holds up nobody, and spends no free interval" {
  with_case(() => {
    set_speed("east", 5 * megabyte_speed)
    place("east", "coats", 13 * megabyte, due: 30)
    place("west", "hats", 8 * megabyte, due: 3_600)
    fetch("west", "hats", 8 * megabyte, by: 40)
    check_bill(spent: 0)
  })
}

// On the link alone, west's hats would have several intervals to spare at either size.
test "late bytes go ahead of a slow site only while its speed leaves it an interval to spare" {
  with_case(() => {
    place("east", "coats", 19 * megabyte / 10, due: 10)
    set_speed("west", megabyte_speed)
    has_spare = each(true, false)
    size = if has_spare { 4 * megabyte } else { 6 * megabyte }

    wait(time_to(10))
    place("west", "hats", size, due: 80)
    _ = tasks.all(
      () => fetch("east", "coats", 19 * megabyte / 10, by: if has_spare { 20 } else { 30 }),
      () => fetch("west", "hats", size, by: 80),
      () => {
        wait(time_to(20) - 1ms)
        sent = number(send("west 2", "ORDERS"), "sent")
        expect if has_spare { sent <= megabyte / 10 } else { sent >= 8 * megabyte / 10 }
      },
    )
    check_bill(spent: 0)
  })
}

test "a site's late bytes leave its own later order an interval to spare" {
  with_case(() => {
    set_speed("east", megabyte_speed)
    place("east", "coats", 4 * megabyte, due: 50)
    wait(time_to(40))
    sign_in("east 3")
    wait(time_to(50))
    place("east 3", "hats", 2 * megabyte, due: 100)
    _ = tasks.all(
      () => fetch("east 3", "hats", 2 * megabyte, by: 91),
      () => {
        sign_in("east 4")
        fetch("east 4", "coats", 4 * megabyte, by: 120)
      },
      () => {
        wait(time_to(60))
        sign_in("east 5")
        expect number(send("east 5", "ORDERS").lines()[1], "sent") >= 9 * megabyte / 10
      },
    )
  })
}

test "a first speed is judged like an order, and removing it raises nothing" {
  with_case(() => {
    place("east", "coats", 30 * megabyte, due: 120)
    expect send("east", "SPEED {2 * megabyte_speed}") == "ERR late"
    expect send("east", "SPEED") == "OK speed=none"
    expect reasons("east").is_empty()

    set_speed("east", 3 * megabyte_speed)
    if each(true, false) { expect send("east", "SPEED none") == "OK speed=none" }
    fetch("east", "coats", 30 * megabyte, by: 120)
    expect reasons("east") == [
      "from=40000 to=48667 added_cents=6934 cause=speed site=east bundle=coats"
        + " deadline=2027-03-01T09:03:00.000Z needed=600000 possible=522000 free_left=3",
    ]
  })
}

test "a speed that's lowered during a GET is kept to, and the deadline is still met" {
  with_case(() => {
    if each(true, false) { set_speed("east", 5 * megabyte_speed) }
    place("east", "coats", 8 * megabyte, due: 90)
    place("west", "hats", 8 * megabyte, due: 80)
    _ = tasks.all(
      () => fetch("east", "coats", 8 * megabyte, by: 90),
      () => fetch("west", "hats", 8 * megabyte, by: 80),
      () => {
        wait(time_to(5))
        expect send("east 2", "SPEED {megabyte_speed}") == "ERR late"
        set_speed("east 2", 11 * megabyte_speed / 10)
      },
    )
    check_bill(spent: 0)
  })
}

test "a lower speed shrinks its site's partial reservation, and raises nothing" {
  with_case(() => {
    set_speed("east", 2 * megabyte_speed)
    place("east", "coats", 17 * megabyte, due: 100)
    wait(time_to(50))
    expect get("east", "coats", 0, end: 1).last_line == "OK"
    expect number(send("east", "ORDERS"), "reserved") > 8 * megabyte

    set_speed("east", megabyte_speed)
    expect 4 * megabyte < number(send("east", "ORDERS"), "reserved") <= 45 * megabyte / 10
    expect reasons("east").is_empty()
  })
}

test "when a site lowers its speed as it orders, only one of them gets the room" {
  with_case(() => {
    place("east", "coats", 5 * megabyte, due: 100)
    write_file("bundles/hats", pictures(5 * megabyte))
    replies = simulate(
      only: [],
      () => tasks.all(
        () => send("east", "SPEED {megabyte_speed}"),
        () => send("east 2", "ORDER hats {at_second(100)}"),
      ),
    )
    expect [replies.0, replies.1].count(reply => reply == "ERR late") == 1
  })
}

test "--max-speed stands in for no speed or a higher one, and SPEED still shows what was set" {
  with_server("--interval 60 --free 2 --link 4000 --max-speed 1000", () => {
    speed = each("none", "3000", "100000000000")
    expect send("east", "SPEED {speed}") == "OK speed={speed}"
    expect send("east", "SPEED") == "OK speed={speed}"
    expect order("east", "coats", 2 * 54_000 + 1, "09:02") == "ERR late"
    expect order("east", "coats", 107_000, "09:02") == "OK size=107000"
    expect get("east", "coats", 0, patience: until("09:02:00")) == whole(107_000)
    expect recorded("east").max() is some(most) and most <= 60_000
    expect reasons("east").is_empty()
  })
}

test "an order that a restart leaves too little speed for keeps what still fits" {
  with_server("--interval 60 --free 2 --link 4000", () => {
    expect order("east", "coats", 150_000, "09:02") == "OK size=150000"
    restart(:deploy, more_flags: "--interval 60 --link 4000 --max-speed 1000")
    expect get("east", "coats", 0) == whole(150_000)
    expect recorded("east").max() is some(most) and most <= 60_000
    expect reasons("east").is_empty()
  })
}

test "a fall outlasts a kill, and stops at the month's first ceiling whatever the options are" {
  with_case(() => {
    place("east", "coats", 82 * megabyte, due: 100)
    restart(
      :kill,
      more_flags: "--interval 10 --link {20 * megabyte_speed} --ceiling {megabyte_speed}",
    )
    wait(time_to(30))
    expect number(send("east", "BILL 2027-04"), "ceiling") == megabyte
    expect send("east", "CLOSE coats") == "OK"
    (bill, why) = (send("east", "BILL"), send("east", "WHY"))
    expect bill.contains(" ceiling={2 * megabyte} projected_cents=32000 ")
    expect reasons("east")[1..]
      == ["from=80000 to=40000 added_cents=-32000 cause=close site=east bundle=coats"]

    restart(:kill)
    expect (send("east", "BILL"), send("east", "WHY")) == (bill, why)
  })
}

test "a download that's under way is paced by the ceiling from its fall on" {
  with_server("--interval 60 --free 1", () => {
    expect order("east", "coats", 200_000, "09:05") == "OK size=200000"
    expect order("west", "hats", 30_000, "12:00") == "OK size=30000"
    (download, _) = tasks.all(
      () => get("west", "hats", 0),
      () => {
        wait(3s)
        expect send("east", "CLOSE coats") == "OK"
      },
    )
    expect download == whole(30_000)
    expect recorded("west") == List.filled(5, 6_000)
  })
}

test "when one site closes as another orders, the ceiling ends up at what's left" {
  with_server("--interval 60 --free 0", () => {
    expect order("east", "coats", 100_000, "09:05") == "OK size=100000"
    write_file("bundles/hats", pictures(40_000))
    replies = simulate(
      only: [],
      () => tasks.all(
        () => send("east", "CLOSE coats"),
        () => send("west", "ORDER hats 2027-03-01T09:05:00Z"),
      ),
    )
    expect replies == ("OK", "OK size=40000")
    expect number(send("east", "BILL"), "ceiling") == 8_000
    expect unexplained_cents("east") == 800
  })
}

test "whatever fails, a closed order is gone along with its raise" {
  with_server("--interval 60 --free 0", () => {
    expect order("east", "coats", 400_000, "10:00") == "OK size=400000"
    reply = simulate(() => send("east", "CLOSE coats"))

    restart(:power_loss)
    orders = number(send("east", "ORDERS"), "lines")
    expect orders == 0 or reply != "OK"
    expect reasons("east").size == 2 - orders
    expect (number(send("east", "BILL"), "ceiling") > 6_000) == (orders == 1)
    expect unexplained_cents("east") == 800
  })
}
