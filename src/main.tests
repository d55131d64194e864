// These tests run the real main on a simulated network, disk and clock. scenes.tests has their
// steps.
import tasks
import server/scenarios {
  checkpoint, close, count_writes_containing, day, move_clock, remove_file, run_command,
  send_sigterm, set_disk_fault, start, wait, write_bytes, write_bytes_until, write_file,
}
import ./scenes {
  Download, Restart, arguments, at, check_nothing_was_raised, fetch_through_restarts, flags, get,
  number, order, pictures, reasons, reconnect, recorded, restart, send, send_order, set_speed,
  sign_in, sign_in_once_up, tokens, unexplained_cents, until, whole, write_zeros,
}

with scenarios

// Starts the server, and signs in each site on a connection that has its name. An interval of a
// minute carries 6,000 bytes at the ceiling. At full speed it carries 60,000, and a plan counts on
// 54,000.
fn with_server(more_flags: Str = "--interval 60 --free 2", scenario: fn()) {
  with_early_server(0s, more_flags, scenario)
}

// Here an interval carries 40,000 bytes at the ceiling, and a plan counts on 360,000 of a free one.
// Each site has a second connection, and the scenario begins just as an interval does.
fn with_short_intervals(free: Int = 3, scenario: fn()) {
  with_early_server(1s, "--interval 10 --link 40000 --ceiling 4000 --free {free}", () => {
    for connection in ["east 2", "west 2"] { sign_in(connection) }
    wait(until(0s))
    scenario()
  })
}

// Here an interval is a second, and carries 2 MB at the ceiling. A plan counts on 18 MB of a free
// one. The scenario begins just as an interval does.
const full_size = "--interval 1 --link 20000000 --ceiling 2000000 --free 3 --price 5000"

fn with_full_size(scenario: fn()) {
  with_early_server(1s, full_size, () => {
    wait(until(0s))
    scenario()
  })
}

fn with_early_server(lead: Duration, more_flags: Str, scenario: fn()) {
  shoes = pictures(2_500)
  scenarios.run(
    main,
    autostart: false,
    settings: [tokens],
    files: [("bundles/shoes", shoes)],
    () => {
      move_clock(-lead)
      start(arguments(more_flags))
      for site in ["east", "west"] { sign_in(site) }
      scenario()
    },
  )
}

// **Requests and their replies**

test "a month with no traffic has a level of 0, and 5% of its intervals are free" {
  with_server("", () => {
    expect send("east", "BILL")
      == "OK month=2027-03 level=0 cents=0 ceiling=30000 projected_cents=800 free=446 spent=0"
    expect send("east", "BILL 2027-04")
      == "OK month=2027-04 level=0 cents=0 ceiling=30000 projected_cents=800 free=432 spent=0"
    expect send("east", "BILL April") == "ERR bad"
  })
}

test "a line that isn't a command closes the connection, and the lines after it aren't run" {
  with_server(() => {
    reply = write_bytes("east", "HOWDY\nBILL\n", 1s)
    expect reply.bytes() == "ERR unknown\n"
    expect reply.is_closed()
  })
}

test "a listing's month needs a number of lines to skip" {
  with_full_size(() => {
    expect send("east", "INTERVALS 2027-01") == "ERR bad"
    expect send("east", "WHY 2027-01") == "ERR bad"
    expect send("east", "WHY 2027-01 0") == "OK lines=0"
  })
}

test "a request may be padded, but one that's too long gets no reply and closes the connection" {
  with_full_size(() => {
    expect send("east", "BILL".pad_end(1_000)).starts_with("OK month=2027-03 ")
    reply = write_bytes("east", "{"BILL".pad_end(1_100)}\n", 1s)
    expect reply.bytes().is_empty() and reply.is_closed()
  })
}

test "a caller without a site's token is told nothing" {
  with_server(() => {
    reply = write_bytes("stranger", "{each("HELLO guess", "HELLO ", "BILL")}\nBILL\n", 1s)
    expect reply.bytes() == "ERR denied\n"
    expect reply.is_closed()
  })
}

test "a token is never logged or saved, whether or not it's right" {
  with_server(() => {
    since = checkpoint()
    sign_in("east 2")
    order("east 2", "coats", 600, due: 3h)
    expect send("stranger", "HELLO token-of-the-east-site!") == "ERR denied"
    expect send("east 2", "HELLO token-of-the-east-site") == "ERR unknown"
    expect since.places_reached("token-of-the").is_empty()
    expect count_writes_containing("token-of-the") == 0 and count_writes_containing("coats") > 0
  })
}

test "an order is its site's own, is safe to repeat, and lasts until it's closed" {
  with_server(() => {
    for _ in 0..2 {
      expect send("east", "ORDER shoes 2027-03-02T00:00:00Z") == "OK size=2500"
    }

    expect send("west", "ORDERS") == "OK lines=0"
    expect send("west", "CLOSE shoes") == "ERR unordered"

    expect send("east", "ORDER shoes 2027-03-03T08:00:00+08:00") == "OK size=2500"
    expect send("east", "ORDERS")
      == "OK lines=1\nbundle=shoes size=2500 sent=0 reserved=2500 deadline=2027-03-03T00:00:00.000Z"
    expect send("east", "CLOSE shoes") == "OK"
    expect send("east", "ORDERS") == "OK lines=0"
  })
}

test "an order needs a bundle, a deadline that's still to come, and room in the site's quota" {
  with_server(() => {
    expect send("east", "ORDER socks 2027-03-02T00:00:00Z") == "ERR missing"
    expect send("east", "ORDER shoes 2027-03-01T08:00:00Z") == "ERR late"
    expect send("east", "ORDER shoes 2027-05-01T00:00:01Z") == "ERR far"

    for n in 0..100 {
      write_file("bundles/{n}", "x")
      expect send("east", "ORDER {n} 2027-03-02T00:00:00Z") == "OK size=1"
    }

    expect send("east", "ORDER shoes 2027-03-02T00:00:00Z") == "ERR many"
    expect send("west", "ORDER shoes 2027-03-02T00:00:00Z") == "OK size=2500"
  })
}

test "an order that has arrived can be repeated after its deadline, but not moved into the past" {
  with_full_size(() => {
    order("east", "coats", 1_000_000, due: 2s)
    expect get("east", "coats", 0, patience: until(2s)) == whole(1_000_000)
    wait(until(3s))
    expect send("east", "ORDER coats {at(2s)}") == "OK size=1000000"
    expect send("east", "ORDER coats {at(1s)}") == "ERR late"
    expect send("east", "ORDERS")
      == "OK lines=1\nbundle=coats size=1000000 sent=1000000 reserved=0 deadline={at(2s)}"
  })
}

// **Downloads**

test "an empty bundle can be ordered, fetched and closed" {
  with_full_size(() => {
    order("east", "empty", 0, due: 10s)
    expect send("east", "GET empty 0") == "OK"
    expect send("east", "ORDERS")
      == "OK lines=1\nbundle=empty size=0 sent=0 reserved=0 deadline={at(10s)}"
    expect send("east", "CLOSE empty") == "OK"
  })
}

test "a download resumes on another connection, after a power cut" {
  with_server(() => {
    expect send("east", "ORDER shoes 2027-03-02T00:00:00Z") == "OK size=2500"
    first = get("east", "shoes", 0, end: 900)
    restart(:power_loss)
    expect number(send("east", "ORDERS"), "sent") == 900
    expect first.bytes + get("east", "shoes", 900).bytes == pictures(2_500)
  })
}

test "a site can only fetch what it ordered, and can't skip ahead" {
  with_server(() => {
    expect send("east", "ORDER shoes 2027-03-02T00:00:00Z") == "OK size=2500"
    expect send("west", "GET shoes 0") == "ERR unordered"
    expect send("east", "GET shoes {each("1", "0 2501", "2501", "5 4")}") == "ERR range"
    expect get("east", "shoes", 0) == whole(2_500)
    expect send("east", "GET shoes 2500") == "OK"
  })
}

test "a bundle that has changed isn't mixed with its old pieces" {
  with_server(() => {
    expect send("east", "ORDER shoes 2027-03-02T00:00:00Z") == "OK size=2500"
    expect get("east", "shoes", 0, end: 100).last_line == "OK"
    write_file("bundles/shoes", pictures(2_500).reversed())
    expect send("east", "GET shoes 100") == "ERR changed"
    expect send("east", "ORDER shoes 2027-03-02T00:00:00Z") == "ERR changed"

    expect send("east", "CLOSE shoes") == "OK"
    expect send("east", "ORDER shoes 2027-03-02T00:00:00Z") == "OK size=2500"
    expect get("east", "shoes", 0).bytes == pictures(2_500).reversed()
  })
}

// Has east fetch 10,000 bytes of coats, and does something once it has the first 1,200.
fn interrupt_download(interruption: fn()) -> Download {
  order("east", "coats", 10_000, due: 3h)
  sign_in("east 2")
  (download, _) = tasks.all(
    () => get("east", "coats", 0),
    () => {
      wait(8s)
      interruption()
    },
  )
  download
}

test "a GET stops if its file is rewritten, and none of the new bytes are sent" {
  with_server(() => {
    size = each(0, 1_500, 10_000, 12_000)
    download = interrupt_download(() => write_file("bundles/coats", pictures(size).reversed()))
    expect download == Download { bytes: pictures(1_200), last_line: "ERR changed" }
    expect send("east", "GET coats 1200") == "ERR changed"
  })
}

test "a GET stops if its order is closed" {
  with_server(() => {
    download = interrupt_download(() => { expect send("east 2", "CLOSE coats") == "OK" })
    expect download == Download { bytes: pictures(1_200), last_line: "ERR unordered" }
    expect recorded("east") == [1_200]
  })
}

test "a GET of the old file takes nothing from an order for its replacement" {
  with_server(() => {
    download = interrupt_download(() => {
      expect send("east 2", "CLOSE coats") == "OK"
      remove_file("bundles/coats")
      write_file("bundles/coats", pictures(10_000).reversed())
      expect send("east 2", "ORDER coats {at(3h)}") == "OK size=10000"
    })

    expect download == Download { bytes: pictures(1_200), last_line: "ERR changed" }
    expect number(send("east", "ORDERS"), "sent") == 0
    expect get("east", "coats", 0).bytes == pictures(10_000).reversed()
  })
}

test "two connections that fetch one order at once each get all of it, and both are recorded" {
  with_server(() => {
    order("east", "coats", 4_000, due: 3h)
    sign_in("east 2")
    downloads =
      simulate(only: [], () => tasks.map(["east", "east 2"], name => get(name, "coats", 0)))
    expect downloads == [whole(4_000), whole(4_000)]
    expect recorded("east") == [6_000, 2_000]
    expect send("east", "INTERVALS").lines()[1..].sum(line => number(line, "resent")) == 4_000
    expect send("east", "ORDERS").contains(" sent=4000 ")
  })
}

test "nothing is sent that can't be recorded" {
  with_server(() => {
    expect send("east", "ORDER shoes 2027-03-02T00:00:00Z") == "OK size=2500"
    set_disk_fault(:full)
    expect get("east", "shoes", 0) == Download { last_line: "ERR down" }
    set_disk_fault(:ok)
    expect get("east", "shoes", 0) == whole(2_500)
  })
}

// **Pacing, free intervals and raises**

test "ordinary traffic is held at the ceiling, and resends count" {
  with_server(() => {
    order("east", "coats", 10_000, due: 3h)
    expect get("east", "coats", 0) == whole(10_000)
    expect number(send("east", "BILL"), "level") == 0

    expect get("east", "coats", 7_000).bytes == pictures(10_000)[7_000..]
    expect number(send("east", "BILL"), "level") == 1_000
    expect send("east", "INTERVALS 2027-03 1") == """
      OK lines=2
      start=2027-03-01T09:01:00.000Z bytes=6000 resent=2000
      start=2027-03-01T09:02:00.000Z bytes=1000 resent=1000
      """
  })
}

test "sites that fetch at once share one ceiling" {
  with_server(() => {
    sites = ["east", "west"]
    for site in sites { order(site, site, 4_000, due: 3h) }
    downloads = simulate(only: [], () => tasks.map(sites, site => get(site, site, 0)))
    expect downloads == [whole(4_000), whole(4_000)]
    expect recorded("east") == [6_000, 2_000]
  })
}

test "a waiting site hears from the server, and nothing more is recorded once it has left" {
  with_server("--interval 3600", () => {
    order("east", "coats", 100_000, due: 3h)
    reply = write_bytes_until("east", "GET coats 0\n", 40s, _ => false)
    expect reply.bytes().ends_with("WAIT\nWAIT\n")
    close("east")
    wait(9m)
    reconnect("west")
    expect recorded("west") == [36_000]
  })
}

test "a shutdown doesn't wait for a download" {
  with_server(() => {
    order("east", "coats", 10_000, due: 3h)
    expect get("east", "coats", 0, patience: 1s).bytes.size == 600
    since = checkpoint()
    send_sigterm()
    expect since.exit_codes() == [0]
    expect checkpoint().at - since.at < 1000
  })
}

test "a free interval is spent on a tight deadline, and a restart doesn't give it back" {
  with_server("--interval 60 --free 1 --max-ceiling 100", () => {
    order("east", "coats", 65_000, due: 3m)
    expect get("east", "coats", 0) == whole(65_000)
    expect recorded("east") == [6_000, 59_000]

    restart(:power_loss, ["west"])
    expect send("west", "BILL")
      == "OK month=2027-03 level=6000 cents=800 ceiling=6000 projected_cents=800 free=1 spent=1"
    expect send_order("west", "coats", 65_000, due: 6m) == "ERR late"
  })
}

test "when two sites want the last room before a deadline, only one gets it" {
  with_server("--interval 60 --free 2 --max-ceiling 100", () => {
    write_file("bundles/coats", pictures(70_000))
    replies = simulate(
      only: [],
      () => tasks.map(["east", "west"], site => send(site, "ORDER coats {at(2m)}")),
    )
    expect replies.sorted() == ["ERR late", "OK size=70000"]
  })
}

test "a later deadline gets nothing that an earlier one needs" {
  with_server("--interval 60 --free 0", () => {
    order("west", "hats", 6_000, due: 3h)
    order("east", "coats", 12_000, due: 2m)
    (hats, sent_by_then) = tasks.all(
      () => get("west", "hats", 0),
      () => {
        expect get("east", "coats", 0, patience: 115s) == whole(12_000)
        recorded("east")
      },
    )
    expect sent_by_then == [6_000, 6_000]
    expect hats == whole(6_000)
  })
}

test "a deadline that's brought forward during its GET gets the very next piece" {
  with_server("--interval 60 --free 0 --max-ceiling 100", () => {
    for connection in ["east 2", "west 2"] { sign_in(connection) }
    order("west", "hats", 12_000, due: 1h)
    order("west", "socks", 600, due: 2h)
    order("east", "coats", 6_600, due: 3h)
    downloads = tasks.all(
      () => get("west", "hats", 0),
      () => get("west 2", "socks", 0),
      () => get("east", "coats", 0, patience: 115s),
      () => {
        wait(47s)  // East is asleep at the back of the line, and this minute has one piece left.
        send("east 2", "ORDER coats {at(2m)}")
      },
    )
    expect downloads == (whole(12_000), whole(600), whole(6_600), "OK size=6600")
  })
}

test "an order that nobody fetches doesn't hold up the others, or spend a free interval" {
  with_server(() => {
    order("east", "coats", 100_000, due: 3m)
    order("west", "hats", 20_000, due: 3h)
    expect get("west", "hats", 0) == whole(20_000)
    expect recorded("west") == [6_000, 6_000, 6_000, 2_000]
  })
}

test "the ceiling is raised only once the free intervals aren't enough, and just far enough" {
  with_server("--interval 60 --free 1", () => {
    order("east", "coats", 54_000 + 3 * 6_000, due: 4m)
    expect number(send("east", "BILL"), "ceiling") == 6_000

    order("west", "hats", 300, due: 4m)
    expect number(send("east", "BILL"), "ceiling") == 6_100

    downloads = tasks.all(
      () => get("east", "coats", 0, patience: 4m),
      () => get("west", "hats", 0, patience: 4m),
    )
    expect downloads == (whole(72_000), whole(300))
    expect send("east", "BILL")
      == "OK month=2027-03 level=6100 cents=814 ceiling=6100 projected_cents=814 free=1 spent=1"
    expect reasons("east") == [
      "from=6000 to=6100 added_cents=14 cause=order site=west bundle=hats"
        + " deadline=2027-03-01T09:04:00.000Z needed=72300 possible=72000 free_left=1",
    ]
  })
}

test "a deadline that the link can't meet is refused, and raises nothing" {
  with_server("--interval 60 --free 1", () => {
    expect send_order("east", "coats", 2 * 54_000 + 1, due: 2m) == "ERR late"
    expect number(send("east", "BILL"), "ceiling") == 6_000
  })
}

test "an order that nobody fetches doesn't raise the ceiling" {
  with_server("--interval 60 --free 0", () => {
    order("east", "coats", 18_000, due: 3m)
    order("west", "hats", 13_000, due: 3h)
    expect get("west", "hats", 0) == whole(13_000)
    order("west", "socks", 10, due: 3h)
    expect number(send("west", "BILL"), "ceiling") == 6_000
  })
}

test "a resend that the plan has no room for is named as the cause of a raise" {
  with_server("--interval 60 --free 0", () => {
    order("east", "coats", 18_000, due: 3m)
    expect get("east", "coats", 0, end: 600).last_line == "OK"
    expect get("east", "coats", 0, patience: 3m) == whole(18_000)
    expect reasons("east") == [
      "from=6000 to=6200 added_cents=27 cause=resend site=east bundle=coats"
        + " deadline=2027-03-01T09:03:00.000Z needed=18000 possible=17400 free_left=0",
    ]
    expect recorded("east") == [6_200, 6_200, 6_200]
  })
}

test "time that's lost while the server is down is made up, and the raise is explained" {
  with_server("--interval 60 --free 0", () => {
    order("east", "coats", 18_000, due: 3m)
    restart(:kill, outage: 1m)
    expect get("east", "coats", 0, patience: 115s) == whole(18_000)
    expect reasons("east") == [
      "from=6000 to=9000 added_cents=400 cause=behind site=east bundle=coats"
        + " deadline=2027-03-01T09:03:00.000Z needed=18000 possible=12000 free_left=0",
    ]
  })
}

test "each month has its own ranking, free intervals and ceiling" {
  with_server("--interval 60 --free 1", () => {
    move_clock(day * 30 + 14h + 58m)  // to 23:58 on the 31st
    write_file("bundles/coats", pictures(180_000))
    expect send("east", "ORDER coats 2027-04-01T00:05:00Z") == "OK size=180000"
    expect get("east", "coats", 0, patience: 7m) == whole(180_000)

    march = send("east", "BILL 2027-03")
    april = send("east", "BILL")
    expect ["level", "ceiling", "spent"].map(name => number(march, name)) == [6_000, 6_000, 1]
    expect ["level", "ceiling", "spent"].map(name => number(april, name)) == [16_500, 16_500, 1]
    expect reasons("east", "WHY 2027-03 0").is_empty()
    expect reasons("east").size == 1
    expect reasons("east", "WHY 2027-04 1").is_empty()
  })
}

// **Options**

test "new options don't change a month that has begun, and the intervals keep their length" {
  with_server("--interval 60 --free 1", () => {
    order("east", "coats", 600, due: 3h)

    restart(:deploy, ["west"], more_flags: "--interval 60 --free 7")
    expect number(send("west", "BILL"), "free") == 1
    expect number(send("west", "BILL 2027-04"), "free") == 7

    send_sigterm()
    refused = run_command("{flags} --interval 300")
    expect refused.exit_code == 2 and refused.stderr.contains("made with --interval 60")
  })
}

test "a lower --max-ceiling leaves a raise as it is, and allows no further one" {
  with_full_size(() => {
    write_zeros("coats", 114_000_000)
    expect send("east", "ORDER coats {at(23s)}") == "OK size=114000000"
    restart(:kill, ["west"], more_flags: "{full_size} --max-ceiling 2000000")
    expect number(send("west", "BILL"), "ceiling") == 3_000_000
    expect send_order("west", "hats", 1_000_000, due: 23s) == "ERR late"
    order("west", "hats", 1_000_000, due: 24s)
    expect reasons("west") == [
      "from=2000000 to=3000000 added_cents=40000 cause=order site=east bundle=coats"
        + " deadline={at(23s)} needed=114000000 possible=94000000 free_left=3",
    ]
  })
}

test "a second server can't open the same data, and the first carries on" {
  with_full_size(() => {
    expect run_command("{flags} {full_size} --listen 127.0.0.1:8091").exit_code == 3
    expect send("east", "BILL").starts_with("OK month=2027-03 ")
  })
}

test "options that contradict each other are refused" {
  scenarios.run(main, autostart: false, settings: [tokens], () => {
    bad = each(
      "--interval 7",
      "--max-ceiling 99",
      "--ceiling 901",
      "--link 999",
      "--max-speed 999",
      "--max-speed 100000000001",
    )
    refused = run_command("{flags} {bad}")
    expect refused.exit_code == 2 and refused.stderr.contains(bad.cut(' ').0)
  })
}

// **Restarts and failing disks**

type Second = Int where 0 <= it <= 280
type Rival = fetches | stays_away | comes_late | closes | moves_deadline | fetches_twice_at_once

// What west does about its hats, which are due before east's coats.
fn act_as(rival: Rival, delay: Duration) {
  if rival is :stays_away { return }
  if rival is :fetches_twice_at_once {
    copies = tasks.map(["west 3", "west 4"], name => fetch_through_restarts(name, "hats"))
    expect copies == [pictures(3_000), pictures(3_000)]
    return
  }

  if rival is not :fetches { wait(delay) }
  if rival is :fetches | :comes_late {
    expect fetch_through_restarts("west 3", "hats") == pictures(3_000)
    return
  }

  sign_in_once_up("west 3")
  request = if rival is :closes { "CLOSE hats" } else { "ORDER hats {at(2h)}" }
  expect send("west 3", request).starts_with("OK")
}

fn check_tight_deadline(rival: Rival, rival_at: Second, how: Restart, restart_at: Second) {
  with_server("--interval 60 --free 1 --max-ceiling 100", () => {
    order("west", "hats", 3_000, due: 2m)
    order("west", "socks", 2_000, due: 3h)
    order("east", "coats", 54_000 + 4 * 6_000 - 3_000, due: 5m)
    expect send_order("east", "gloves", 1, due: 5m) == "ERR late"

    _ = tasks.all(
      () => {
        expect fetch_through_restarts("east 2", "coats") == pictures(75_000)
        expect until(5m) > 0s
      },
      () => {
        expect fetch_through_restarts("west 2", "socks") == pictures(2_000)
      },
      () => act_as(rival, 1s * rival_at),
      () => {
        wait(1s * restart_at + 500ms)  // No restart begins during one of west's single requests.
        restart(how, connections: [])
      },
    )

    reconnect("east")
    volumes = recorded("east").sorted().reversed()
    expect volumes.sum() >= 77_000
    expect number(send("east", "BILL"), "level") == volumes[1] and volumes[1] <= 6_000
  })
}

test "a deadline with no slack is met through a restart, whatever another site does" (
  rival: Rival,
  rival_at: Second,
  how: Restart,
  restart_at: Second,
) {
  check_tight_deadline(rival, rival_at, how, restart_at)
}

test "a site that calls during a deploy gets in once it's over" {
  check_tight_deadline(:closes, rival_at: 15, how: :deploy, restart_at: 14)
}

// This runs many times, each with a different fault inside `simulate`: a crash, a power loss, a
// full disk or a failed sync, at each write and sync in turn.
test "whatever fails, a burst that reached the site stays spent, and the download resumes" {
  with_server("--interval 10 --free 1 --max-ceiling 100", () => {
    order("east", "coats", 3_000, due: 3h)
    expect send("east", "ORDER coats {at(10s)}") == "OK size=3000"
    first = simulate(() => get("east", "coats", 0, patience: 4s)).bytes

    restart(:power_loss, ["west"])
    expect recorded("west").sum() >= first.size
    if first.size > 1_000 { expect number(send("west", "BILL"), "spent") == 1 }

    reconnect("east")
    expect first + get("east", "coats", first.size).bytes == pictures(3_000)
    expect number(send("east", "BILL"), "level") <= 1_000
  })
}

test "whatever fails, an accepted order is kept along with the raise that it needed" {
  with_server("--interval 60 --free 0", () => {
    write_file("bundles/coats", pictures(400_000))
    reply = simulate(() => send("east", "ORDER coats {at(1h)}"))

    restart(:power_loss)
    orders = number(send("east", "ORDERS"), "lines")
    expect orders == 1 or reply != "OK size=400000"
    expect reasons("east").size == orders
    expect (number(send("east", "BILL"), "ceiling") > 6_000) == (orders == 1)
  })
}

// **Lost time, and orders that nobody fetches**

test "a site that's slow over one piece isn't overtaken, behind many orders that nobody fetches" {
  // A piece is 72,000 bytes, which is enough to fill a connection. One is due every 5.4 seconds.
  with_server("--interval 60 --free 0 --link 20000 --ceiling 12000", () => {
    for n in 0..30 { order("east", "{n}", 1, due: 2m) }
    order("east", "hats", 72_000, due: 3h)
    wait(1m - 1ms * (checkpoint().at % 60_000))
    for connection in ["east 2", "east 3", "west 2"] { sign_in(connection) }
    order("west 2", "coats", 700_000, due: 2m)
    _ = tasks.all(
      () => get("east 2", "hats", 0, patience: 20s),
      () => {
        _ = write_bytes_until("west 2", "GET coats 0\n", 10s, reply => reply.bytes().size > 72_000)
        wait(11s)  // West only takes its second piece when the third has just come due.
        _ = write_bytes_until("west 2", "", 10s, _ => false)
      },
    )
    expect reasons("east 3").is_empty()
    expect send("east 3", "ORDERS").contains("bundle=hats size=72000 sent=0 ")
  })
}

test "small orders that aren't due for hours don't hold up a download, or raise the bill" {
  with_server("--interval 60 --free 0", () => {
    order("east", "idle", 1, due: 2m)
    order("west", "coats", 11_000, due: 2m)
    (coats, _) = tasks.all(
      () => get("west", "coats", 0, patience: 119s),
      () => for n in 0..99 {
        order("east", "{n}", 1, due: 3h)
        wait(500ms)
      },
    )
    expect reasons("west").is_empty()
    expect coats == whole(11_000)
  })
}

test "a small order isn't refused because another site is catching up" {
  with_server("--interval 60 --free 1 --max-ceiling 100", () => {
    order("west", "coats", 53_000, due: 1m)
    wait(3s)
    order("east", "hats", 1, due: 3h)
    expect get("west", "coats", 0, patience: 56s) == whole(53_000)
  })
}

test "an order that's repeated after an outage is refused if its deadline can't be met any more" {
  with_server("--interval 60 --free 0 --max-ceiling 100", () => {
    order("east", "coats", 18_000, due: 3m)
    restart(:kill, outage: 1m)
    expect send("east", "ORDER coats {at(3m)}") == "ERR late"
    expect send("east", "ORDER coats {at(4m)}") == "OK size=18000"
  })
}

// Restarts the server with another link speed during a download that needs the whole ceiling.
fn check_change_of_link(from: Int, to: Int, after: Duration) {
  with_server("--interval 60 --free 0 --link {from}", () => {
    order("east", "coats", 12_000, due: 2m)
    _ = tasks.all(
      () => {
        expect fetch_through_restarts("east 2", "coats") == pictures(12_000)
      },
      () => {
        wait(after)
        restart(:deploy, connections: [], more_flags: "--interval 60 --free 0 --link {to}")
      },
    )
    sign_in("east 3")
    expect reasons("east 3").is_empty()
    expect recorded("east 3") == [6_000, 6_000]
  })
}

test "a restart with a slower link doesn't lose the rest of the interval" {
  check_change_of_link(from: 10_000, to: 1_000, after: 10s)
}

type Thousands = Int where 1 <= it <= 100
type Wait = Int where 1 <= it <= 100

test "a change of link costs nothing, if the new one is fast enough" (
  from: Thousands,
  to: Thousands,
  after: Wait,
) {
  check_change_of_link(1_000 * from, 1_000 * to, 1s * after)
}

test "a GET that starts a little late still gets the free intervals" {
  with_server("--interval 60 --free 3", () => {
    order("east", "coats", 159_000, due: 3m)
    wait(until(18s))
    expect get("east", "coats", 0, patience: until(5m)) == whole(159_000)
    check_nothing_was_raised(ceiling: 6_000, spent: 3)
  })
}

test "a GET that starts a little late still goes ahead of one that's due much later" {
  with_server("--interval 60 --free 3", () => {
    order("east", "coats", 159_000, due: 3m)
    order("west", "hats", 180_000, due: 14h)
    downloads = tasks.all(
      () => get("west", "hats", 0),
      () => {
        wait(until(18s))
        get("east", "coats", 0, patience: until(7m))
      },
    )
    expect downloads == (whole(180_000), whole(159_000))
    check_nothing_was_raised(ceiling: 6_000, spent: 3)
  })
}

test "after an outage, a download that can't be on time still gets the free intervals" {
  with_server("--interval 60 --free 3 --max-ceiling 100", () => {
    order("east", "coats", 180_000, due: 7m)
    first = get("east", "coats", 0, patience: until(30s)).bytes
    restart(:kill, outage: until(3m + 30s))
    rest = get("east", "coats", first.size, patience: until(9m)).bytes
    expect first + rest == pictures(180_000)
    check_nothing_was_raised(ceiling: 6_000, spent: 3)
  })
}

test "a GET that starts after its deadline goes ahead of one that's in no hurry" {
  with_server("--interval 60 --free 3", () => {
    order("east", "coats", 9_000, due: 2m)
    order("west", "hats", 180_000, due: 14h)
    downloads = tasks.all(
      () => get("west", "hats", 0),
      () => {
        wait(until(3m))
        sign_in("east 2")
        get("east 2", "coats", 0, patience: until(5m))
      },
    )
    expect downloads == (whole(180_000), whole(9_000))
    check_nothing_was_raised(ceiling: 6_000, spent: 0)
  })
}

test "a GET that starts after its deadline waits for one that has no interval to spare" {
  with_server("--interval 60 --free 3", () => {
    order("east", "coats", 9_000, due: 2m)
    wait(until(3m))
    for connection in ["east 2", "west 2"] { sign_in(connection) }
    order("west 2", "hats", 40_500, due: 10m)
    (coats, (hats, orders)) = tasks.all(
      () => get("east 2", "coats", 0, patience: until(12m)),
      () => {
        hats = get("west 2", "hats", 0, patience: until(10m))
        sign_in("east 3")
        (hats, send("east 3", "ORDERS"))
      },
    )
    expect (coats, hats) == (whole(9_000), whole(40_500))
    expect number(orders, "sent") <= 600  // East may get one piece before west's GET arrives.
    check_nothing_was_raised(ceiling: 6_000, spent: 0)
  })
}

test "time that's lost comes out of a partial reservation, and not out of a punctual site's" {
  with_server("--interval 60 --free 0 --max-ceiling 100", () => {
    order("east", "coats", 18_000, due: 6m)
    order("west", "hats", 18_000, due: 7m)
    _ = tasks.all(
      () => {
        expect fetch_through_restarts("west 2", "hats") == pictures(18_000)
        expect until(7m) > 0s
      },
      () => {
        // East starts again, and takes all the room that's left. Then the server loses a minute.
        expect get("east", "coats", 0, end: 12_000).last_line == "OK"
        expect get("east", "coats", 0, patience: until(2m + 59s)).bytes.size == 6_000
        restart(:kill, connections: [], outage: until(3m + 58s))
        expect fetch_through_restarts("east 2", "coats") == pictures(18_000)
      },
    )
  })
}

test "a byte whose deadline keeps moving doesn't stall a download, or raise the bill" {
  with_server("--interval 60 --free 0", () => {
    write_file("bundles/byte", "x")
    order("east", "coats", 16_500, due: 3m)
    (coats, _) = tasks.all(
      () => get("east", "coats", 0, patience: until(3m)),
      () => {
        var count = 0
        while until(3m) > 0s {
          count += 1
          deadline = Moment.from_ms(checkpoint().at.round_up(60_000) + count)
          expect send("west", "ORDER byte {deadline}") is "OK size=1" | "ERR late"
          wait(150ms)
        }
      },
    )
    check_nothing_was_raised(ceiling: 6_000, spent: 0)
    expect coats == whole(16_500)
  })
}

test "a site can place its orders one after another, and then fetch them" {
  with_server("--interval 60 --free 0 --max-ceiling {each(100, 900)}", () => {
    for n in 0..20 { order("east", "{n}", 150, due: 1m) }
    for n in 0..20 { expect get("east", "{n}", 0) == whole(150) }
    expect until(1m) > 0s
    check_nothing_was_raised(ceiling: 6_000, spent: 0)
  })
}

test "a site that takes its time over a run of orders has them all accepted, and stalls nobody" {
  with_server("--interval 60 --free 0", () => {
    order("east", "coats", 15_000, due: 3m)
    _ = tasks.all(
      () => {
        expect get("east", "coats", 0, patience: until(3m)) == whole(15_000)
      },
      () => {
        for n in 0..100 {
          order("west", "{n}", 10, due: 1m)
          wait(200ms)
        }

        expect recorded("west") == [3_600]  // East has had a piece every 5.4 seconds.
        for n in 0..100 { expect get("west", "{n}", 0) == whole(10) }
        expect until(1m) > 0s
      },
    )
    check_nothing_was_raised(ceiling: 6_000, spent: 0)
  })
}

// **Sites' speeds**

test "a speed is its site's own, and lasts through a power cut and a new month" {
  with_server(() => {
    expect send("east", "SPEED") == "OK speed=none"
    set_speed("east", 3_000)
    expect send("east", "SPEED 999") == "ERR bad"
    expect send("west", "SPEED") == "OK speed=none"

    move_clock(day * 31)
    restart(:power_loss)
    expect send("east", "SPEED") == "OK speed=3000"
    expect send("east", "SPEED none") == "OK speed=none"
    expect send("east", "SPEED") == "OK speed=none"
  })
}

test "a site's speed covers both of its connections, its resends and what it had before a crash" {
  with_short_intervals(free: 0, () => {
    set_speed("east", 1_000)
    for name in ["east", "east 2"] { order(name, name.replace(" ", "-"), 12_000, due: 1h) }
    _ = tasks.map(["east", "east 2"], name => {
      get(name, name.replace(" ", "-"), 0, patience: until(5s))
    })

    restart(:kill, ["east", "east 2"])
    expect send("east", "SPEED") == "OK speed=1000"
    _ = tasks.all(
      () => {
        expect get("east", "east", 0, patience: until(40s)) == whole(12_000)
      },
      () => {
        expect get("east 2", "east-2", 0, patience: until(40s)) == whole(12_000)
      },
    )
    expect recorded("east").max() == 10_000
  })
}

test "a slow site's pieces are spread through the interval" {
  with_short_intervals(free: 0, () => {
    set_speed("east", 1_000)
    order("east", "coats", 12_000, due: 1h)
    seconds = each(1, 5, 8)
    had = get("east", "coats", 0, patience: 1s * seconds).bytes.size

    // A piece, and the time since its order.
    expect 1_000 * seconds <= had <= 1_000 * seconds + 500
  })
}

test "what a site was sent before it had a speed, or at a higher one, counts toward its limit" {
  with_short_intervals(free: 0, () => {
    if each(true, false) { set_speed("east", 4_000) }
    order("east", "coats", 20_000, due: 1h)
    first = each(8_000, 12_000)
    expect get("east", "coats", 0, end: first).last_line == "OK"
    set_speed("east", 1_000)
    expect get("east", "coats", first).last_line == "OK"
    expect recorded("east") == [max(first, 10_000), 20_000 - max(first, 10_000)]
  })
}

test "what a slow site can't take goes to the others" {
  with_short_intervals(() => {
    set_speed("east", 1_000)
    order("east", "coats", 80_000, due: 100s)
    order("west", "hats", 600_000, due: 1h)
    _ = tasks.all(
      () => {
        expect get("east", "coats", 0, patience: until(100s)) == whole(80_000)
      },
      () => {
        expect get("west", "hats", 0, patience: until(180s)) == whole(600_000)
      },
      () => for intervals in 1..8 {
        wait(until(10s * intervals) - 1ms)
        expect number(send("east 2", "ORDERS"), "sent") <= intervals * 10_000
      },
    )
    check_nothing_was_raised(ceiling: 40_000, spent: 0)
  })
}

test "an order is refused if its site's speed can't carry it, and a raise allows for the speed" {
  with_short_intervals(() => {
    set_speed("east", 6_000)
    expect send_order("east", "coats", 600_000, due: 100s) == "ERR late"
    expect reasons("east").is_empty()

    order("east", "coats", 600_000, due: 120s)
    expect reasons("east") == [
      "from=40000 to=48667 added_cents=6934 cause=order site=east bundle=coats"
        + " deadline=2027-03-01T09:02:00.000Z needed=600000 possible=522000 free_left=3",
    ]
    expect get("east", "coats", 0, patience: until(120s)) == whole(600_000)
    expect reasons("east").size == 1
  })
}

test "a site's speed has to carry all of its orders together" {
  with_short_intervals(() => {
    set_speed("east", 4_000)
    order("east", "coats", 200_000, due: 100s)
    expect send_order("east", "hats", 200_000, due: 100s) == "ERR late"
    order("east", "hats", 200_000, due: 120s)
    _ = tasks.all(
      () => {
        expect get("east 2", "hats", 0, patience: until(120s)) == whole(200_000)
      },
      () => {
        expect get("east", "coats", 0, patience: until(100s)) == whole(200_000)
      },
    )
    check_nothing_was_raised(ceiling: 40_000, spent: 0)
  })
}

test "a site that's too far behind for its speed keeps what it can take, and gets no raise" {
  with_short_intervals(() => {
    set_speed("east", 6_000)
    order("east", "coats", 400_000, due: 100s)
    wait(until(50s))
    expect get("east", "coats", 0, end: 1).last_line == "OK"
    expect number(send("east", "ORDERS"), "reserved") == 3 * 54_000 + 2 * 40_000 - 1

    expect get("east", "coats", 0, patience: until(150s)) == whole(400_000)
    expect reasons("east").is_empty()
    expect recorded("east").all(bytes => bytes <= 60_000)
  })
}

test "four slow sites share the free intervals side by side, with no raise" {
  with_short_intervals(() => {
    sites = ["east", "west", "north", "south"]
    _ = tasks.map(sites, site => {
      sign_in("{site} 3")
      set_speed("{site} 3", 10_000)
      order("{site} 3", site, 320_000, due: 100s)
      expect get("{site} 3", site, 0, patience: until(100s)) == whole(320_000)
    })

    check_nothing_was_raised(ceiling: 40_000, spent: 3)
  })
}

test "a slow site with a later deadline is served from the start, if it has to be" {
  with_short_intervals(() => {
    set_speed("west", 2_000)
    order("east", "coats", 160_000, due: 80s)
    order("west", "hats", 170_000, due: 100s)
    _ = tasks.all(
      () => {
        expect get("east", "coats", 0, patience: until(80s)) == whole(160_000)
      },
      () => {
        expect get("west", "hats", 0, patience: until(100s)) == whole(170_000)
      },
    )
    check_nothing_was_raised(ceiling: 40_000, spent: 0)
  })
}

test "the earliest deadline still goes first, if a slow site has time to wait" {
  with_short_intervals(() => {
    set_speed("west", 2_000)
    size = 76_000  // West may have a piece or two before east's GET arrives.
    order("east", "coats", size, due: 80s)
    order("west", "hats", 140_000, due: 100s)
    _ = tasks.all(
      () => {
        expect get("east", "coats", 0, patience: until(20s)) == whole(size)
      },
      () => {
        expect get("west", "hats", 0, patience: until(100s)) == whole(140_000)
      },
    )
    check_nothing_was_raised(ceiling: 40_000, spent: 0)
  })
}

test "a slow site with the earliest deadline gets its whole share, beside a fast one" {
  with_short_intervals(() => {
    set_speed("east", 2_000)
    order("east", "coats", 70_000, due: 600s)
    order("west", "hats", 120_000, due: 1h)
    _ = tasks.all(
      () => {
        expect get("east", "coats", 0, patience: until(40s)) == whole(70_000)
      },
      () => {
        expect get("west", "hats", 0, patience: until(50s)) == whole(120_000)
      },
    )
  })
}

test "a slow site's order that nobody fetches holds up nobody, and spends no free interval" {
  with_short_intervals(() => {
    set_speed("east", 10_000)
    order("east", "coats", 260_000, due: 30s)
    order("west", "hats", 160_000, due: 1h)
    expect get("west", "hats", 0, patience: until(40s)) == whole(160_000)
    check_nothing_was_raised(ceiling: 40_000, spent: 0)
  })
}

// On the link alone, west's hats would have several intervals to spare at either size.
test "late bytes go ahead of a slow site only while its speed leaves it an interval to spare" {
  with_short_intervals(() => {
    order("east", "coats", 38_000, due: 10s)
    set_speed("west", 2_000)
    has_spare = each(true, false)
    (size, late_by) = if has_spare { (80_000, 20s) } else { (120_000, 30s) }

    wait(until(10s))
    order("west", "hats", size, due: 80s)
    _ = tasks.all(
      () => {
        expect get("east", "coats", 0, patience: until(late_by)) == whole(38_000)
      },
      () => {
        expect get("west", "hats", 0, patience: until(80s)) == whole(size)
      },
      () => {
        wait(until(20s) - 1ms)
        sent = number(send("west 2", "ORDERS"), "sent")
        expect if has_spare { sent <= 2_000 } else { sent >= 16_000 }
      },
    )
    check_nothing_was_raised(ceiling: 40_000, spent: 0)
  })
}

test "a site's late bytes leave its own later order an interval to spare" {
  with_short_intervals(() => {
    set_speed("east", 2_000)
    order("east", "coats", 80_000, due: 50s)
    wait(until(40s))
    sign_in("east 3")
    wait(until(50s))
    order("east 3", "hats", 40_000, due: 100s)
    _ = tasks.all(
      () => {
        expect get("east 3", "hats", 0, patience: until(91s)) == whole(40_000)
      },
      () => {
        sign_in("east 4")
        expect get("east 4", "coats", 0, patience: until(120s)) == whole(80_000)
      },
      () => {
        wait(until(60s))
        sign_in("east 5")
        expect number(send("east 5", "ORDERS").lines()[1], "sent") >= 18_000
      },
    )
  })
}

test "a first speed is judged like an order, and removing it raises nothing" {
  with_short_intervals(() => {
    order("east", "coats", 600_000, due: 120s)
    expect send("east", "SPEED 4000") == "ERR late"
    expect send("east", "SPEED") == "OK speed=none"
    expect reasons("east").is_empty()

    set_speed("east", 6_000)
    if each(true, false) { expect send("east", "SPEED none") == "OK speed=none" }
    expect get("east", "coats", 0, patience: until(120s)) == whole(600_000)
    expect reasons("east") == [
      "from=40000 to=48667 added_cents=6934 cause=speed site=east bundle=coats"
        + " deadline=2027-03-01T09:02:00.000Z needed=600000 possible=522000 free_left=3",
    ]
  })
}

test "a speed that's lowered during a GET is kept to, and the deadline is still met" {
  with_short_intervals(() => {
    if each(true, false) { set_speed("east", 10_000) }
    order("east", "coats", 160_000, due: 90s)
    order("west", "hats", 160_000, due: 80s)
    _ = tasks.all(
      () => {
        expect get("east", "coats", 0, patience: until(90s)) == whole(160_000)
      },
      () => {
        expect get("west", "hats", 0, patience: until(80s)) == whole(160_000)
      },
      () => {
        wait(until(5s))
        expect send("east 2", "SPEED 2000") == "ERR late"
        set_speed("east 2", 2_200)
      },
    )
    check_nothing_was_raised(ceiling: 40_000, spent: 0)
  })
}

test "a lower speed shrinks its site's partial reservation, and raises nothing" {
  with_short_intervals(() => {
    set_speed("east", 4_000)
    order("east", "coats", 340_000, due: 100s)
    wait(until(50s))
    expect get("east", "coats", 0, end: 1).last_line == "OK"
    expect number(send("east", "ORDERS"), "reserved") > 160_000

    set_speed("east", 2_000)
    expect 80_000 < number(send("east", "ORDERS"), "reserved") <= 90_000
    expect reasons("east").is_empty()
  })
}

test "when a site lowers its speed as it orders, only one of them gets the room" {
  with_short_intervals(() => {
    order("east", "coats", 100_000, due: 100s)
    write_file("bundles/hats", pictures(100_000))
    replies = simulate(
      only: [],
      () => tasks.all(
        () => send("east", "SPEED 2000"),
        () => send("east 2", "ORDER hats {at(100s)}"),
      ),
    )
    expect [replies.0, replies.1].count(reply => reply == "ERR late") == 1
  })
}

test "--max-speed stands in for no speed or a higher one, and SPEED still shows what was set" {
  with_server("--interval 60 --free 2 --link 4000 --max-speed 1000", () => {
    speed = each("none", "3000", "100000000000")
    expect send("east", "SPEED {speed}") == "OK speed={speed}"
    expect send("east", "SPEED") == "OK speed={speed}"
    expect send_order("east", "coats", 2 * 54_000 + 1, due: 2m) == "ERR late"
    order("east", "coats", 107_000, due: 2m)
    expect get("east", "coats", 0, patience: until(2m)) == whole(107_000)
    expect recorded("east").max() is some(most) and most <= 60_000
    expect reasons("east").is_empty()
  })
}

test "an order that a restart leaves too little speed for keeps what still fits" {
  with_server("--interval 60 --free 2 --link 4000", () => {
    order("east", "coats", 150_000, due: 2m)
    restart(:deploy, more_flags: "--interval 60 --link 4000 --max-speed 1000")
    expect get("east", "coats", 0) == whole(150_000)
    expect recorded("east").max() is some(most) and most <= 60_000
    expect reasons("east").is_empty()
  })
}

// **Falls**

test "a fall outlasts a kill, and stops at the month's first ceiling whatever the options are" {
  with_short_intervals(() => {
    order("east", "coats", 1_640_000, due: 100s)
    restart(:kill, more_flags: "--interval 10 --link 40000 --ceiling 2000")
    wait(until(30s))
    expect number(send("east", "BILL 2027-04"), "ceiling") == 20_000
    expect send("east", "CLOSE coats") == "OK"
    (bill, why) = (send("east", "BILL"), send("east", "WHY"))
    expect bill.contains(" ceiling=40000 projected_cents=32000 ")
    expect reasons("east")[1..]
      == ["from=80000 to=40000 added_cents=-32000 cause=close site=east bundle=coats"]

    restart(:kill)
    expect (send("east", "BILL"), send("east", "WHY")) == (bill, why)
  })
}

test "an order whose file is removed keeps its reservation and its raise, until it's closed" {
  with_full_size(() => {
    write_zeros("coats", 82_000_000)
    expect send("east", "ORDER coats {at(10s)}") == "OK size=82000000"
    expect number(send("east", "BILL"), "ceiling") == 4_000_000

    remove_file("bundles/coats")
    expect send("east", "GET coats 0") == "ERR missing"
    expect send("east", "ORDER coats {at(10s)}") == "ERR missing"
    expect number(send("east", "ORDERS"), "reserved") == 82_000_000

    expect send("east", "CLOSE coats") == "OK"
    expect reasons("east")[1..]
      == ["from=4000000 to=2000000 added_cents=-80000 cause=close site=east bundle=coats"]
  })
}

test "a download that's under way is paced by the ceiling from its fall on" {
  with_server("--interval 60 --free 1", () => {
    order("east", "coats", 200_000, due: 5m)
    order("west", "hats", 30_000, due: 3h)
    (download, _) = tasks.all(
      () => get("west", "hats", 0),
      () => {
        wait(3s)
        expect send("east", "CLOSE coats") == "OK"
      },
    )
    expect download == whole(30_000)
    expect recorded("west") == List.filled(5, 6_000)
  })
}

test "when one site closes as another orders, the ceiling ends up at what's left" {
  with_server("--interval 60 --free 0", () => {
    order("east", "coats", 100_000, due: 5m)
    write_file("bundles/hats", pictures(40_000))
    replies = simulate(
      only: [],
      () => tasks.all(() => send("east", "CLOSE coats"), () => send("west", "ORDER hats {at(5m)}")),
    )
    expect replies == ("OK", "OK size=40000")
    expect number(send("east", "BILL"), "ceiling") == 8_000
    expect unexplained_cents("east") == 800
  })
}

test "whatever fails, a closed order is gone along with its raise" {
  with_server("--interval 60 --free 0", () => {
    order("east", "coats", 400_000, due: 1h)
    reply = simulate(() => send("east", "CLOSE coats"))

    restart(:power_loss)
    orders = number(send("east", "ORDERS"), "lines")
    expect orders == 0 or reply != "OK"
    expect reasons("east").size == 2 - orders
    expect (number(send("east", "BILL"), "ceiling") > 6_000) == (orders == 1)
    expect unexplained_cents("east") == 800
  })
}
