// A server that paces bulk downloads under percentile billing. README.md describes it.
import cli
import io
import net
import system
import tasks
import server/config
import server/listener
import server/saved_state
import ./billing { Price }
import ./bundles
import ./calendar { Calendar, IntervalSeconds }
import ./delivery
import ./state { database }
import ./talk
import ./terms { LinkRate, Rate, Terms, default_max_speed }

// Nothing can read a bundle except the code that records each piece before it's sent.
claim never uses bundles.Bundle.read except [delivery.deliver]

// Paces bulk downloads, and keeps its bursts in the intervals that the bill ignores.
data Options is cli.Cli {
  listen: net.Address,                      // where sites connect
  bundles: cli.File,                        // the folder of files that they can order
  data: cli.File,                           // the folder for the server's records
  link: LinkRate,                           // the full speed, in bytes a second
  ceiling: Rate,                            // the speed of ordinary traffic, in bytes a second
  max_ceiling: Rate?,                       // the most that deadlines may raise it to
  max_speed: LinkRate = default_max_speed,  // the most that this machine can send to one site
  price: Price,                             // cents a month for each megabit a second
  interval: IntervalSeconds = 300,          // the seconds in one of the carrier's intervals
  free: Size?,                              // how many intervals it ignores a month (5% by default)
}
  where ceiling * 10 <= link * 9, "--ceiling can be nine tenths of --link at most",
    ceiling <= (max_ceiling else ceiling), "--max-ceiling is under --ceiling"

fn Options.terms(self) -> Terms {
  Terms {
    calendar: Calendar { seconds: @interval },
    free: @free,
    price: @price,
    link: @link,
    ceiling: @ceiling,
    max_ceiling: @max_ceiling,
    max_speed: @max_speed,
  }
}

// Intervals of two lengths can't be ranked together.
fn check_calendar(calendar: Calendar) {
  saved = database.state().calendar else return
  if saved != calendar {
    fail config.exit_error(2, "the records in --data were made with --interval {saved.seconds}")
  }
}

fn run_listener(address: net.Address, origin: talk.Origin) {
  has_listened = listener.serve(
    address.host,
    address.port,
    talk.options,
    port => Console.line("listening on {address.line_with_port(port)}"),
    connection => talk.handle_connection(edit connection, origin),
    talk.send_goodbye,
  )
  if not has_listened { tasks.quit(1) }
}

// The exit code is 2 for a bad setting, 3 if the data is in use, 4 if it's damaged, and 1 for any
// other failure.
fn main() {
  system.private_file_modes()  // so that this machine's other users can't read what it saves
  options = cli.read<Options>("peaks")
  origin = talk.Origin {
    tokens: config.tokens_from_env("TOKENS"),
    folder: io.Folder.open_to_read(options.bundles.path()),
    terms: options.terms(),
  }

  with saved_state.Store = database.open_in(options.data.path(), saved_state.Options {}) {
    check_calendar(origin.terms.calendar)
    database.upkeep().run(() => run_listener(options.listen, origin))
  }
}
