// The command line. Only this module reads or prints anything.
import cli
import io
import system
import ./depot { Depot, Mistake }
import ./lookup { BadRequest }
import ./plain
import ./replay
import ./traffic { Traffic }

// Tests where relay drivers should swap trailers, against many nights of traffic.
data Options {
  seed: u64 = 1,  // another seed gives other nights
  command: Command,
}

type Command =
  | replay(depot: cli.File, names: List<Text>, Replay)  // tell one night of LOAD, or LOAD LOAD YARD

data Replay {
  night: NightNumber = 1,  // which night
}

type NightNumber = Int where 1 <= it <= 1_000_000_000

Options is cli.Cli { command as "COMMAND" }
Replay is cli.Cli

fn run(options: Options) -> Text {
  match options.command {
    :replay(file, names, choice) => {
      depot = Depot.read(io.read(file.path()))
      night = Traffic(depot, options.seed).night(choice.night)
      replay.text(depot, night, plain.play(depot, night, lookup.named_trip(depot, names)))
    }
  }
}

fn main() -> u8 {
  options = cli.read<Options>("relay") catch e { return cli.report(e) }
  report = run(options) catch e {
    return match e {
      Mistake(mistake) => io.report(1, "relay: {system.unquoted_line(mistake.message)}")
      BadRequest(request) => io.report(2, "relay: {system.unquoted_line(request.message)}")
      io.Error(reason) => io.report(2, "relay: {reason}")
    }
  }

  io.with_stdout(add => add(report)) catch e { return io.report(3, "relay: output was lost: {e}") }
  0
}
