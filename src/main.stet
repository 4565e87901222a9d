// The command line. Only this module reads or prints anything.
import cli
import cores
import io
import system
import ./depot { Depot, Mistake }
import ./lookup { BadRequest }
import ./nights { Nights }
import ./plain
import ./planner
import ./replay
import ./report
import ./traffic { Traffic }
import ./trial { Trial }
import ./warnings

// Tests where relay drivers should swap trailers, against many nights of traffic.
data Options {
  seed: u64 = 1,  // another seed gives other nights
  command: Command,
}

type Command =
  | plan(depot: cli.File, Sweep)  // propose pairings, yards and times
  | compare(depot: cli.File, load: Text, partner: Text, Sweep)  // rank every yard for two loads
  | replay(depot: cli.File, names: List<Text>, Replay)  // tell one night of LOAD, or LOAD LOAD YARD

data Sweep {
  nights: Nights = 10_000,  // how many nights to play
  plain: Bool,              // play one night at a time, for the same answers
}

data Replay {
  night: Nights = 1,  // which night
  leaves: Text?,      // when each load leaves, in the order named, as in 21:10,20:55
}

Options is cli.Cli { command as "COMMAND" }
Sweep is cli.Cli { nights as "-n --nights" }
Replay is cli.Cli { leaves as "--leaves TIMES" }

fn Sweep.trial(self, seed: u64) -> Trial {
  Trial { seed, nights: @nights, cores: cores.count(), is_plain: @plain }
}

fn read_depot(file: cli.File) -> Depot {
  depot = Depot.read(io.read(file.path()))

  // A log would cut a long list of places short.
  for warning in warnings.of(depot) { io.print_error("relay: warning: {warning}") }
  depot
}

fn run(options: Options) -> Text {
  match options.command {
    :plan(file, sweep) => {
      depot = read_depot(file)
      trial = sweep.trial(options.seed)
      plan = planner.best_plan(depot, trial)
      text = report.plan(depot, trial, plan, tried: planner.candidate_count(depot))
      if not depot.has_windows { return text }
      times = depot.usual_times()
      text + report.totals(plan, usual: planner.best_plan(depot.leaving_at(times), trial))
    }
    :compare(file, load, partner, sweep) => {
      depot = read_depot(file)
      (outbound, inbound) = lookup.pair(depot, load, partner)
      trial = sweep.trial(options.seed)
      report.comparison(depot, trial, planner.compare(depot, trial, outbound, inbound))
    }
    :replay(file, names, choice) => {
      var depot = read_depot(file)
      if choice.leaves is some(list) {
        times = lookup.leaving_times(depot, names, list)
        depot = depot.leaving_at(times)
      }

      night = Traffic(depot, options.seed).night(choice.night)
      replay.text(depot, night, plain.play(depot, night, lookup.named_trip(depot, names)))
    }
  }
}

fn main() -> u8 {
  options = cli.read<Options>("relay") catch e { return cli.report(e) }
  output = run(options) catch e {
    return match e {
      Mistake(mistake) => io.report(1, "relay: {system.unquoted_line(mistake.message)}")
      BadRequest(request) => io.report(2, "relay: {system.unquoted_line(request.message)}")
      io.Error(reason) => io.report(2, "relay: {reason}")
    }
  }

  io.with_stdout(add => add(output)) catch e { return io.report(3, "relay: output was lost: {e}") }
  0
}
