// Tries trips on the same nights, and gives each one points. Fewer are better.
import ./clock { Minutes }
import ./depot { Depot, LoadId, YardId }
import ./duty { trip_points, true_move_points }
import ./nights { Nights, average, numbered }
import ./sweep
import ./sweeper { Cores, Sweeper }
import ./tally { Tallies }
import ./traffic { Traffic }
import ./trip { Trip }

pub data Trial { seed: u64, nights: Nights, cores: Cores, is_plain: Bool = false }

pub data Rated { trip: Trip, tallies: Tallies, points: Size }

// Among a pair's trips, or a lone driver's, the lowest rank is the best.
pub fn Rated.rank(self, depot: Depot) -> (Size, Size, YardId, Minutes, Minutes) {
  minutes_moved = @trip.minutes_moved(depot)
  match @trip {
    :alone(id) => (@points, minutes_moved, 0, depot.departures[id].leaves, 0)
    :relay(relay) => {
      outbound = depot.departures[relay.outbound]
      inbound = depot.departures[relay.inbound]
      (@points, minutes_moved, relay.yard, outbound.leaves, inbound.leaves)
    }
  }
}

// `rated` starts with each departure alone, in order.
pub fn best_alone(depot: Depot, rated: [Rated], load: LoadId) -> Rated {
  claim rated.has(result)

  best = depot.departures_of(load).min_by(id => rated[id].rank(depot))
    else panic("a load can always leave at its usual time")
  rated[best]
}

pub spec fn Trial.is_true(self, depot: Depot, rated: Rated) -> Bool {
  (traffic, numbers) = (Traffic(depot, @seed), numbered(1, @nights))
  tally.are_true(rated.tallies, depot, traffic, rated.trip, numbers)
    and rated.points
      == (trip_points(depot, traffic, rated.trip, numbers) + @nights / 2) / @nights
        + true_move_points(depot, rated.trip)
}

pub fn Trial.run(self, depot: Depot, trips: [Trip]) -> List<Rated> {
  // Either version has the one true tally and points of every trip, on any number of cores.
  claim result.size == trips.size
    and every i, rated in result { rated.trip == trips[i] and @is_true(depot, rated) }

  all = if @is_plain {
    tally.play_all(depot, Traffic(depot, @seed), trips, @nights)
  } else {
    var sweeper = Sweeper(depot, @seed, @cores)
    sweep.play_all(edit sweeper, trips, :range(1, @nights))
  }

  List.filled_by(trips.size, i => @rate(depot, trips[i], all[i]))
}

// The points are those of an average night.
pub fn Trial.rate(self, depot: Depot, trip: Trip, tallies: Tallies) -> Rated {
  Rated {
    trip,
    tallies,
    points: average(tally.total_points(tallies, depot, trip), @nights) + trip.move_points(depot),
  }
}
