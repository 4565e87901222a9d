// Finds the loads, yards and times that a command line names.
import ./clock { Minutes, Time, show }
import ./depot { DepartureId, Depot, Load, LoadId }
import ./trip { Relay, Trip }

pub data BadRequest { message: Text }

fn load(depot: Depot, name: Str) -> LoadId {
  depot.loads.find_where(each => each.name == name)
    else fail BadRequest { message: "there's no load named {name}" }
}

// Takes two loads in either order, and returns the outbound one first.
pub fn pair(depot: Depot, one: Str, other: Str) -> (LoadId, LoadId) {
  a = load(depot, one)
  b = load(depot, other)
  if not min(a, b) < depot.outbound_count <= max(a, b) {
    fail BadRequest { message: "a relay needs one outbound load and one inbound load" }
  }

  (min(a, b), max(a, b))
}

fn usual_departure(depot: Depot, load_id: LoadId) -> DepartureId {
  depot.departures_of(load_id).first_where(id => depot.departures[id].minutes_moved() == 0)
    else panic("a load can always leave at its usual time")
}

// Takes one load, or two loads and a yard.
pub fn named_trip(depot: Depot, names: [Text]) -> Trip {
  if names is [name] { return :alone(usual_departure(depot, load(depot, name))) }
  [one, other, yard_name] = names
    else fail BadRequest { message: "name one load, or two loads and a yard" }

  (outbound, inbound) = pair(depot, one, other)
  yard = depot.yards.find_where(each => depot.place_name(each.site.place) == yard_name)
    else fail BadRequest { message: "there's no yard at {yard_name}" }
  relay = Relay {
    outbound: usual_departure(depot, outbound),
    inbound: usual_departure(depot, inbound),
    yard,
  }

  if not relay.is_possible(depot) {
    fail BadRequest { message: "{yard_name} is where one of those loads is bound" }
  }

  :relay(relay)
}

// When each of the depot's loads leaves. `list` has a time for each load in `names`, which are
// those of a trip, and the other loads keep their usual times.
pub fn leaving_times(depot: Depot, names: [Text], list: Str) -> List<Minutes> {
  _ = named_trip(depot, names)
  loads = names.first_items(2).map(name => load(depot, name))
  given = list.split(',').list()
  if given.size != loads.size {
    fail BadRequest { message: "--leaves needs {loads.size.with_noun("time")}, one for each load" }
  }

  var times = depot.usual_times()
  for i, id in loads { times[id] = leaving_time(depot.loads[id], given[i]) }
  times
}

// Any minute of the window will do, on a step or not.
fn leaving_time(named: Load, text: Str) -> Minutes {
  time = Time.read(text) else fail BadRequest {
    message: "the time for {named.name} in --leaves must be from 00:00 to 99:59",
  }

  if named.window.has(time.minute) { return time.minute }

  (first, last) = (show(named.window.first), show(named.window.last))
  allowed = if first == last { "at {first}" } else { "from {first} to {last}" }
  fail BadRequest { message: "{named.name} can't leave at {time}, but only {allowed}" }
}
