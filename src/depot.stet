// A depot whose entries fit together, with its names looked up and its routes worked out.
import unicode
import ./clock { Minutes, PositiveMinutes }
import ./depot_file { DepotFile, JamEntry, Limits, LoadEntry, Penalties, Penalty }
import ./pairs { Pairs }
import ./rewrite { have_same_roads }
import ./roads { PlaceId, RoadId, RoadMap, Route, leads }
import ./window { Window, max_choices }

// Positions in a Depot's lists.
pub type LoadId = Size
pub type DepartureId = Size
pub type YardId = Size
pub type JamId = Size

// This keeps a trip's points within the 32 bits that the search and the assignment have for them.
pub const max_route_roads = 50_000

// A place where a route can start or end. `number` is its row and column in the table of routes.
pub data Site { place: PlaceId, number: Size }

// A load as the file gives it, with the driver who sets out with it.
pub data Load {
  id: LoadId,
  name: Text,
  driver: Text,
  home: Site,  // where the load and its driver start
  to: Site,
  window: Window,  // its usual time, and how much sooner or later it could leave
  due: Minutes,
  late_price: Penalty,  // for a night on which it's late: its own, or else the depot's
  home_by: Minutes,
}

// A load that leaves at one of its choices of time. Trips are made of these.
pub data Departure { load: Load, leaves: Minutes }

pub fn Departure.minutes_moved(self) -> Minutes { (@leaves - @load.window.usual).abs() }

pub data Yard { site: Site, swap: Minutes }

pub type Depot {
  pub readonly limits: Limits,
  pub readonly penalties: Penalties,
  pub readonly map: RoadMap,
  pub readonly yards: List<Yard>,
  pub readonly jams: List<JamEntry>,
  pub readonly jams_by_road: List<List<JamId>>,
  pub readonly loads: List<Load>,  // the outbound ones, and then the inbound ones
  pub readonly outbound_count: Size,
  // Each load at each of its choices, load by load and earliest first.
  pub readonly departures: List<Departure>,
  pub readonly outbound_departures: Size,
  pub readonly has_windows: Bool,
  pub readonly window_step: PositiveMinutes,
  // Where each load's departures start, and then where the last ones end.
  pub readonly first_departures: List<DepartureId>,
  sites: Sites,
  routes: List<List<Route>>,
}
  claim every yard in @yards { @sites.has(yard.site) and yard.swap <= @limits.shift }
  claim every load in @loads { @sites.has(load.home) and @sites.has(load.to) }
  claim every departure in @departures {
    @sites.has(departure.load.home) and @sites.has(departure.load.to)
  }
  claim are_choices(@departures, @loads, @window_step)
  claim @sites.are_joined_by(@routes, @map)

// Each departure is a load at one of its choices, and no choice is left out.
pub spec fn are_choices(departures: [Departure], loads: [Load], step: PositiveMinutes) -> Bool {
  departures.all(departure => loads.any(load => departure.is_choice_of(load, step)))
    and every load in loads { load.has_every_choice_in(departures, step) }
}

spec fn Load.has_every_choice_in(self, departures: [Departure], step: PositiveMinutes) -> Bool {
  every leaves: Minutes {
    if @window.is_choice(step, leaves) { departures.has(Departure { load: self, leaves }) }
  }
}

spec fn Departure.is_choice_of(self, load: Load, step: PositiveMinutes) -> Bool {
  @load == load and load.window.is_choice(step, @leaves)
}

// A load's own price takes the place of the depot's.
spec fn have_prices_of(loads: [Load], file: DepotFile) -> Bool {
  entries = file.outbound + file.inbound
  loads.size == entries.size and every id, load in loads {
    match entries[id].load_late {
      some(some(own)) => load.late_price == own
      else => load.late_price == file.penalties.load_late
    }
  }
}

// Something that's wrong in a depot's file.
pub data Mistake { message: Text }

pub fn Depot.read(source: [u8]) -> Depot {
  file = depot_file.parse(source) catch e {
    fail Mistake { message: if e.path.is_empty() { "{e.reason}" } else { "{e.path}: {e.reason}" } }
  }

  Depot(file)
}

pub fn Depot.new(file: DepotFile) -> Depot {
  claim if succeeds {
    result.penalties == file.penalties and have_prices_of(result.loads, file)
  }

  entries = file.outbound + file.inbound
  refuse_repeats("load", entries.map(entry => entry.load))
  refuse_repeats("driver", entries.map(entry => entry.driver))
  refuse_repeats("yard", file.yards.map(yard => yard.place))
  refuse_repeats("jam", file.jams.map(jam => jam.name))

  map = build_map(file)
  var sites = Sites {}, yards = List<Yard>(), loads = List<Load>()
  for yard in file.yards {
    if yard.swap > file.limits.shift {
      fail Mistake { message: "a swap at {yard.place} takes longer than a whole shift" }
    }

    yards.push(Yard { site: sites.add(map, yard.place), swap: yard.swap })
  }

  for id, entry in entries { loads.push(build_load(id, entry, file, map, edit sites)) }

  (departures, first_departures) = list_departures(loads, file.window_step)
  Depot {
    limits: file.limits,
    penalties: file.penalties,
    yards,
    jams: file.jams,
    jams_by_road: group_by_road(file.jams, map),
    loads,
    outbound_count: file.outbound.size,
    departures,
    outbound_departures: first_departures[file.outbound.size],
    has_windows: entries.any(entry => entry.window is not none),
    window_step: file.window_step,
    first_departures,
    routes: sites.routes(map),
    sites,
    map,
  }
}

// The depot that comes of writing a time for each load into the file as `leaves`, with no windows.
pub fn Depot.leaving_at(take self, times: [Minutes]) -> Depot {
  require times.size == @loads.size
  claim have_same_roads(result, old self)
  claim result.loads.size == times.size
    and every departure in result.departures { departure.leaves == departure.load.window.usual }
  claim every id, load in result.loads {
    load == Load { ..(old self).loads[id], window: Window.only(times[id]) }
  }

  loads = List.filled_by(times.size, id => Load { ..@loads[id], window: Window.only(times[id]) })

  (departures, first_departures) = list_departures(loads, @window_step)
  Depot {
    ..self,
    loads,
    departures,
    outbound_departures: @outbound_count,
    has_windows: false,
    first_departures,
  }
}

pub fn Depot.usual_times(self) -> List<Minutes> { @loads.map(load => load.window.usual) }

pub fn Depot.load_pairs(self) -> Pairs {
  Pairs { rows: @outbound_count, columns: @loads.size - @outbound_count }
}

pub fn Depot.departure_pairs(self) -> Pairs {
  Pairs { rows: @outbound_departures, columns: @departures.size - @outbound_departures }
}

pub fn Depot.load_id(self, departure: DepartureId) -> LoadId { @departures[departure].load.id }

pub fn Depot.departures_of(self, load: LoadId) -> List<DepartureId> {
  first = @first_departures[load]
  List.filled_by(@first_departures[load + 1] - first, i => first + i)
}

// What it costs to send a driver out at that time and not the usual one.
pub fn Depot.move_points(self, id: DepartureId) -> Size {
  (@departures[id].minutes_moved() * @penalties.moved).ceil_div(60)
}

pub spec fn Depot.has_site(self, site: Site) -> Bool { @sites.has(site) }

// `route` for claims, which need an answer for any two sites.
pub spec fn Depot.way(self, from: Site, to: Site) -> [RoadId] {
  claim if @has_site(from) and @has_site(to) { leads(@map.roads, result, from.place, to.place) }
  claim if @has_site(from) and @has_site(to) { result.size <= max_route_roads }

  row = @routes.get(from.number) else return []
  row.get(to.number) else []
}

pub fn Depot.route(self, from: Site, to: Site) -> [RoadId] {
  claim result == @way(from, to)

  @routes[from.number][to.number]
}

pub spec fn Depot.empty_minutes(self, route: [RoadId]) -> Int {
  route.sum(id => if id < @map.roads.size { Int(@map.roads[id].minutes) } else { 0 })
}

pub spec fn Depot.has_shortest(self, minutes: [List<Size>]) -> Bool {
  every from: Site, to: Site {
    if minutes.get(from.number) is some(row) and to.number < row.size {
      row[to.number] == @empty_minutes(@way(from, to))
    }
  }
}

// Each route's minutes on empty roads, by the numbers of its two sites.
pub fn Depot.shortest_minutes(self) -> List<List<Size>> {
  claim @has_shortest(result)

  @routes.map(row => row.map(route => @route_minutes(route)))
}

pub fn Depot.route_minutes(self, route: [RoadId]) -> Size {
  claim result == @empty_minutes(route)

  var minutes: Size = 0
  for road in route { minutes += @map.roads[road].minutes }
  minutes
}

pub fn Depot.place_name(self, place: PlaceId) -> Str { @map.places[place] }

pub fn Depot.yard_name(self, yard: YardId) -> Str { @place_name(@yards[yard].site.place) }

// Two spellings are one name if they differ only in case, width, spaces or invisible characters.
fn name_key(name: Str) -> Text {
  visible = unicode.split_where(name, c => unicode.is_default_ignorable(c)).join("")
  unicode.name_key(unicode.words(unicode.nfkc(visible)).join(""))
}

fn refuse_repeats(kind: Str, names: [Text]) {
  var seen = Map<Text, Text>()
  for name in names {
    key = name_key(name)
    if seen.get(key) is some(first) {
      spelling = if name == first { "" } else { ", once as \"{name}\"" }
      fail Mistake { message: "the {kind} {first} is listed twice{spelling}" }
    }

    seen[key] = name
  }
}

// A second spelling would be a place of its own, and its roads wouldn't join the first one's.
fn refuse_second_spellings(places: [Text]) {
  var seen = Map<Text, Text>()
  for place in places {
    first = seen.get_or_insert(name_key(place), place)
    if first != place {
      fail Mistake { message: "the roads name one place in two ways, \"{first}\" and \"{place}\"" }
    }
  }
}

// A driver only leaves a stop when the next one is in reach. So a rested driver has to be able to
// drive every road once its jams have cleared, or would wait for ever.
fn build_map(file: DepotFile) -> RoadMap {
  reach = file.limits.reach()
  var map = RoadMap()
  for road in file.roads {
    name = "the road between {road.from} and {road.to}"
    longest = road.minutes + road.spread
    if longest > reach {
      fail Mistake {
        message: "{name} can take {longest} minutes, but a driver has to stop after {reach}: add a stop along it",
      }
    }

    if not map.join(road.from, road.to, road.minutes, road.spread) {
      fail Mistake { message: "{name} is listed twice" }
    }
  }

  refuse_second_spellings(map.places)
  map
}

fn build_load(
  id: LoadId,
  entry: LoadEntry,
  file: DepotFile,
  map: RoadMap,
  edit sites: Sites,
) -> Load {
  Load {
    id,
    name: entry.load,
    driver: entry.driver,
    home: sites.add(map, entry.from),
    to: sites.add(map, entry.to),
    window: build_window(entry, file.window_step),
    due: entry.due.minute,
    late_price: if entry.load_late is some(some(own)) { own } else { file.penalties.load_late },
    home_by: entry.home_by.minute,
  }
}

fn build_window(entry: LoadEntry, step: PositiveMinutes) -> Window {
  (first, last) = entry.window else return Window.only(entry.leaves.minute)
  built = Window { first: first.minute, usual: entry.leaves.minute, last: last.minute }
  count = built.choices(step).size
  if count > max_choices {
    fail Mistake {
      message: "the window of {entry.load} gives {count} choices, but the most is {max_choices}: narrow it, or raise `window_step`",
    }
  }

  built
}

fn list_departures(loads: [Load], step: PositiveMinutes) -> (List<Departure>, List<DepartureId>) {
  claim are_choices(result.0, loads, step)

  var departures = List<Departure>(), firsts: List<DepartureId> = [0]
  for load in loads {
    for leaves in load.window.choices(step) { departures.push(Departure { load, leaves }) }
    firsts.push(departures.size)
  }

  (departures, firsts)
}

fn group_by_road(jams: [JamEntry], map: RoadMap) -> List<List<JamId>> {
  var by_road = List.filled(map.roads.size, List<JamId>())
  for id, jam in jams {
    for i in 1..jam.along.size {
      by_road[road_between(map, jam.along[i - 1], jam.along[i])].push(id)
      if jam.both_ways {
        by_road[road_between(map, jam.along[i], jam.along[i - 1])].push(id)
      }
    }
  }

  by_road
}

fn place_named(map: RoadMap, name: Str) -> PlaceId {
  map.find_place(name) else fail Mistake { message: "{name} isn't on any road" }
}

fn road_between(map: RoadMap, from: Str, to: Str) -> RoadId {
  map.find_road(place_named(map, from), place_named(map, to))
    else fail Mistake { message: "a jam goes from {from} to {to}, but no single road joins them" }
}

// The places that loads and yards have named so far.
type Sites { places: List<PlaceId> = [] }

spec fn Sites.has(self, site: Site) -> Bool { @places.get(site.number) == site.place }

spec fn Sites.are_joined_by(self, routes: [List<Route>], map: RoadMap) -> Bool {
  routes.size == @places.size
    and every from, row in routes { @are_reached_by(row, @places[from], map) }
}

spec fn Sites.are_reached_by(self, routes: [Route], start: PlaceId, map: RoadMap) -> Bool {
  routes.size == @places.size and every to, route in routes {
    leads(map.roads, route, start, @places[to]) and route.size <= max_route_roads
  }
}

fn Sites.add(edit self, map: RoadMap, name: Str) -> Site {
  place = place_named(map, name)
  if @places.find(place) is some(number) { return Site { place, number } }
  @places.push(place)
  Site { place, number: @places.size - 1 }
}

fn Sites.routes(self, map: RoadMap) -> List<List<Route>> {
  claim if succeeds { @are_joined_by(result, map) }

  @places.map(start => @routes_from(start, map))
}

fn Sites.routes_from(self, start: PlaceId, map: RoadMap) -> List<Route> {
  claim if succeeds { @are_reached_by(result, start, map) }

  var row = List<Route>()
  for i, found in map.routes(start, @places) {
    (from, to) = (map.places[start], map.places[@places[i]])
    route = found else fail Mistake { message: "no roads lead from {from} to {to}" }
    if route.size > max_route_roads {
      most = max_route_roads.with_commas()
      fail Mistake {
        message: "the route from {from} to {to} has more than {most} roads: join some of them",
      }
    }

    row.push(route)
  }

  row
}
