// Draws each night's traffic. A draw depends on the seed, the night's number and the name of the
// road or jam, and on nothing else. So every plan meets the same traffic, even in another run with
// other loads, other yards or more nights.
import fnv
import splitmix
import ./clock { Minutes, PositiveMinutes, max_minutes }
import ./depot { Depot, JamId }
import ./depot_file { JamEntry }
import ./roads { RoadId }

// Every jam is over by this minute.
pub const all_clear = 2 * max_minutes

// A jam as it happens on one night.
pub data Jam { start: Minutes, lasts: Minutes, delay: Minutes }

// The minutes that the jam costs a truck that enters one of its roads at `now`. Nobody is held
// once the jam is over, so a delay that's as long as the jam closes the road.
pub fn Jam.delay_at(self, now: Size) -> Minutes {
  claim result == @true_delay(now)

  end = @start + @lasts
  if @start <= now < end { min(@delay, end - now) } else { 0 }
}

// A truck that finds the jam there is held until its delay is up, or the jam is over.
pub spec fn Jam.true_delay(self, now: Int) -> Int {
  if now < @start { 0 } else { max(min(now + @delay, @start + @lasts) - now, 0) }
}

// Leaving later never gets a truck through a jam sooner. A driver relies on that in giving up on a
// shift.
pub proof fn nobody_overtakes(jam: Jam, earlier: Size, later: Size) {
  require earlier <= later
  claim earlier + jam.delay_at(earlier) <= later + jam.delay_at(later)
}

pub type Night {
  pub readonly clear: List<PositiveMinutes>,  // for each road, tonight's time without jams
  pub readonly jams: List<Jam?>,              // for each of the depot's patterns
}

// Where jams overlap, the worst one counts.
pub spec fn Night.worst_delay(self, jams: [JamId], now: Int) -> Int {
  claim 0 <= result <= max_minutes
  claim now < all_clear or result == 0

  id = jams.last() else return 0
  others = @worst_delay(jams[..jams.size - 1], now)
  if id < @jams.size and @jams[id] is some(jam) { max(others, jam.true_delay(now)) } else { others }
}

pub spec fn Night.clear_minutes(self, road: RoadId) -> Int {
  if road < @clear.size { @clear[road] } else { 0 }
}

// How long a road takes a truck that enters it at `now`.
pub spec fn Night.true_minutes(self, depot: Depot, road: RoadId, now: Int) -> Int {
  @clear_minutes(road) + @worst_delay(depot.jams_by_road.get(road) else [], now)
}

pub fn Night.road_minutes(self, depot: Depot, road: RoadId, now: Size) -> Int {
  claim result == @true_minutes(depot, road, now) and result > 0

  var worst: Minutes = 0
  for id in depot.jams_by_road[road] {
    if @jams[id] is some(jam) { worst = max(worst, jam.delay_at(now)) }
  }

  @clear[road] + worst
}

pub data RoadPattern { key: u64, least: PositiveMinutes, most: Minutes } where least <= most
pub data JamPattern { key: u64, entry: JamEntry }

pub type Traffic {
  seed: u64,
  pub readonly roads: List<RoadPattern>,
  pub readonly jams: List<JamPattern>,
}

pub spec fn Traffic.is_for(self, depot: Depot) -> Bool {
  @roads.size == depot.map.roads.size
    and every id, road in @roads { road.least == depot.map.roads[id].minutes }
}

pub fn Traffic.new(depot: Depot, seed: u64) -> Traffic {
  claim result.is_for(depot)

  Traffic {
    seed,
    // A name has no control characters, so a road's key is never made from a jam's name.
    roads: depot.map.roads.map(road => RoadPattern {
      key: fnv.hash_64("{depot.place_name(road.from)}\n{depot.place_name(road.to)}"),
      least: road.minutes,
      most: road.minutes + road.spread,
    }),
    jams: depot.jams.map(entry => JamPattern { key: fnv.hash_64(entry.name), entry }),
  }
}

pub fn Traffic.night(self, number: Size) -> Night {
  claim never panics
  claim terminates
  claim result.clear.size == @roads.size and result.jams.size == @jams.size
  claim every id, road in @roads { result.clear[id] == road.draw(@night_key(number)) }
  claim every id, jam in @jams { result.jams[id] == jam.draw(@night_key(number)) }

  key = @night_key(number)
  Night { clear: @roads.map(road => road.draw(key)), jams: @jams.map(jam => jam.draw(key)) }
}

// A depot's loads, yards, limits and penalties have no effect on its traffic.
pub proof fn plans_face_identical_traffic(one: Depot, other: Depot, seed: u64, number: Size) {
  require identical(one.map, other.map), identical(one.jams, other.jams)
  claim Traffic(one, seed).night(number) == Traffic(other, seed).night(number)
}

// What all of one night's draws start from.
pub type NightKey = u64

pub inline fn Traffic.night_key(self, number: Size) -> NightKey {
  splitmix.mix(splitmix.mix(@seed) +% u64(number) *% splitmix.increment)
}

pub fn RoadPattern.draw(self, night: NightKey) -> PositiveMinutes {
  claim @least <= result <= @most

  var dice = night ^ @key
  roll(edit dice, @least, @most)
}

pub inline fn JamPattern.draw(self, night: NightKey) -> Jam? {
  entry = @entry
  var dice = night ^ @key
  hundredths_of_a_percent = Int(splitmix.next(edit dice).mul_high(100 * 100))
  if hundredths_of_a_percent >= entry.percent.units { return none }

  start = roll(edit dice, entry.starts.0.minute, entry.starts.1.minute)
  lasts = roll(edit dice, entry.lasts.0, entry.lasts.1)
  Jam { start, lasts, delay: roll(edit dice, entry.delay.0, entry.delay.1) }
}

// Every number from `least` to `most` is equally likely.
fn roll(edit dice: u64, least: Minutes, most: Minutes) -> Minutes {
  require least <= most
  claim least <= result <= most

  least + Int(splitmix.next(edit dice).mul_high(u64(most - least + 1)))
}
