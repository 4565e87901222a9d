// Finds the few relays that have a say in the plan, without playing all the others to the end.
//
// A pair of loads has a relay for each yard and each two times. One has no say if its points are
// above its pair's ceiling (assignment.stet). So each relay has a floor, which is raised step by
// step for as long as it's under the ceiling:
//  1. Every relay starts with a rough floor (rough.stet).
//  2. It's opened, and gets a closer floor for each tier of nights (floor.stet).
//  3. It's played a tier at a time, and its real points take the place of each tier's floor.
//
// The ceilings depend on the points, so they're worked out from guesses, and again after each
// round. The search ends when every relay is either played out or above its ceiling. So a poor
// guess costs time, but can't change the plan.
import ./assignment
import ./clock { max_minutes }
import ./depot { DepartureId, Depot, LoadId }
import ./depot_file { Penalties, Penalty }
import ./floor
import ./nights { NightSet }
import ./plain
import ./rough { RoughFloors }
import ./sweep
import ./sweeper { Sweeper }
import ./tally { Tallies, Tally }
import ./tiers
import ./trial { Rated, Trial, best_alone }
import ./trip { Relay, Trip }

// The points of an average night.
type Points = u32

// In place of the rough floor of a relay that's been opened, or isn't possible.
const taken = Points.max_value()

// No night costs a relay that many points, even if all goes wrong for both drivers, and both are
// moved as far as can be.
claim every penalties: Penalties, late_price: Penalty {
  moving = penalties.moved * max_minutes / 60
  2 * (penalties.driver_points(plain.last_minute, 1, 1) + late_price + moving) < taken
}

// About this many relays are played first, to learn how far their floors fall short.
const sample_size = 16

// The first guesses, in percent of the usual gap. The usual start has to open at most
// `most_opened_first` relays for each pair.
const usual_start = 60
const low_start = 7
const most_opened_first = 32

// Opening takes more memory for each relay than is kept afterward.
const most_opened_at_once = 32_768

// Within a round, the ceilings are worked out again after this many nights' play for each pair.
// That keeps them to a small part of the time. Opening a relay is `floor_speedup` times as quick as
// play.
const nights_between_ceilings = 40
const floor_speedup = 16

// The weight of a pair whose stake is the average one.
const usual_weight = 1024

// A relay in little room, with its position among the depot's `load_pairs`.
data Slot { pair: u32, outbound: u32, inbound: u32, yard: u32 }

data Opened {
  slot: Slot,
  rough: Points,
  least: Points,  // the floor so far, which is exact once every tier has been played
  tiers_played: u32 = 0,
  begun: u32 = 0,  // its row in Search.tallies and past_floors, once a tier has been played
}

// The sums of how far each step's floor fell short, for the relays that have been played out, and
// of those relays' stakes.
data Gaps { count: Size = 0, stakes: Size = 0, rough: Int = 0, before_tier: List<Int> }

type Search {
  depot: read Depot,
  trial: Trial,
  sweeper: Sweeper,
  tiers: List<NightSet>,
  alone: List<Rated>,        // for each departure
  rough: List<Points>,       // a row for each pair of departures, with an item for each yard
  // These three have an item for each pair of loads.
  alone_points: List<Size>,  // if both go alone, at their best times
  lowest_rough: List<Points>,
  stakes: List<Size>,
  opened: List<Opened> = [],
  // A row for each opened relay, with an item for each tier: a floor for the tiers after that one.
  later_floors: List<Points> = [],
  // These two have a row for each relay whose play has begun. `past_floors` has an item for each
  // tier, which is the relay's whole floor just before that tier was played.
  tallies: List<Tallies> = [],
  past_floors: List<Points> = [],
  gaps: Gaps,
}

// Returns each departure alone, and then the relays that were played out, in the order of the
// candidates.
pub fn shortlist(depot: Depot, trial: Trial, tier_step: Size = tiers.step_nights) -> List<Rated> {
  var search = Search(depot, trial, tier_step)
  search.run()
  search.alone + search.played_out()
}

fn Search.run(edit self) {
  @play_sample()
  var round = @first_round()
  while @has_work(round) {
    percent = round.percent
    @play_round(round)
    round = @plan_round(next_percent(percent))
  }
}

// A round guesses that each floor falls short by `percent` of the usual gap. It has the ceilings
// that come of that, and the relays under them that have yet to be opened.
data Round { percent: Size, ceilings: List<Int>, unopened: List<Slot> }

fn Search.plan_round(self, percent: Size) -> Round {
  ceilings = @ceilings(percent)
  Round { percent, unopened: @unopened_under(ceilings), ceilings }
}

// Low guesses waste no play, but take many rounds. They're worth it in two cases:
//  - The stakes differ, so a few huge gaps put the usual one far above that of a good relay.
//  - So many relays look alike that a few more rounds cost less than opening them all.
fn Search.first_round(self) -> Round {
  if @stakes.min() == @stakes.max() {
    usual = @plan_round(usual_start)
    if usual.unopened.size <= most_opened_first * usual.ceilings.size { return usual }
  }

  @plan_round(low_start)
}

// The guesses grow until no relay is left. The limit only keeps their arithmetic within an Int.
fn next_percent(percent: Size) -> Size { min(3 * percent, 1 << 30) }

fn Search.has_work(self, round: Round) -> Bool {
  not round.unopened.is_empty() or @opened.any(each => @is_due(each, round.ceilings))
}

// Opens the round's relays, and then plays each tier in turn for those still under their ceilings.
fn Search.play_round(edit self, take round: Round) {
  var ceilings = take round.ceilings
  var nights_played = round.unopened.size * @trial.nights / floor_speedup
  @open(take round.unopened)
  for tier in 0..@tiers.size {
    if nights_played > ceilings.size * nights_between_ceilings {
      ceilings = @ceilings(round.percent)
      nights_played = 0
    }

    nights_played += @play(tier, ceilings) * @tiers[tier].count()
  }
}

fn Slot.relay(self) -> Relay {
  Relay { outbound: @outbound, inbound: @inbound, yard: @yard }
}

// The points of a night on which all goes wrong for a pair. A floor falls short by the mishaps that
// it misses, so gaps grow with the stake. One guess for all pairs would be far too high for most,
// if a few loads were dear, and nearly every relay would be opened.
fn stake(depot: Depot, one: LoadId, other: LoadId) -> Size {
  drivers = 2 * depot.penalties.driver_points(depot.limits.shift, 1, 1)
  drivers + depot.loads[one].late_price + depot.loads[other].late_price
}

// Visits each two departures that a pair of loads can make, with their row of rough floors.
inline fn for_each_timing(depot: Depot, pair: Size, visit: fn(DepartureId, DepartureId, Size)) {
  (one, other) = depot.load_pairs().ids(pair)
  (firsts, timings) = (depot.first_departures, depot.departure_pairs())
  for outbound in firsts[one]..firsts[one + 1] {
    for inbound in firsts[other]..firsts[other + 1] {
      visit(outbound, inbound, timings.position(outbound, inbound))
    }
  }
}

fn Search.new(depot: Depot, trial: Trial, tier_step: Size) -> Search {
  var sweeper = Sweeper(depot, trial.seed, trial.cores)
  floors = RoughFloors(depot, edit sweeper, trial.nights)
  (pairs, timings) = (depot.load_pairs(), depot.departure_pairs())
  var rough = List.filled(timings.size() * depot.yards.size, taken)
  rough.parallel_chunks(max(depot.yards.size, 1), (start, edit row) => {
    (outbound, inbound) = timings.ids(start / row.size)
    for yard in 0..row.size {
      relay = Relay { outbound, inbound, yard }
      if relay.is_possible(depot) { row[yard] = Points(floors.of(depot, relay)) }
    }
  })

  tallies = floors.alone()
  alone = List.filled_by(tallies.size, id => trial.rate(depot, :alone(id), tallies[id]))
  by_load = List.filled_by(depot.loads.size, load => best_alone(depot, alone, load).points)
  sorted = tiers.sort_nights(depot, sweeper.traffic, trial.nights, tier_step)
  Search {
    depot,
    trial,
    sweeper,
    gaps: Gaps { before_tier: List.filled(sorted.size, 0) },
    tiers: sorted,
    alone_points: pairs.map((one, other) => by_load[one] + by_load[other]),
    alone,
    lowest_rough: List.filled_by(pairs.size(), pair => lowest(rough, pair, depot)),
    rough,
    stakes: pairs.map((one, other) => stake(depot, one, other)),
  }
}

fn lowest(rough: [Points], pair: Size, depot: Depot) -> Points {
  var least = taken
  for_each_timing(depot, pair, (_, _, row) => {
    for points in rough.chunk(row, depot.yards.size) { least = min(least, points) }
  })

  least
}

// Plays out some of the relays that look best by their rough floors.
fn Search.play_sample(edit self) {
  round = @plan_round(percent: 0)
  best = round.unopened
  @open(best.chunks(max(best.size / sample_size, 1)).map(run => run[0]))

  no_ceilings = round.ceilings.map(_ => Int.max_value())
  for tier in 0..@tiers.size { _ = @play(tier, no_ceilings) }
}

// Each pair's ceiling, if each floor falls short by `percent` of the usual gap for its stake.
fn Search.ceilings(self, percent: Size) -> List<Int> {
  rough_guess = @gaps.guess(@gaps.rough, percent)
  guesses = @gaps.before_tier.map(sum => @gaps.guess(sum, percent)) + [0]
  weights = @gaps.weights(@stakes)
  var costs = List.filled_by(weights.size, pair => {
    @lowest_rough[pair] + rough_guess * weights[pair] / usual_weight
  })

  for each in @opened {
    edit cost = costs[each.slot.pair]
    cost =
      min(cost, each.least + guesses[each.tiers_played] * weights[each.slot.pair] / usual_weight)
  }

  // As in the planner, a pair costs its points less those of going alone, or nothing if that's
  // more.
  for pair, edit cost in costs { cost = min(cost - @alone_points[pair], 0) }
  pairs = @depot.load_pairs()
  var ceilings = assignment.find_ceilings(pairs.rows, pairs.columns, costs)
  for pair, edit ceiling in ceilings { ceiling += @alone_points[pair] }
  ceilings
}

// Notes how far a relay's floors fell short of its points.
fn Gaps.add(edit self, points: Size, stake: Size, rough: Points, past_floors: [Points]) {
  @count += 1
  @stakes += stake
  @rough += points - rough
  for tier, before in past_floors { @before_tier[tier] += points - before }
}

// The 1 lets a guess grow with `percent`, even where no gap has been seen. No relay has as many
// points as `taken`, so it needn't grow past that.
fn Gaps.guess(self, sum: Int, percent: Size) -> Int {
  min((sum / max(@count, 1) + 1) * percent / 100, taken)
}

// How each stake compares with those of the relays that have been played out. It's rounded up, so
// that every pair's guess grows.
fn Gaps.weights(self, stakes: [Size]) -> List<Size> {
  if @count == 0 { return List.filled(stakes.size, usual_weight) }
  average = @stakes / @count
  stakes.map(each => (each * usual_weight).ceil_div(average))
}

fn Search.unopened_under(self, ceilings: [Int]) -> List<Slot> {
  var slots = List<Slot>()
  for pair, ceiling in ceilings {
    if @lowest_rough[pair] > ceiling { continue }
    for_each_timing(@depot, pair, (outbound, inbound, row) => {
      for yard, points in @rough.chunk(row, @depot.yards.size) {
        if points <= ceiling and points != taken {
          slots.push(Slot {
            pair: u32(pair),
            outbound: u32(outbound),
            inbound: u32(inbound),
            yard: u32(yard),
          })
        }
      }
    })
  }

  slots
}

fn Search.is_due(self, each: Opened, ceilings: [Int]) -> Bool {
  each.tiers_played < @tiers.size and each.least <= ceilings[each.slot.pair]
}

fn Search.open(edit self, take slots: List<Slot>) {
  // A sweep's branches are easier to predict when one trip is much like the last.
  slots.sort_by_int(slot => slot.yard)
  for chunk in slots.chunks(most_opened_at_once) { @open_chunk(chunk) }
}

fn Search.open_chunk(edit self, slots: [Slot]) {
  relays = slots.map(slot => slot.relay())
  by_tier = floor.floors(edit @sweeper, relays, @tiers)
  for i, slot in slots {
    var left = by_tier.sum(sums => sums[i])
    row = @depot.departure_pairs().position(slot.outbound, slot.inbound)
    rough = replace(edit @rough[row * @depot.yards.size + slot.yard], taken)
    if rough == @lowest_rough[slot.pair] {
      @lowest_rough[slot.pair] = lowest(@rough, slot.pair, @depot)
    }

    moving = Trip.relay(relays[i]).move_points(@depot)
    @opened.push(Opened { slot, rough, least: Points(left / @trial.nights + moving) })
    for sums in by_tier {
      left -= sums[i]
      @later_floors.push(Points(left / @trial.nights))
    }
  }
}

// Plays one tier for the relays that have come to it, and aren't above their ceilings. Returns how
// many there were.
fn Search.play(edit self, tier: Size, ceilings: [Int]) -> Size {
  var due = List<Size>()
  for id, each in @opened {
    if each.tiers_played == tier and @is_due(each, ceilings) { due.push(id) }
  }

  for ids in due.chunks(sweep.chunk_trips) {
    trips = ids.map(id => Trip.relay(@opened[id].slot.relay()))
    for i, tallies in sweep.play_all(edit @sweeper, trips, @tiers[tier]) {
      @add_tier(ids[i], tallies)
    }
  }

  due.size
}

fn Search.add_tier(edit self, id: Size, tallies: Tallies) {
  edit each = @opened[id]
  tier = each.tiers_played
  if tier == 0 {
    each.begun = u32(@tallies.size)
    @tallies.push([Tally {}; 2])
    @past_floors.grow_by(@tiers.size, 0)
  }

  tally.join(edit @tallies[each.begun], tallies)
  played = @trial.rate(@depot, :relay(each.slot.relay()), @tallies[each.begun]).points

  edit past_floors = @past_floors.chunk(each.begun, @tiers.size)
  past_floors[tier] = each.least
  each.least = Points(played + @later_floors.chunk(id, @tiers.size)[tier])
  each.tiers_played += 1
  if each.tiers_played < @tiers.size { return }

  // Each kind of floor is proved, but how they're put together here isn't.
  if each.rough > played or past_floors.any(before => before > played) {
    panic("a relay's floor was above its points")
  }

  @gaps.add(played, @stakes[each.slot.pair], each.rough, past_floors)
}

fn Search.played_out(self) -> List<Rated> {
  @opened
    .filter(each => each.tiers_played == @tiers.size)
    .sorted_by(each => (each.slot.yard, each.slot.outbound, each.slot.inbound))
    .map(each => Rated {
      trip: :relay(each.slot.relay()),
      tallies: @tallies[each.begun],
      points: each.least,
    })
}
