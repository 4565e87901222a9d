// The vector version of traffic.stet: the traffic of 64 nights, with a row for each number.
part proofs/traffic_rows

import splitmix
import ./clock { Minutes, max_minutes }
import ./depot { Depot, JamId }
import ./lanes { Lane, NightNumbers, Row, any_lane, are_minutes, width }
import ./roads { PlaceId, RoadId }
import ./traffic { Jam, JamPattern, Night, NightKey, RoadPattern, Traffic }

// A night without the jam has no delay in its lane.
pub data JamRows { start: Row, end: Row, delay: Row }

// Where a road starts, and its part of `layers`.
data RoadFacts { from: PlaceId, first_layer: u32, layers_end: u32 }

// The rows are in lists of their own, so that none lies across two cache lines.
pub type TrafficRows {
  pub readonly clear: List<Row>,
  jams: List<JamRows>,  // for each of the depot's patterns
  roads: List<RoadFacts> = [],
  layers: List<JamRows> = [],  // the jams again, road by road
  pub readonly nights: ProofOnly<List<Night>> = proof_only([]),
}

// Each lane has the plain version's road times for its night.
pub spec fn TrafficRows.is_drawn(self, depot: Depot) -> Bool {
  opaque

  claim if result { @nights.size == width }

  @nights.size == width
    and @roads.size == depot.map.roads.size
    and @clear.size == @roads.size
    and (every layer in @layers { are_minutes(layer.delay) })
    and every id, road in @roads {
      road.shows(@layers, depot, @nights, id)
        and every k in 0..width { @clear[id][k] == @nights[k].clear_minutes(id) }
    }
}

pub fn TrafficRows.new(depot: Depot) -> TrafficRows {
  blank: Row = [0; width]
  TrafficRows {
    clear: List.filled(depot.map.roads.size, blank),
    jams: List.filled(depot.jams.size, JamRows { start: blank, end: blank, delay: blank }),
  }
}

pub simd fn TrafficRows.draw(edit self, depot: Depot, traffic: Traffic, nights: NightNumbers) {
  require @clear.size == depot.map.roads.size
  proved require traffic.is_for(depot)
  claim @is_drawn(depot)
  claim @nights.size == width and every k in 0..width { @nights[k] == traffic.night(nights[k]) }

  @nights = proof_only(nights[..].map(number => traffic.night(number)))
  var keys: NightKeys = [0; width]
  for k in 0..width { keys[k] = traffic.night_key(nights[k]) }
  for id, road in traffic.roads {
    invariant every done in 0..id {
      done < @clear.size
        and every k in 0..width { @clear[done][k] == @nights[k].clear_minutes(done) }
    }

    draw_road(edit @clear[id], keys, road)
  }

  var happens = List<Bool>()
  for id, jam in traffic.jams {
    invariant happens.size == id and are_drawn(@jams, happens, @nights)

    happens.push(draw_jam(edit @jams[id], keys, jam))
  }

  @roads.clear()
  @layers.clear()
  for id, road in depot.map.roads {
    invariant @roads.size == id and every layer in @layers { are_minutes(layer.delay) }
    invariant every done, facts in @roads { facts.shows(@layers, depot, @nights, done) }

    first_layer = u32(@layers.size)
    spec earlier = @layers
    add_road(edit @layers, depot.jams_by_road[id], @jams, happens, @nights)
    prove every facts in @roads {
      @layers[facts.first_layer..facts.layers_end] == earlier[facts.first_layer..facts.layers_end]
    }

    @roads.push(RoadFacts { from: road.from, first_layer, layers_end: u32(@layers.size) })
  }
}

// Adds the layers of a road that has the jams `ids`.
inline fn add_road(
  edit layers: List<JamRows>,
  ids: [JamId],
  jams: [JamRows],
  happens: [Bool],
  nights: ProofOnly<List<Night>>,
) {
  proved require are_drawn(jams, happens, nights),
    every layer in layers { are_minutes(layer.delay) }
  claim (old layers).is_prefix_of(layers), every layer in layers { are_minutes(layer.delay) }
  claim delay_alike(layers[old layers.size..], nights, ids)

  first = layers.size
  for id in ids {
    if happens[id] { add_to_layers(edit layers, first, jams[id]) }
  }
}

// A road's jams seldom happen on the same night. So each lane of the jam goes in the first of the
// road's layers where that lane is free, and there are fewer layers to drive through than jams.
inline fn add_to_layers(edit layers: List<JamRows>, first: Size, jam: JamRows) {
  proved require first <= layers.size
  proved require are_minutes(jam.delay), every layer in layers { are_minutes(layer.delay) }
  claim (old layers)[..first].is_prefix_of(layers),
    every layer in layers { are_minutes(layer.delay) }
  claim every k: Lane, now: u16 {
    worst_delay(layers[first..], k, now)
      == max(worst_delay((old layers)[first..], k, now), jam.true_delay(k, now))
  }

  var waiting = copy jam.delay
  for i in first..layers.size {
    invariant every k: Lane, now: u16 {
      max(
        worst_delay(layers[first..i], k, now),
        JamRows { ..jam, delay: waiting }.true_delay(k, now),
      ) == max(worst_delay((old layers)[first..i], k, now), jam.true_delay(k, now))
    }

    fill_free_lanes(edit layers[i], jam, edit waiting)
  }

  if any_lane(k => waiting[k] != 0) { layers.push(JamRows { ..jam, delay: waiting }) }
}

inline fn fill_free_lanes(edit layer: JamRows, jam: JamRows, edit waiting: Row) {
  proved require are_minutes(layer.delay), are_minutes(waiting)
  claim are_minutes(layer.delay), are_minutes(waiting)
  claim every k: Lane, now: u16 {
    max(layer.true_delay(k, now), JamRows { ..jam, delay: waiting }.true_delay(k, now)) == max(
      (old layer).true_delay(k, now),
      JamRows { ..jam, delay: old waiting }.true_delay(k, now),
    )
  }

  for k in 0..width {
    is_free = layer.delay[k] == 0
    layer.start[k] = if is_free { jam.start[k] } else { layer.start[k] }
    layer.end[k] = if is_free { jam.end[k] } else { layer.end[k] }
    layer.delay[k] = if is_free { waiting[k] } else { layer.delay[k] }
    waiting[k] = if is_free { 0 } else { waiting[k] }
  }
}

type NightKeys = [NightKey; width]

inline fn draw_road(edit clear: Row, keys: NightKeys, road: RoadPattern) {
  claim every k in 0..width { clear[k] == road.draw(keys[k]) }

  for k in 0..width {
    clear[k] = roll(keys[k] ^ road.key, 1, road.least, road.most)
  }
}

// Returns false, and leaves the rows as they were, if the jam happens on none of the nights.
inline fn draw_jam(edit rows: JamRows, keys: NightKeys, jam: JamPattern) -> Bool {
  claim every k in 0..width {
    if result { rows.shows(k, jam.draw(keys[k])) } else { jam.draw(keys[k]) is none }
  }

  entry = jam.entry
  var chance: Row = [0; width]
  for k in 0..width { chance[k] = below(keys[k] ^ jam.key, 1, 100 * 100) }
  percent = u16(entry.percent.units)
  if not any_lane(k => chance[k] < percent) { return false }

  (earliest, latest) = (entry.starts.0.minute, entry.starts.1.minute)
  (shortest, longest) = entry.lasts
  (least, most) = entry.delay
  var start: Row = [0; width], lasts: Row = [0; width], delay: Row = [0; width]
  for k in 0..width { start[k] = roll(keys[k] ^ jam.key, 2, earliest, latest) }
  for k in 0..width { lasts[k] = roll(keys[k] ^ jam.key, 3, shortest, longest) }
  for k in 0..width { delay[k] = roll(keys[k] ^ jam.key, 4, least, most) }
  for k in 0..width {
    happens = chance[k] < percent
    rows.start[k] = if happens { start[k] } else { 0 }
    rows.end[k] = if happens { start[k] +% lasts[k] } else { 0 }
    rows.delay[k] = if happens { delay[k] } else { 0 }
  }

  true
}

inline fn roll(dice: u64, throw: u64, least: Minutes, most: Minutes) -> u16 {
  u16(least) +% below(dice, throw, u16.wrap(most - least + 1))
}

// The dice's first or a later throw, scaled to a number below `count`. That's the high half of a
// 128-bit product, which vectors have to put together from two smaller ones.
inline fn below(dice: u64, throw: u64, count: u16) -> u16 {
  claim result == splitmix.mix(dice +% throw *% splitmix.increment).mul_high(u64(count))

  bits = splitmix.mix(dice +% throw *% splitmix.increment)
  low = (bits & 0xffff_ffff) * u64(count)
  high = (bits >> 32) * u64(count)
  u16.wrap((high + (low >> 32)) >> 32)
}

test "a throw is scaled as the plain version does it" (dice: u64, count: u16) {
  var state = dice
  expect u64(below(dice, 1, count)) == splitmix.next(edit state).mul_high(u64(count))
}

// A road on these nights.
pub data RoadRows { from: PlaceId, clear: read Row, jams: [JamRows] }

pub spec fn RoadRows.true_minutes(self, k: Lane, now: Int) -> Int {
  @clear[k] + worst_delay(@jams, k, now)
}

pub spec fn RoadRows.is_in_range(self) -> Bool {
  are_minutes(@clear) and every jam in @jams { are_minutes(jam.delay) }
}

pub spec fn RoadRows.shows(self, depot: Depot, nights: [Night], id: RoadId) -> Bool {
  nights.size == width
    and @is_in_range()
    and depot.map.roads.get(id)?.from == @from
    and (every k in 0..width { @clear[k] == nights[k].clear_minutes(id) })
    and every k: Lane, now: u16 {
      @true_minutes(k, now) == nights[k].true_minutes(depot, id, now)
    }
}

pub inline fn TrafficRows.road(self, id: RoadId) -> RoadRows {
  claim every depot: Depot {
    if @is_drawn(depot) { result.shows(depot, @nights, id) }
  }

  road = @roads[id]
  RoadRows { from: road.from, clear: @clear[id], jams: @layers[road.first_layer..road.layers_end] }
}

// When a truck that enters the road at `now` gets to its end.
pub inline fn RoadRows.arrival(self, now: Row) -> Row {
  proved require @is_in_range(), every k in 0..width { now[k] + 2 * max_minutes <= u16.max_value() }
  claim every k in 0..width { result[k] == now[k] + @true_minutes(k, now[k]) }

  var arrives = now
  for i, jam in @jams {
    invariant every k in 0..width {
      arrives[k] == now[k] + worst_delay(@jams[..i], k, now[k])
        and arrives[k] <= now[k] + max_minutes
    }

    for k in 0..width {
      freed = min(now[k] +% jam.delay[k], jam.end[k])
      arrives[k] = if now[k] >= jam.start[k] { max(arrives[k], freed) } else { arrives[k] }
    }
  }

  for k in 0..width { arrives[k] +%= @clear[k] }
  arrives
}
