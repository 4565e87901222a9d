// The vector version of traffic.stet: the traffic of 64 nights, with a row for each number.
import splitmix
import ./clock { Minutes }
import ./depot { Depot }
import ./lanes { NightNumbers, Row, any_lane, width }
import ./roads { PlaceId, RoadId }
import ./traffic { JamPattern, NightKey, Traffic }

// A night without the jam has no delay in its lane.
pub data JamRows { start: Row, end: Row, delay: Row }

// Where a road starts, and its part of `layers`.
data RoadFacts { from: PlaceId, first_layer: u32, layers_end: u32 }

// The rows are in lists of their own, so that none lies across two cache lines.
pub type TrafficRows {
  pub readonly clear: List<Row>,
  jams: List<JamRows>,  // for each of the depot's patterns
  roads: List<RoadFacts> = [],
  layers: List<JamRows> = [],  // the jams again, road by road
}

pub fn TrafficRows.new(depot: Depot) -> TrafficRows {
  blank: Row = [0; width]
  TrafficRows {
    clear: List.filled(depot.map.roads.size, blank),
    jams: List.filled(depot.jams.size, JamRows { start: blank, end: blank, delay: blank }),
  }
}

pub simd fn TrafficRows.draw(edit self, depot: Depot, traffic: Traffic, nights: NightNumbers) {
  var keys: NightKeys = [0; width]
  for k in 0..width { keys[k] = traffic.night_key(nights[k]) }
  for id, road in traffic.roads {
    edit clear = @clear[id]
    for k in 0..width {
      clear[k] = roll(keys[k] ^ road.key, 1, road.least, road.most)
    }
  }

  var happens = List<Bool>()
  for id, jam in traffic.jams { happens.push(draw_jam(edit @jams[id], keys, jam)) }

  @roads.clear()
  @layers.clear()
  for id, road in depot.map.roads {
    first_layer = u32(@layers.size)
    for jam in depot.jams_by_road[id] {
      if happens[jam] { add_to_layers(edit @layers, first_layer, @jams[jam]) }
    }

    @roads.push(RoadFacts { from: road.from, first_layer, layers_end: u32(@layers.size) })
  }
}

// A road's jams seldom happen on the same night. So each lane of the jam goes in the first of the
// road's layers where that lane is free, and there are fewer layers to drive through than jams.
inline fn add_to_layers(edit layers: List<JamRows>, first: Size, jam: JamRows) {
  var waiting = copy jam.delay
  for edit layer in layers[first..] {
    for k in 0..width {
      is_free = layer.delay[k] == 0
      layer.start[k] = if is_free { jam.start[k] } else { layer.start[k] }
      layer.end[k] = if is_free { jam.end[k] } else { layer.end[k] }
      layer.delay[k] = if is_free { waiting[k] } else { layer.delay[k] }
      waiting[k] = if is_free { 0 } else { waiting[k] }
    }
  }

  if any_lane(k => waiting[k] != 0) { layers.push(JamRows { ..jam, delay: waiting }) }
}

type NightKeys = [NightKey; width]

// Returns false, and leaves the rows as they were, if the jam happens on none of the nights.
inline fn draw_jam(edit rows: JamRows, keys: NightKeys, jam: JamPattern) -> Bool {
  entry = jam.entry
  var chance: Row = [0; width]
  for k in 0..width { chance[k] = below(keys[k] ^ jam.key, 1, 100 * 100) }
  percent = u16(entry.percent.units)
  if not any_lane(k => chance[k] < percent) { return false }

  (earliest, latest) = (entry.starts.0.minute, entry.starts.1.minute)
  (shortest, longest) = entry.lasts
  (least, most) = entry.delay
  var start: Row = [0; width], lasts: Row = [0; width], delay: Row = [0; width]
  for k in 0..width { start[k] = roll(keys[k] ^ jam.key, 2, earliest, latest) }
  for k in 0..width { lasts[k] = roll(keys[k] ^ jam.key, 3, shortest, longest) }
  for k in 0..width { delay[k] = roll(keys[k] ^ jam.key, 4, least, most) }
  for k in 0..width {
    happens = chance[k] < percent
    rows.start[k] = if happens { start[k] } else { 0 }
    rows.end[k] = if happens { start[k] +% lasts[k] } else { 0 }
    rows.delay[k] = if happens { delay[k] } else { 0 }
  }

  true
}

inline fn roll(dice: u64, throw: u64, least: Minutes, most: Minutes) -> u16 {
  u16(least) +% below(dice, throw, u16.wrap(most - least + 1))
}

// The dice's first or a later throw, scaled to a number below `count`. That's the high half of a
// 128-bit product, which vectors have to put together from two smaller ones.
inline fn below(dice: u64, throw: u64, count: u16) -> u16 {
  bits = splitmix.mix(dice +% throw *% splitmix.increment)
  low = (bits & 0xffff_ffff) * u64(count)
  high = (bits >> 32) * u64(count)
  u16.wrap((high + (low >> 32)) >> 32)
}

test "a throw is scaled as the plain version does it" (dice: u64, count: u16) {
  var state = dice
  expect u64(below(dice, 1, count)) == splitmix.next(edit state).mul_high(u64(count))
}

// A road on these nights.
pub data RoadRows { from: PlaceId, clear: read Row, jams: [JamRows] }

pub inline fn TrafficRows.road(self, id: RoadId) -> RoadRows {
  road = @roads[id]
  RoadRows { from: road.from, clear: @clear[id], jams: @layers[road.first_layer..road.layers_end] }
}

// When a truck that enters the road at `now` gets to its end.
pub inline fn RoadRows.arrival(self, now: Row) -> Row {
  var arrives = now
  for jam in @jams {
    for k in 0..width {
      freed = min(now[k] +% jam.delay[k], jam.end[k])
      arrives[k] = if now[k] >= jam.start[k] { max(arrives[k], freed) } else { arrives[k] }
    }
  }

  for k in 0..width { arrives[k] +%= @clear[k] }
  arrives
}
