// A driver's way on from a yard, to the end of the partner's load and then home. The rough floors
// and the closer ones both start from these measures of it.
import ./clock
import ./depot { Depot, Site }
import ./duty { Duty }
import ./lanes { NightNumbers, Row, are_minutes, width }
import ./roads { RoadId }
import ./stops { clear_total, stays_away }
import ./traffic { Night }
import ./traffic_rows { TrafficRows }

// A route's minutes without its jams. Counting only the first 6,000 still gives a floor.
pub inline fn clear_minutes(depot: Depot, traffic: TrafficRows, from: Site, to: Site) -> Row {
  proved require traffic.is_drawn(depot)
  claim is_under_clear(result, traffic.nights, depot.way(from, to))

  var sum: Row = [0; width]
  route = depot.route(from, to)
  for i, road in route {
    invariant is_under_clear(sum, traffic.nights, route[..i])

    clear = traffic.clear[road]
    for k in 0..width { sum[k] = min(sum[k] +% clear[k], u16(clock.max_minutes)) }
  }

  sum
}

pub spec fn is_under_clear(row: Row, nights: [Night], route: [RoadId]) -> Bool {
  opaque

  nights.size == width
    and are_minutes(row)
    and every k in 0..width { row[k] <= clear_total(nights[k], route) }
}

// The rows, for any lanes that hold those nights, are floors under the duty's driving.
pub spec fn are_under_driving(
  delivery: Row,
  way_home: Row,
  duty: Duty,
  numbers: NightNumbers,
) -> Bool {
  opaque

  are_minutes(delivery) and are_minutes(way_home) and every k in 0..width {
    stops.is_under_driving(duty, numbers[k], delivery[k], way_home[k])
  }
}

// For a driver who only gets home at the end of the trip.
pub const whole_trip = u16.max_value()

// How far a driver's way on from a yard goes, on empty roads, before it leads past home. A rest
// that comes sooner is a stranding.
pub fn minutes_away(depot: Depot, yard: Site, to: Site, home: Site) -> u16 {
  claim stays_away(depot, yard, to, home, result)

  if yard.place == home.place { return 0 }
  route = depot.route(yard, to)
  at_home =
    route.find_where(road => depot.map.roads[road].from == home.place) else return whole_trip
  u16(min(depot.route_minutes(route[..at_home]), whole_trip))
}
