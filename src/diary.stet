// A driver's diary, and what it takes for one to pass an inspection. The inspection is written from
// the spec's rules, and doesn't use the code that applies them.
import ./depot { Departure, Depot }
import ./roads { PlaceId, RoadId }
import ./traffic { Night }

pub type Activity = drive(RoadId) | take_break | rest | wait | hitch

// `place` is where the activity began.
pub data Entry { from: Size, until: Size, place: PlaceId, activity: Activity }

// What an inspector has worked out from the entries so far.
pub spec data Findings {
  now: Int,
  place: PlaceId,
  on_duty: Int = 0,
  driven: Int = 0,
  driven_since_break: Int = 0,
  is_stranded: Bool = false,
}

// Returns none if the diary skips a minute or a road, has a drive that doesn't take the road's true
// time, cuts a rest short, or passes a limit.
pub spec fn inspect(depot: Depot, night: Night, departure: Departure, diary: [Entry]) -> Findings? {
  entry = diary.last()
    else return Findings { now: departure.leaves, place: departure.load.home.place }
  before = try inspect(depot, night, departure, diary[..diary.size - 1])
  before.after(depot, night, departure.load.home.place, entry)
}

spec fn Findings.after(self, depot: Depot, night: Night, home: PlaceId, entry: Entry) -> Findings? {
  limits = depot.limits
  minutes = entry.until - entry.from
  if entry.from != @now or entry.place != @place or minutes <= 0 { return none }

  var next = Findings { ..self, now: entry.until, on_duty: @on_duty + minutes }
  match entry.activity {
    :drive(id) => {
      road = try depot.map.roads.get(id)
      if road.from != @place or minutes != night.true_minutes(depot, id, @now) { return none }
      next.place = road.to
      next.driven += minutes
      next.driven_since_break += minutes
    }
    :take_break | :wait => if minutes >= limits.break_minutes { next.driven_since_break = 0 }
    :rest => {
      if minutes < limits.rest { return none }
      next = Findings { now: next.now, place: @place, is_stranded: @is_stranded or @place != home }
    }
    :hitch => {}
  }

  is_within_limits = next.driven_since_break <= limits.driving_before_break
    and next.driven <= limits.driving_per_shift
    and next.on_duty <= limits.shift
  if is_within_limits { next } else { none }
}

// The driver is at that place at that minute, between one activity and the next.
pub spec fn is_at(
  depot: Depot,
  night: Night,
  departure: Departure,
  diary: [Entry],
  minute: Int,
  place: PlaceId,
) -> Bool {
  any done in 0..diary.size + 1 {
    inspect(depot, night, departure, diary[..done]) is some(found)
      and found.now == minute
      and found.place == place
  }
}

pub proof fn was_at(
  depot: Depot,
  night: Night,
  departure: Departure,
  earlier: [Entry],
  diary: [Entry],
) {
  require earlier.is_prefix_of(diary)
  claim if inspect(depot, night, departure, earlier) is some(found) {
    is_at(depot, night, departure, diary, found.now, found.place)
  }
}
