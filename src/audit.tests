// An inspector, who reads what the plain version says happened and checks it minute by minute. It's
// written from the spec's rules, and doesn't use the code that applies them.
import ./depot { Depot }
import ./diary { Entry }
import ./plain { Holder, Story }
import ./roads { PlaceId, RoadId }
import ./samples
import ./traffic { Night, Traffic }

test "every trip keeps the rules, at every minute" (seed: u64) {
  depot = samples.any_depot(seed, unit: 1 + Int(seed % 3))
  night = Traffic(depot, seed).night(1)
  for trip in samples.every_trip(depot) {
    stories = plain.play(depot, night, trip)
    for story in stories {
      inspect_route(depot, night, story)
      inspect_hours(depot, night, story)
      inspect_trailer(depot, stories, story)
    }
  }
}

// The diary has no gaps, follows the roads at the traffic's pace, and ends at home.
fn inspect_route(depot: Depot, night: Night, story: Story) {
  departure = depot.departures[story.departure]
  var now = Int(departure.leaves), place = departure.load.home.place
  for entry in story.diary {
    expect entry.from == now and entry.place == place
    now = entry.until
    if entry.activity is :drive(road) {
      expect depot.map.roads[road].from == place
      expect entry.until - entry.from == time_on(depot, night, road, entry.from)
      place = depot.map.roads[road].to
    }
  }

  expect place == departure.load.home.place and now == story.outcome.driver_home
  expect story.outcome.is_stranded == story.diary.any(
    entry => entry.activity == :rest and entry.place != departure.load.home.place
  )
}

// The truck is held until its delay is up or the jam is over, for every jam that it finds there.
fn time_on(depot: Depot, night: Night, road: RoadId, enters: Int) -> Int {
  from = depot.place_name(depot.map.roads[road].from)
  to = depot.place_name(depot.map.roads[road].to)
  var held = 0
  for id, pattern in depot.jams {
    jam = night.jams[id] else continue
    is_here = pattern.along == [from, to] or (pattern.both_ways and pattern.along == [to, from])
    if not is_here or enters < jam.start { continue }
    while held < jam.delay and enters + held < jam.start + jam.lasts { held += 1 }
  }

  night.clear[road] + held
}

// No limit is passed, and nobody stops on the way while the next stop is in reach.
fn inspect_hours(depot: Depot, night: Night, story: Story) {
  limits = depot.limits
  var since_break = 0, driven = 0, on_duty = 0
  for i, entry in story.diary {
    next = story.diary[i..].first_where(later => later.activity is :drive(_) | :hitch)
    is_for_the_road =
      entry.activity == :take_break or (entry.activity == :rest and not is_at_swap(story, entry))
    if is_for_the_road {
      :drive(road) = (next else panic("a stop leads to a drive")).activity else panic("as above")
      minutes = time_on(depot, night, road, entry.from)
      expect since_break + minutes > limits.driving_before_break
        or driven + minutes > limits.driving_per_shift
        or on_duty + minutes > limits.shift

      // Nor does a shift end while some number of breaks would bring the next stop in reach.
      if entry.activity == :rest {
        for paused in limits.break_minutes..limits.shift - on_duty by limits.break_minutes {
          later = time_on(depot, night, road, entry.from + paused)
          expect later > limits.driving_before_break
            or driven + later > limits.driving_per_shift
            or on_duty + paused + later > limits.shift
        }
      }
    }

    if entry.activity == :rest {
      expect entry.until - entry.from >= limits.rest
      (since_break, driven, on_duty) = (0, 0, 0)
      continue
    }

    for minute in entry.from..entry.until {
      on_duty += 1
      match entry.activity {
        :drive(_) => (since_break, driven) = (since_break + 1, driven + 1)
        :take_break | :wait => if minute + 1 - entry.from >= limits.break_minutes {
          since_break = 0
        }
        :hitch | :rest => {}
      }

      expect since_break <= limits.driving_before_break
      expect driven <= limits.driving_per_shift and on_duty <= limits.shift
    }
  }
}

// Whether the entry begins as the driver leaves a trailer in the meeting yard.
fn is_at_swap(story: Story, entry: Entry) -> Bool {
  story.trailer.size == 5 and story.trailer[2].from == entry.from
}

// The trailer has one holder at every minute, who has no other trailer. It only changes hands where
// the driver and the yard are in the same place, and it ends where it's bound for.
fn inspect_trailer(depot: Depot, stories: [Story], story: Story) {
  departure = depot.departures[story.departure]
  for minute in 0..=story.outcome.load_arrives + 1 {
    [holder] = holders(story, minute) else panic("one holder at minute {minute}")
    if holder is :driver(_) {
      expect stories.count(other => holders(other, minute).has(holder)) == 1
    }
  }

  expect story.trailer[0].holder == :yard(departure.load.home.place)
  for i in 1..story.trailer.size {
    handover = story.trailer[i].from
    match (story.trailer[i - 1].holder, story.trailer[i].holder) {
      (:yard(place), :driver(id)) | (:driver(id), :yard(place)) => {
        driver =
          stories.first_where(other => other.departure == id) else panic("a driver of this trip")
        expect place_at(depot, driver, handover) == place
      }
      else => panic("a trailer passes between a driver and a yard")
    }
  }

  expect holders(story, story.outcome.load_arrives) == [:yard(departure.load.to.place)]
}

fn holders(story: Story, minute: Int) -> List<Holder> {
  story.trailer
    .filter(custody => custody.from <= minute and minute < (custody.until else minute + 1))
    .map(custody => custody.holder)
}

// Returns none while the driver is between two stops.
fn place_at(depot: Depot, story: Story, minute: Int) -> PlaceId? {
  entry = story.diary.first_where(entry => minute < entry.until)
    else return depot.departures[story.departure].load.home.place
  if entry.activity is :drive(_) and minute > entry.from { none } else { entry.place }
}
