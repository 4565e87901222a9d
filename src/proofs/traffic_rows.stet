// The terms and lemmas that traffic_rows.stet's proofs use.
part of traffic_rows

spec fn JamRows.shows(self, k: Lane, drawn: Jam?) -> Bool {
  jam = drawn else return @delay[k] == 0
  @start[k] == jam.start and @end[k] == jam.start + jam.lasts and @delay[k] == jam.delay
}

spec fn JamRows.true_delay(self, k: Lane, now: Int) -> Int {
  if now < @start[k] { 0 } else { max(min(now + @delay[k], Int(@end[k])) - now, 0) }
}

spec fn worst_delay(layers: [JamRows], k: Lane, now: Int) -> Int {
  claim result >= 0

  last = layers.last() else return 0
  max(worst_delay(layers[..layers.size - 1], k, now), last.true_delay(k, now))
}

spec fn RoadFacts.shows(self, layers: [JamRows], depot: Depot, nights: [Night], id: Int) -> Bool {
  depot.map.roads.get(id)?.from == @from
    and @first_layer <= @layers_end <= layers.size
    and depot.jams_by_road.get(id) is some(jams)
    and delay_alike(layers[@first_layer..@layers_end], nights, jams)
}

spec fn delay_alike(layers: [JamRows], nights: [Night], jams: [JamId]) -> Bool {
  nights.size == width and every k: Lane, now: u16 {
    worst_delay(layers, k, now) == nights[k].worst_delay(jams, now)
  }
}

spec fn are_drawn(jams: [JamRows], happens: [Bool], nights: [Night]) -> Bool {
  nights.size == width and happens.size <= jams.size and every id in 0..happens.size {
    every k in 0..width {
      id < nights[k].jams.size
        and if happens[id] {
          jams[id].shows(k, nights[k].jams[id])
        } else {
          nights[k].jams[id] is none
        }
    }
  }
}
