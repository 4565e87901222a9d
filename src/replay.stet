// Tells what happened to one trip on one night.
import unicode
import ./clock { show }
import ./depot { Depot }
import ./diary { Entry }
import ./plain { Custody, Story }
import ./traffic { Night }

pub fn text(depot: Depot, night: Night, stories: [Story]) -> Text {
  var sections: List<Text> = [jams_section(depot, night)]
  for story in stories { sections.push(driver_section(depot, night, story)) }
  for story in stories { sections.push(trailer_section(depot, story)) }
  sections.join("\n")
}

fn jams_section(depot: Depot, night: Night) -> Text {
  var rows = List<List<Text>>()
  for id, drawn in night.jams {
    jam = drawn else continue
    rows.push([
      span(jam.start, jam.start + jam.lasts),
      "{depot.jams[id].name}, up to {jam.delay} min on each road",
    ])
  }

  section(if rows.is_empty() { "No jams" } else { "Jams" }, rows)
}

fn driver_section(depot: Depot, night: Night, story: Story) -> Text {
  departure = depot.departures[story.departure]
  stranded = if story.outcome.is_stranded { "is stranded, and " } else { "" }
  section(
    "{departure.load.driver} {stranded}gets home {arrival(story.outcome.driver_home, departure.load.home_by)}",
    join_stops(story.diary)
      .map(entry => [span(entry.from, entry.until), activity(depot, night, entry)]),
  )
}

// A driver who waits out a jam takes one break after another. Those are told as one.
fn join_stops(diary: [Entry]) -> List<Entry> {
  diary
    .chunks_by(entry => entry.activity)
    .map(run => Entry { ..run[0], until: run[run.size - 1].until })
}

fn activity(depot: Depot, night: Night, entry: Entry) -> Text {
  place = depot.place_name(entry.place)
  match entry.activity {
    :drive(road) => {
      drive = "drives from {place} to {depot.place_name(depot.map.roads[road].to)}"
      delay = entry.until - entry.from - night.clear[road]
      if delay > 0 { "{drive}, {delay} min in a jam" } else { drive }
    }
    :take_break if entry.until - entry.from > depot.limits.break_minutes => {
      "waits at {place} for the road to clear"
    }
    :take_break => "takes a break at {place}"
    :rest => "ends the shift, and rests at {place}"
    :wait => "waits at {place}"
    :hitch => "hitches the other trailer"
  }
}

fn trailer_section(depot: Depot, story: Story) -> Text {
  departure = depot.departures[story.departure]
  section(
    "The trailer of {departure.load.name} arrives {arrival(story.outcome.load_arrives, departure.load.due)}",
    story.trailer[1..].map(custody => custody_row(depot, custody)),
  )
}

fn custody_row(depot: Depot, custody: Custody) -> List<Text> {
  when = if custody.until is some(until) { span(custody.from, until) } else { show(custody.from) }
  match custody.holder {
    :driver(id) => [when, "with {depot.departures[id].load.driver}"]
    :yard(place) => [when, "in the yard at {depot.place_name(place)}"]
  }
}

fn arrival(minute: Size, deadline: Size) -> Text {
  verdict = if minute > deadline { "{minute - deadline} min late" } else { "on time" }
  "at {show(minute)}, {verdict}"
}

fn span(from: Size, until: Size) -> Text { "{show(from)}-{show(until)}" }

fn section(title: Str, rows: [List<Text>]) -> Text {
  "{title}\n" + unicode.format_table(rows.map(row => ["", row[0], row[1]]), [])
}
