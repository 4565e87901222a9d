// Tables of each driver's and each load's chances.
import unicode
import ./clock { show }
import ./depot { Departure, Depot }
import ./nights { Nights, average }
import ./trial { Rated, Trial }

pub fn plan(depot: Depot, trial: Trial, trips: [Rated], tried: Size) -> Text {
  alone = trips.count(rated => rated.trip is :alone(_))
  relays = (trips.size - alone).with_noun("relay")
  loners = alone.with_noun("driver")
  choices = tried.with_noun("trip")
  "{relays} and {loners} alone, from {choices} tried {nights_played(trial)}\n\n"
    + trips_table(depot, trial.nights, trips)
}

// `usual` is the best plan with nobody moved.
pub fn totals(chosen: [Rated], usual: [Rated]) -> Text {
  (total, usual_total) = (chosen.sum(rated => rated.points), usual.sum(rated => rated.points))
  "\n{total} points in all, against {usual_total} at the usual times\n"
}

pub fn comparison(depot: Depot, trial: Trial, trips: [Rated]) -> Text {
  "Yards from best to worst, and then going alone, {nights_played(trial)}\n\n"
    + trips_table(depot, trial.nights, trips)
}

fn nights_played(trial: Trial) -> Text {
  "on {trial.nights.with_noun("night")} (seed {trial.seed})"
}

table Column | title: Str       | align: unicode.Align {
  yard       | "Yard"           | :left
  driver     | "Driver"         | :left
  leaves     | "Leaves"         | :left
  stranded   | "Stranded"       | :right
  home_late  | "Home late"      | :right
  home       | "Avg home"       | :right
  latest     | "Latest (night)" | :left
  load       | "Load"           | :left
  load_late  | "Late"           | :right
  arrives    | "Avg arrival"    | :right
  points     | "Points"         | :right
}

// A row for each driver, beside the load that the driver sets out with.
fn trips_table(depot: Depot, nights: Nights, trips: [Rated]) -> Text {
  columns = Column.all.filter(column => column != :leaves or depot.has_windows)
  var rows: List<List<Text>> = [columns.map(column => Text(column.title))]
  for rated in trips {
    if rows.size > 1 { rows.push([]) }
    yard = match rated.trip {
      :alone(_) => "(alone)"
      :relay(relay) => depot.yard_name(relay.yard)
    }

    for i, id in rated.trip.departures() {
      departure = depot.departures[id]
      total = rated.tallies[i]
      rows.push(columns.map(column => match column {
        :yard => if i == 0 { Text(yard) } else { "" }
        :driver => departure.load.driver
        :leaves => leaving_time(departure)
        :stranded => percent(total.stranded, nights)
        :home_late => percent(total.home_late, nights)
        :home => show(departure.leaves + average(total.driver_minutes, nights))
        :latest => "{show(total.latest_home)} ({total.worst_night})"
        :load => departure.load.name
        :load_late => percent(total.load_late, nights)
        :arrives => show(departure.leaves + average(total.load_minutes, nights))
        :points => if i == 0 { "{rated.points}" } else { "" }
      }))
    }
  }

  unicode.format_table(rows, columns.map(column => column.align))
}

fn leaving_time(departure: Departure) -> Text {
  if departure.minutes_moved() == 0 { return show(departure.leaves) }
  sign = if departure.leaves < departure.load.window.usual { "-" } else { "+" }
  "{show(departure.leaves)} ({sign}{departure.minutes_moved()})"
}

// A share of the nights. Rounding never turns "rarely" into "never", or "nearly always" into
// "always".
type Chance = never_seen | rare | tenths_of_percent(Int) | nearly_always | always

fn chance(count: Size, nights: Nights) -> Chance {
  require count <= nights
  claim (result is :never_seen) == (count == 0)
  claim (result is :always) == (count == nights)
  claim if result is :rare { 1000 * count < nights }
  claim if result is :nearly_always { 1000 * count > 999 * nights }
  claim if result is :tenths_of_percent(tenths) {
    1 <= tenths <= 999 and 2 * (tenths * nights - 1000 * count).abs() <= nights
  }

  if count == 0 { return :never_seen }
  if count == nights { return :always }
  if 1000 * count < nights { return :rare }
  if 1000 * count > 999 * nights { return :nearly_always }
  :tenths_of_percent(average(1000 * count, nights))
}

fn percent(count: Size, nights: Nights) -> Text {
  match chance(count, nights) {
    :never_seen => "0%"
    :rare => "<0.1%"
    :tenths_of_percent(tenths) => "{tenths / 10}.{tenths % 10}%"
    :nearly_always => ">99.9%"
    :always => "100%"
  }
}

expect [0, 1, 9, 10, 1235, 9990, 9991, 10_000].map(count => percent(count, 10_000))
  == ["0%", "<0.1%", "<0.1%", "0.1%", "12.4%", "99.9%", ">99.9%", "100%"]
