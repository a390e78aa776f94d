// The plain version of the reports, which makes a Text of each cell.
import decimal
import printf
import unicode
import ./camping { Day }
import ./crew { ms_per_hour }
import ./plan { Plan }
import ./stretches { Stretch }
import ./survey { meters }
import ./trips { Trip }

const headings: List<Text> = [
  "rank", "from_m", "to_m", "risk", "climb_m", "steep_m", "fall_line_m", "worn_m",
]

fn cells(rank: Int, stretch: Stretch) -> List<Text> {
  [
    "{rank}",
    meters(stretch.from),
    meters(stretch.to),
    decimal.text(stretch.totals.risk(), 2),
    decimal.text(stretch.totals.climb_mm(), 3),
    meters(stretch.totals.steep_cm),
    meters(stretch.totals.fall_line_cm),
    meters(stretch.totals.worn_cm),
  ]
}

// Returns CSV. Its cells are all numbers, so none needs quotes.
pub fn ranking(ranked: [Stretch]) -> Text {
  var out = "{headings.join(",")}\n"
  for index, stretch in ranked { out.add("{cells(index + 1, stretch).join(",")}\n") }
  out
}

// Rounds up to a hundredth, which is the precision of --hours. So a time prints as within the
// crew's hours exactly when it is.
fn hours(ms: Int) -> Text { decimal.text(ms.ceil_div(ms_per_hour / 100), 2) }

fn table_of(rows: [List<Text>], number_columns: Size) -> Text {
  unicode.format_table(rows, List.filled(number_columns, unicode.Align.right))
}

fn day_section(plan: Plan, number: Int, day: Day) -> Text {
  title =
    "Day {number}: {hours(day.walk + day.repair)} h, of which {hours(day.walk)} h is walking\n"
  if day.portions.is_empty() { return title }

  var rows: List<List<Text>> = [headings + ["today_m"]]
  for portion in day.portions.sorted_by(portion => plan.stretch_of(portion.job).from) {
    rows.push(
      cells(plan.repairs[portion.job].rank, plan.stretch_of(portion.job))
        + [meters(portion.worn_cm)]
    )
  }

  title + table_of(rows, headings.size + 1)
}

fn trip_section(plan: Plan, number: Int, trip: Trip) -> Text {
  trailhead = plan.trailheads[trip.base]
  name = printf.replace_control_chars(trailhead.name)
  title = "Trip {number}, from {name} at {meters(trailhead.at)} m"
  match trip.kind {
    :camping(stay) => {
      camp = plan.camps[stay.camp]
      "{title}, camping at {printf.replace_control_chars(camp.name)} at {meters(camp.at)} m: "
        + "{stay.days.size} days\n"
        + List.filled_by(stay.days.size, at => day_section(plan, at + 1, stay.days[at])).join("")
    }
    :day(walk, repair) => {
      jobs = trip.jobs.sorted_by(job => plan.stretch_of(job).from)
      var rows = jobs.map(job => cells(plan.repairs[job].rank, plan.stretch_of(job)))
      rows.insert(0, headings)
      "{title}: {hours(walk + repair)} h, of which {hours(walk)} h is walking\n"
        + table_of(rows, headings.size)
    }
  }
}

fn oversized_section(plan: Plan) -> Text {
  var rows: List<List<Text>> = [headings + ["hours", "walking", "trailhead"]]
  for alone in plan.schedule.oversized {
    needs = [hours(alone.walk + alone.repair), hours(alone.walk), plan.trailheads[alone.base].name]
    rows.push(cells(plan.repairs[alone.job].rank, plan.stretch_of(alone.job)) + needs)
  }

  "Passed over, since each is too much for one trip:\n" + table_of(rows, headings.size + 2)
}

pub fn work_list(plan: Plan) -> Text {
  if plan.repairs.is_empty() { return "No stretch has worn tread.\n" }

  planned = plan.schedule.trips.flat_map(trip => trip.jobs.map(job => plan.stretch_of(job)))
  planned_cm = planned.sum(stretch => stretch.totals.worn_cm)
  worn_cm = plan.repairs.sum(repair => stretches.at(plan.trail, repair.stretch).totals.worn_cm)
  var out = "Planned: {planned.size} of {plan.repairs.size} worn stretch"
  if plan.repairs.size > 1 { out.add("es") }
  out.add(", and {meters(planned_cm)} of {meters(worn_cm)} m of worn tread.\n")
  for index, trip in plan.schedule.trips { out.add("\n{trip_section(plan, index + 1, trip)}") }
  if not plan.schedule.oversized.is_empty() { out.add("\n{oversized_section(plan)}") }
  out
}
