// Lays out what the commands print. A report comes in parts, so that several cores can make it, and
// it needn't all be held at once.
part columns

import printf
import unicode
import ./camping { Stay }
import ./crew { ms_per_hour }
import ./page { Page, Places, width_of }
import ./plan { Plan }
import ./profile { Profile }
import ./stretches { Stretch }
import ./survey { meters }
import ./trips { Oversized, Trip }

// Some of the items of a list.
pub data IndexRange { from: Size, to: Size }

fn ranges(count: Size, most: Size) -> List<IndexRange> {
  // Each item is in just one range, so no row of a report is lost or printed twice.
  claim every i, range in result {
    range.from == (result.get(i - 1)?.to else 0) and range.from < range.to
  }

  claim (result.last()?.to else 0) == count

  List.filled_by(count.ceil_div(most), i => IndexRange {
    from: i * most,
    to: min((i + 1) * most, count),
  })
}

// About how many bytes a row, or a trip, takes.
const row_bytes = 64
const trip_bytes = 400

pub type Ranking { trail: Profile, order: List<u32> }
  claim stretches.is_ranking(@order, @trail)

pub fn Ranking.new(take trail: Profile) -> Ranking {
  order = stretches.worst_first(trail)
  Ranking { trail, order }
}

pub fn Ranking.parts(self, part_bytes: Size) -> List<IndexRange> {
  ranges(@order.size, part_bytes.ceil_div(row_bytes))
}

// Returns CSV.
pub fn Ranking.text(self, part: IndexRange) -> List<u8> {
  var out = Page(row_bytes * (part.to - part.from))
  if part.from == 0 {
    out.add("{stretch_columns.map(column => column.name).join(",")}\n")
  }

  for place in part.from..part.to {
    if @order.get(place + 8) is some(soon) { stretches.prefetch(@trail, soon) }
    row = Row(place + 1, stretches.at(@trail, @order[place]))
    add_csv_row(edit out, stretch_columns, row)
  }

  out.finish()
}

// Rounds up to a hundredth, which is the precision of --hours. So a time prints as within the
// crew's hours exactly when it is.
fn hundredths_of_hours(ms: Int) -> Int { ms.ceil_div(ms_per_hour / 100) }

// Ends the title of a day's work.
inline fn add_times(edit out: Page, walk: Int, repair: Int) {
  out.add(": ")
  out.add_number(hundredths_of_hours(walk + repair), 2)
  out.add(" h, of which ")
  out.add_number(hundredths_of_hours(walk), 2)
  out.add(" h is walking\n")
}

fn place_name(name: Str, at: Int) -> Text {
  "{printf.replace_control_chars(name)} at {meters(at)} m"
}

// How a trailhead is named in a trip's title, and at the end of a table's row.
data Names { in_title: Text, in_table: Text }

pub type WorkList {
  plan: Plan,
  names: List<Names>,
  oversized_widths: [Size; oversized_columns.size],
}

pub type Part = trips(IndexRange) | oversized(IndexRange)

inline fn job_row(plan: Plan, job: Size) -> Row {
  Row(plan.repairs[job].rank, plan.stretch_of(job))
}

inline fn oversized_row(plan: Plan, alone: Oversized) -> Row {
  var row = job_row(plan, alone.job)
  row.set(:hours, hundredths_of_hours(alone.walk + alone.repair))
  row.set(:walking, hundredths_of_hours(alone.walk))
  row
}

pub fn WorkList.new(take plan: Plan) -> WorkList {
  names = plan.trailheads.map(trailhead => Names {
    in_title: ", from {place_name(trailhead.name, trailhead.at)}",
    in_table: last_cell(trailhead.name),
  })

  oversized_widths =
    widths_of(oversized_columns, plan.schedule.oversized, alone => oversized_row(plan, alone))
  WorkList { plan, names, oversized_widths }
}

// The first part has the summary, so it's there even if there are no trips.
pub fn WorkList.parts(self, part_bytes: Size) -> List<Part> {
  var of_trips = ranges(@plan.schedule.trips.size, part_bytes.ceil_div(trip_bytes))
  if of_trips.is_empty() { of_trips.push(IndexRange { from: 0, to: 0 }) }
  of_oversized = ranges(@plan.schedule.oversized.size, part_bytes.ceil_div(2 * row_bytes))
  of_trips.map(range => Part.trips(range)) + of_oversized.map(range => Part.oversized(range))
}

pub fn WorkList.text(self, part: Part) -> List<u8> {
  match part {
    :trips(range) => @trips_text(range)
    :oversized(range) => @oversized_text(range)
  }
}

fn summary(plan: Plan) -> Text {
  if plan.repairs.is_empty() { return "No stretch has worn tread.\n" }

  planned = plan.schedule.trips.sum(trip => trip.jobs.size)
  planned_cm = plan.schedule.trips.sum(trip => trip.jobs.sum(job => Int(plan.repairs[job].worn_cm)))
  worn_cm = plan.repairs.sum(repair => Int(repair.worn_cm))
  noun = if plan.repairs.size == 1 { "stretch" } else { "stretches" }
  "Planned: {planned} of {plan.repairs.size} worn {noun}, "
    + "and {meters(planned_cm)} of {meters(worn_cm)} m of worn tread.\n"
}

// Ends a camping trip's title, and adds its days.
fn add_stay(edit out: Page, plan: Plan, stay: Stay) {
  camp = plan.camps[stay.camp]
  out.add(", camping at {place_name(camp.name, camp.at)}: {stay.days.size} days\n")
  for index, day in stay.days {
    out.add("Day ")
    out.add_number(index + 1, 0)
    add_times(edit out, day.walk, day.repair)
    if day.portions.is_empty() { continue }

    var rows = day.portions.map(portion => {
      var row = job_row(plan, portion.job)
      row.set(:today_m, portion.worn_cm)
      row
    })

    add_table(edit out, camping_columns, edit rows)
  }
}

fn WorkList.trips_text(self, range: IndexRange) -> List<u8> {
  var out = Page(trip_bytes * (range.to - range.from)), rows = List<Row>()
  if range.from == 0 { out.add(summary(@plan)) }
  for index in range.from..range.to {
    if @plan.schedule.trips.get(index + 2) is some(soon) {
      for job in soon.jobs { stretches.prefetch(@plan.trail, @plan.repairs[job].stretch) }
    }

    trip = @plan.schedule.trips[index]
    out.add("\nTrip ")
    out.add_number(index + 1, 0)
    out.add(@names[trip.base].in_title)
    match trip.kind {
      :camping(stay) => add_stay(edit out, @plan, stay)
      :day(walk, repair) => {
        add_times(edit out, walk, repair)
        rows.clear()
        for job in trip.jobs { rows.push(job_row(@plan, job)) }
        add_table(edit out, stretch_columns, edit rows)
      }
    }
  }

  out.finish()
}

fn WorkList.oversized_text(self, range: IndexRange) -> List<u8> {
  var out = Page(2 * row_bytes * (range.to - range.from))
  if range.from == 0 {
    out.add("\nPassed over, since each is too much for one trip:\n")
    add_headings(edit out, oversized_columns, @oversized_widths)
    out.add(last_cell("trailhead"))
  }

  for alone in @plan.schedule.oversized[range.from..range.to] {
    add_row(edit out, oversized_columns, @oversized_widths, oversized_row(@plan, alone))
    out.add(@names[alone.base].in_table)
  }

  out.finish()
}
