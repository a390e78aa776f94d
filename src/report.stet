// Lays out what the commands print. A report comes in parts, so that several cores can make it, and
// it needn't all be held at once.
import printf
import unicode
import ./camping { Stay }
import ./crew { ms_per_hour }
import ./page { Page, Places, width_of }
import ./plan { Plan }
import ./profile { Profile }
import ./stretches { Stretch }
import ./survey { meters }
import ./trips { Oversized, Trip }

// Some of the items of a list.
pub data Span { from: Size, to: Size }

fn spans(count: Size, most: Size) -> List<Span> {
  // Each item is in just one span, so no row of a report is lost or printed twice.
  claim every i, span in result {
    span.from == (result.get(i - 1)?.to else 0) and span.from < span.to
  }

  claim (result.last()?.to else 0) == count

  List.filled_by(count.ceil_div(most), i => Span { from: i * most, to: min((i + 1) * most, count) })
}

// About how many bytes a row, or a trip, takes.
const row_bytes = 64
const trip_bytes = 400

// Every table has the first `stretch_columns` of these, and the stretches that are passed over have
// all.
const headings: [Str] = [
  "rank", "from_m", "to_m", "risk", "climb_m", "steep_m", "fall_line_m", "worn_m", "hours",
  "walking",
]

const places: [Places; 10] = [0, 2, 2, 2, 3, 2, 2, 2, 2, 2]
const stretch_columns = 8

// A day of a camping trip has one more column, of meters.
const day_headings: List<Str> = headings[..stretch_columns] + ["today_m"]
const day_columns = stretch_columns + 1

inline fn cells(rank: Int, stretch: Stretch) -> [Int; stretch_columns] {
  totals = stretch.totals
  [
    rank,
    stretch.from,
    stretch.to,
    totals.risk(),
    totals.climb_mm(),
    totals.steep_cm,
    totals.fall_line_cm,
    totals.worn_cm,
  ]
}

pub type Ranking { trail: Profile, order: List<u32> }
  claim stretches.is_ranking(@order, @trail)

pub fn Ranking.new(take trail: Profile) -> Ranking {
  order = stretches.worst_first(trail)
  Ranking { trail, order }
}

pub fn Ranking.parts(self, part_bytes: Size) -> List<Span> {
  spans(@order.size, part_bytes.ceil_div(row_bytes))
}

// Returns CSV. Its cells are all numbers, so none needs quotes.
pub fn Ranking.text(self, part: Span) -> List<u8> {
  var out = Page(row_bytes * (part.to - part.from))
  if part.from == 0 { out.add("{headings[..stretch_columns].join(",")}\n") }
  for place in part.from..part.to {
    if @order.get(place + 8) is some(soon) { stretches.prefetch(@trail, soon) }
    row = cells(place + 1, stretches.at(@trail, @order[place]))
    for column in 0..stretch_columns {
      out.add_number(row[column], places[column])
      out.add(if column + 1 < stretch_columns { "," } else { "\n" })
    }
  }

  out.finish()
}

// Rounds up to a hundredth, which is the precision of --hours. So a time prints as within the
// crew's hours exactly when it is.
fn hundredths_of_hours(ms: Int) -> Int { ms.ceil_div(ms_per_hour / 100) }

// Returns the width of each column of a table, with the two spaces that come between columns.
inline fn widths_of<n>(titles: [Str], rows: [[Int; n]]) -> [Size; n] {
  var most = [0; n], widths: [Size; n] = [0; n]
  for row in rows {
    for column in 0..n { most[column] = max(most[column], row[column]) }
  }

  for column in 0..n {
    gap = if column == 0 { 0 } else { 2 }
    widths[column] = gap + max(titles[column].size, width_of(most[column], places[column]))
  }

  widths
}

inline fn add_headings<n>(edit out: Page, titles: [Str], widths: [Size; n]) {
  for column in 0..n { out.add_padded(titles[column], widths[column]) }
}

inline fn add_row<n>(edit out: Page, row: [Int; n], widths: [Size; n]) {
  for column in 0..n { out.add_number(row[column], places[column], widths[column]) }
}

// Puts the rows in trail order, and adds them under their headings.
inline fn add_table<n>(edit out: Page, titles: [Str], edit rows: [[Int; n]]) {
  rows.sort_by(row => row[1])
  widths = widths_of(titles, rows)
  add_headings(edit out, titles, widths)
  out.add("\n")
  for row in rows {
    add_row(edit out, row, widths)
    out.add("\n")
  }
}

// Ends the title of a day's work.
inline fn add_times(edit out: Page, walk: Int, repair: Int) {
  out.add(": ")
  out.add_number(hundredths_of_hours(walk + repair), 2)
  out.add(" h, of which ")
  out.add_number(hundredths_of_hours(walk), 2)
  out.add(" h is walking\n")
}

fn place_name(name: Str, at: Int) -> Text {
  "{printf.replace_control_chars(name)} at {meters(at)} m"
}

// How a trailhead is named in a trip's title, and at the end of a table's row.
data Names { in_title: Text, in_table: Text }

pub type WorkList { plan: Plan, names: List<Names>, oversized_widths: [Size; 10] }

pub type Part = trips(Span) | oversized(Span)

inline fn job_cells(plan: Plan, job: Size) -> [Int; stretch_columns] {
  cells(plan.repairs[job].rank, plan.stretch_of(job))
}

fn oversized_cells(plan: Plan, alone: Oversized) -> [Int; 10] {
  var row = [0; 10]
  row[..stretch_columns].copy_from(job_cells(plan, alone.job))
  row[8] = hundredths_of_hours(alone.walk + alone.repair)
  row[9] = hundredths_of_hours(alone.walk)
  row
}

pub fn WorkList.new(take plan: Plan) -> WorkList {
  names = plan.trailheads.map(trailhead => Names {
    in_title: ", from {place_name(trailhead.name, trailhead.at)}",
    in_table: copy unicode.format_table([["x", trailhead.name]], [])[1..],
  })

  var most = [0; 10]
  for alone in plan.schedule.oversized {
    row = oversized_cells(plan, alone)
    for column in 0..10 { most[column] = max(most[column], row[column]) }
  }

  WorkList { plan, names, oversized_widths: widths_of(headings, [most]) }
}

// The first part has the summary, so it's there even if there are no trips.
pub fn WorkList.parts(self, part_bytes: Size) -> List<Part> {
  var of_trips = spans(@plan.schedule.trips.size, part_bytes.ceil_div(trip_bytes))
  if of_trips.is_empty() { of_trips.push(Span { from: 0, to: 0 }) }
  of_oversized = spans(@plan.schedule.oversized.size, part_bytes.ceil_div(2 * row_bytes))
  of_trips.map(span => Part.trips(span)) + of_oversized.map(span => Part.oversized(span))
}

pub fn WorkList.text(self, part: Part) -> List<u8> {
  match part {
    :trips(span) => @trips_text(span)
    :oversized(span) => @oversized_text(span)
  }
}

fn summary(plan: Plan) -> Text {
  if plan.repairs.is_empty() { return "No stretch has worn tread.\n" }

  planned = plan.schedule.trips.sum(trip => trip.jobs.size)
  planned_cm = plan.schedule.trips.sum(trip => trip.jobs.sum(job => Int(plan.repairs[job].worn_cm)))
  worn_cm = plan.repairs.sum(repair => Int(repair.worn_cm))
  noun = if plan.repairs.size == 1 { "stretch" } else { "stretches" }
  "Planned: {planned} of {plan.repairs.size} worn {noun}, "
    + "and {meters(planned_cm)} of {meters(worn_cm)} m of worn tread.\n"
}

// Ends a camping trip's title, and adds its days.
fn add_stay(edit out: Page, plan: Plan, stay: Stay) {
  camp = plan.camps[stay.camp]
  out.add(", camping at {place_name(camp.name, camp.at)}: {stay.days.size} days\n")
  for index, day in stay.days {
    out.add("Day ")
    out.add_number(index + 1, 0)
    add_times(edit out, day.walk, day.repair)
    if day.parts.is_empty() { continue }

    var rows = day.parts.map(part => {
      var row = [0; day_columns]
      row[..stretch_columns].copy_from(job_cells(plan, part.job))
      row[stretch_columns] = part.worn_cm
      row
    })

    add_table(edit out, day_headings, edit rows)
  }
}

fn WorkList.trips_text(self, span: Span) -> List<u8> {
  var out = Page(trip_bytes * (span.to - span.from)), rows = List<[Int; stretch_columns]>()
  if span.from == 0 { out.add(summary(@plan)) }
  for index in span.from..span.to {
    if @plan.schedule.trips.get(index + 2) is some(soon) {
      for job in soon.jobs { stretches.prefetch(@plan.trail, @plan.repairs[job].stretch) }
    }

    trip = @plan.schedule.trips[index]
    out.add("\nTrip ")
    out.add_number(index + 1, 0)
    out.add(@names[trip.base].in_title)
    match trip.kind {
      :camping(stay) => add_stay(edit out, @plan, stay)
      :day(walk, repair) => {
        add_times(edit out, walk, repair)
        rows.clear()
        for job in trip.jobs { rows.push(job_cells(@plan, job)) }
        add_table(edit out, headings, edit rows)
      }
    }
  }

  out.finish()
}

fn WorkList.oversized_text(self, span: Span) -> List<u8> {
  var out = Page(2 * row_bytes * (span.to - span.from))
  if span.from == 0 {
    out.add("\nPassed over, since each is too much for one trip:\n")
    add_headings(edit out, headings, @oversized_widths)
    out.add("  trailhead\n")
  }

  for alone in @plan.schedule.oversized[span.from..span.to] {
    add_row(edit out, oversized_cells(@plan, alone), @oversized_widths)
    out.add(@names[alone.base].in_table)
  }

  out.finish()
}
