// Lays out what the commands print.
import decimal
import ./stretches { Stretch }
import ./survey { meters }

const headings: List<Text> = [
  "rank", "from_m", "to_m", "risk", "climb_m", "steep_m", "fall_line_m", "worn_m",
]

fn cells(ranked: [Stretch], index: Int) -> List<Text> {
  stretch = ranked[index]
  [
    "{index + 1}",
    meters(stretch.from),
    meters(stretch.to),
    decimal.text(stretch.totals.risk(), 2),
    decimal.text(stretch.totals.climb_mm, 3),
    meters(stretch.totals.steep_cm),
    meters(stretch.totals.fall_line_cm),
    meters(stretch.totals.worn_cm),
  ]
}

// Returns CSV. Its cells are all numbers, so none needs quotes.
pub fn ranking(ranked: [Stretch]) -> Text {
  var out = "{headings.join(",")}\n"
  for index in 0..ranked.size { out.add("{cells(ranked, index).join(",")}\n") }
  out
}
