# Notes

## Open questions
- **Whose direction is measured?** The spec says "hillside slope and direction". Telling whether the
  trail runs straight downhill takes both the trail's bearing and the way the hillside faces, so a
  survey gives both.
- **What is climb?** Uphill one way is downhill the other, and a score mustn't depend on the way. So
  climb is every change of height, up or down, which is what a walk there and back climbs.
- **Are the thresholds, the score's weights and the crew's pace right?** The spec gives none. Those
  in README.md are guesses that a trail crew should check. All are options but the weights and the 5%
  that a hillside needs to have a fall line.
- **What about a stretch that's too much for one trip?** It can't be shared between trips, so it's in
  none, even if it's the worst. The plan lists it apart, with the hours that it would take.
- **Should heights be smoothed?** They aren't, so noise in closely spaced heights counts as climb and
  as steep tread. A level kilometer, measured every 25 cm with 2 cm of noise, shows about 90 m of climb
  and 360 m to repair. The grade could be taken over a few meters instead.
- **Is a millimeter fine enough for heights?** Each step is judged after its heights are rounded. So an
  even 10.2% grade that's measured every 25 cm counts as only half steep, and so does 15% at every
  centimeter. Taking the grade over a few meters would settle this too.
- **May a stretch that only just fits be passed over?** A walk is rounded up leg by leg, by up to 11 ms
  for each drain or trailhead at the usual pace. That keeps rule 4, and rule 5 gives way by that much.
  Timing each walk in one leg would narrow the gap, but the scheduler relies on times that add up.
- **Is a row of empty cells blank, or bad?** Among drains or trailheads it's skipped, as a spreadsheet's
  empty row, and in a survey it's refused. In a drains file of one column, a distance that was left out
  looks just like that, so the two stretches beside that drain become one. It could be refused there too.

## Rules that must always hold
1. A stretch's totals are exactly those of a plain count, to the centimeter.
2. Surveying in the opposite direction never changes a risk score.
3. No stretch is in two trips, or twice in one.
4. No trip takes longer than the crew's hours, including the walk back.
5. A trip never starts from a lesser stretch while a worse one that the crew could repair is waiting.
6. A bad row is never skipped: its file is refused, and no work list is printed.

## Other rules
- Heights are rounded to the millimeter, and slopes and directions to a tenth. A distance that's finer
  than a centimeter is refused, since rounding it could depend on the survey's direction.
- Distances run from 0 to 40,000 km, heights to 10 km either side of 0, and slopes to 6,000%.
- A drain or a trailhead outside the survey is refused. A repeated drain counts once.
- A drain between two measurements splits that step. Each part's climb is rounded up to a millimeter.
- Equal risks rank by distance, so their order, and the trips, can change with the survey's direction.
- A stretch with no worn tread is ranked, but gets no trip, whatever its climb.
- The crew walks the whole of each stretch that it repairs. A trip lists its stretches in trail order.
- Times are rounded up, and print as decimal hours. A trailhead's approach is in whole minutes.
- A stretch that's too much for one trip is listed only if its turn came before the trips ran out.
- A line that's empty or all spaces is skipped, in any file, even before the header.
- A distance may have an exponent, as in 1e+05, in any file.
- A file is refused if it isn't UTF-8 or repeats a heading, even in columns that are ignored.
- If several files are bad, the first on the command line is the one that's blamed.
- A survey from a pipe is read to its end before the other files are opened.
