# Notes

## Open questions
None.

## Rules that must always hold
1. A stretch's totals are exactly those of a plain count, from a file or a pipe of any size.
2. Surveying in the opposite direction never changes a risk score, at any `--grade-over`.
3. No stretch is in two trips, or twice in one day. Only a camping trip's first stretch is shared among
   days, and its parts add up to exactly its worn tread.
4. No day takes longer than the crew's hours, including the walk back, when it's timed by that count.
   Every trip ends at its vehicle, within `--days`.
5. A trip never starts from a lesser stretch while a worse one is waiting that a day trip or a camping
   trip could finish.
6. A bad row is never skipped: its file is refused, and no work list is printed. In a file that's
   accepted, each line after the header gives exactly one measurement or place, unless it's blank or a
   spreadsheet's empty row.
7. An even grade that's at least 0.2 of a percentage point above `--steep`, measured every 25 cm for 5 m
   or more, is steep from end to end at the default `--grade-over`.
8. At any spacing, rounding moves a stretch's climb by at most 5 mm, plus 1 mm for each meter of its
   length. A step's climb of whole millimeters stays exact.
9. Each trip repairs exactly the same tread with `--home-early` as without it, and never takes more days.
10. No work list comes from a survey whose size or time of last change moved while it was read.

## Other rules
- A survey gives both the trail's bearing and the hillside's aspect, since the fall line takes both.
- Climb is up plus down, which is what a walk there and back climbs.
- The default thresholds, the score's weights and the crew's pace are those in README.md.
- Heights are rounded to the millimeter, and slopes and directions to a tenth. A distance that's finer
  than a centimeter is refused, since rounding it could depend on the survey's direction.
- Distances run from 0 to 40,000 km, and slopes to 6,000%.
- A drain, a trailhead or a camp outside the survey is refused. A repeated drain counts once.
- A drain between two measurements splits that step in proportion.
- A step with no other measurement in reach climbs whole millimeters, and each part of it is rounded up
  to a millimeter. Any other step's climb is rounded up to a hundredth of a millimeter, as is each part.
- A stretch's climb is the sum of those, rounded down to a millimeter for its risk and its report. A walk
  is timed from the sum itself, so rounding never shortens it.
- Near an end of the survey, a grade is taken over what there is, which may be only half the length.
- Equal risks rank by distance, so their order, and the trips, can change with the survey's direction.
- A stretch with no worn tread is ranked, but gets no trip, whatever its climb.
- The crew walks the whole of each stretch that it repairs. A day lists its stretches in trail order.
- Times are rounded up, and print as decimal hours. A trailhead's approach is in whole minutes.
- A day trip's walk is rounded up leg by leg, by up to 11 ms for each drain or trailhead at the usual
  pace. So a stretch that only just fits may not get one: rule 5 gives way to rule 4 by that much.
- A camping day's walk is timed in one leg, with its length and its climb each rounded up to a
  millisecond. Camps never change a day trip's times.
- A camp is only reached from its own trailhead, even if a stretch lies on the way from another.
- A day that can finish a shared stretch does so, even if less than a meter is left.
- A camping trip's first and last days are printed even if they have no work, and then have no table.
  But `--home-early`, which needs `--camps`, drops such a last day from a trip of three days or more, if
  the day before still fits the crew's hours when it's timed as a last day. An exact fit counts. A trip
  whose walk out doesn't fit keeps its last day.
- `--home-early` acts on the finished plan. It never moves work to another day to make the walk out fit.
- A stretch that's too much for one trip is in none. It's listed apart, if its turn came before the
  trips ran out.
- A line that's empty or all spaces is skipped, in any file, even before the header.
- A spreadsheet's empty row is skipped after the header, in any file, and counts in line numbers. It has
  a cell for each column, and each is empty or `""`. A partly empty row is refused.
- A distance may have an exponent, as in 1e+05, in any file.
- A file is refused if it isn't UTF-8 or repeats a heading, even in columns that are ignored. Headings
  that differ only by the spaces around them are repeats, and the header's line is blamed. Any number of
  ignored columns may have no heading, or one that's all spaces.
- A camps file needs its header, even if it lists no camps.
- If several files are bad, the first on the command line is the one that's blamed. The camps count as
  last, wherever `--camps` stands.
- A survey from a pipe is read to its end before the other files are opened.
- A survey's time of last change is that of its contents. Renaming or removing the file that was opened,
  moving another over it, or changing its permissions isn't a change.
- A survey that changed is refused for that, even if what was read of it is bad in another way too.
- A drains, trailheads or camps file that's saved over while it's read is read again.
- In a blank name or around a repeated heading, tabs and Unicode's other spaces count as spaces.
