# Notes

## Rules that must always hold
1. A stretch's totals are exactly those of a plain count, from a file or a pipe of any size.
2. Surveying in the opposite direction never changes a risk score, at any `--grade-over`.
3. No stretch is in two trips, or twice in one day. Only a camping trip's first stretch is shared among
   days, and its parts add up to exactly its worn tread.
4. No day takes longer than the crew's hours, including the walk back, when it's timed by that count.
   Every trip ends at its vehicle, within `--days`.
5. A trip never starts from a lesser stretch while a worse one is waiting that a day trip or a camping
   trip could finish.
6. A bad row is never skipped: its file is refused, and no work list is printed. In a file that's
   accepted, each line after the header gives exactly one measurement or place, unless it's blank or a
   spreadsheet's empty row.
7. An even grade that's at least 0.2 of a percentage point above `--steep`, measured every 25 cm for 5 m
   or more, is steep from end to end at the default `--grade-over`.
8. At any spacing, rounding moves a stretch's climb by at most 5 mm, plus 1 mm for each meter of its
   length. A step's climb of whole millimeters stays exact.
9. Each trip repairs exactly the same tread with `--home-early` as without it, and never takes more days.
10. No work list comes from a survey whose size or time of last change moved while it was read.

## Other rules
These are the ones that neither SPEC.md nor README.md gives.

### Reading the files
- A distance runs from 0 to 40,000 km, and may have an exponent, as in 1e+05, in any file. A slope runs to
  6,000%.
- A drain, a trailhead or a camp outside the survey is refused. A repeated drain counts once.
- A blank line is one that's empty or all spaces, and may even come before the header. A spreadsheet's empty
  row has a cell for each column, and each is empty or `""`. Both count in line numbers. A partly empty row
  is refused.
- A file is refused if it isn't UTF-8 or repeats a heading, even in columns that are ignored. Headings
  that differ only by the spaces around them are repeats, and the header's line is blamed. Any number of
  ignored columns may have no heading, or one that's all spaces.
- In a blank name or around a repeated heading, tabs and Unicode's other spaces count as spaces.
- If several files are bad, the first on the command line is the one that's blamed. The camps count as
  last, wherever `--camps` stands.
- A survey from a pipe is read to its end before the other files are opened.
- A survey that changes while it's read is refused for that, even if it's bad in another way too. Only its
  contents count, so renaming or removing it, moving another file over it, or changing its permissions isn't
  a change. Any other file that's saved over while it's read is read again.

### Counting and planning
- A drain between two measurements splits that step in proportion.
- Near an end of the survey, a grade is taken over what there is, which may be only half the length.
- A day trip walks the whole of each stretch that it repairs. Camps never change its times.
- A day lists its stretches in trail order. A camping day with no work has no table.

### Rounding
Each kind of number is rounded in its own way:

| Number | How it's rounded |
|-|-|
| A number in a file | A height is rounded to the millimeter, and a slope or a direction to a tenth. A distance that's finer than a centimeter is refused, since rounding it could depend on the survey's direction. An approach has to be in whole minutes. |
| A climb | A step's climb, and each part of it, is rounded up to a hundredth of a millimeter, or to a whole one if no other measurement is in reach. A stretch's sum of those is rounded down to a millimeter for its risk and its report. A walk is timed from the sum itself, so rounding never shortens it. |
| A time | It's rounded up, and prints as decimal hours. The times for a leg's length and for its climb are each rounded up to a millisecond. A camping day is one leg, but a day trip is timed leg by leg. So a stretch that only just fits may not get one: rule 5 gives way to rule 4 by the margin in README.md. |
