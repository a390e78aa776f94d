# trailwork

A long trail has more damaged tread than its crews can repair. trailwork is a command for the people who plan
those crews' work. It reads a survey of the trail and a list of its drains, ranks the parts of the trail by
their risk of erosion, and groups the worst into work trips that fit a crew's hours.

Its reports use three terms:
- A **stretch** runs from one drain to the next, or to an end of the trail.
- The tread, which is the trail's surface, counts as **worn** where it's steep or on the *fall line*. That's
  the line straight down the hillside, where water tends to follow the path.
- A stretch's **risk** is 10 points for each meter of climb, up or down, 1 for each steep meter and 2 for each
  meter on the fall line. So the farther water runs without a drain, the higher the risk.

## Running it
Run these commands from the top of the project. They use the 9 km trail in example/. Before you use your own
data, read [The files](#the-files) and [How it decides](#how-it-decides), which give the limits in bold.

### Ranking the stretches
Build the program, and give `rank` a survey and its drains:

    stet build -o tmp/trailwork
    tmp/trailwork rank example/survey.csv example/drains.csv

It prints every stretch as CSV, worst first. A column that ends in `_m` is in meters.

    rank,from_m,to_m,risk,climb_m,steep_m,fall_line_m,worn_m
    1,7020.00,7420.00,1820.00,62.000,400.00,400.00,400.00
    2,4060.00,7020.00,835.00,83.500,0.00,0.00,0.00
    3,0.00,1540.00,630.00,63.000,0.00,0.00,0.00
    4,1620.00,4000.00,630.00,63.000,0.00,0.00,0.00
    5,1540.00,1620.00,300.00,14.000,80.00,40.00,80.00
    6,7420.00,9000.00,160.00,16.000,0.00,0.00,0.00
    7,4000.00,4030.00,72.50,4.250,30.00,0.00,30.00
    8,4030.00,4060.00,72.50,4.250,30.00,0.00,30.00

The worst stretch runs from 7,020 to 7,420 m, and all 400 m of it are both steep and on the fall line.

### Planning trips
`plan` also needs the trailheads, where a crew can join the trail. This crew works 7 hours a day:

    tmp/trailwork plan example/survey.csv example/drains.csv example/trailheads.csv --hours 7

It prints a work list:

    Planned: 3 of 4 worn stretches, and 140.00 of 540.00 m of worn tread.

    Trip 1, from Mill Gap at 0.00 m: 5.71 h, of which 2.41 h is walking
    rank   from_m     to_m    risk  climb_m  steep_m  fall_line_m  worn_m
       5  1540.00  1620.00  300.00   14.000    80.00        40.00   80.00
       7  4000.00  4030.00   72.50    4.250    30.00         0.00   30.00
       8  4030.00  4060.00   72.50    4.250    30.00         0.00   30.00

    Passed over, since each is too much for one trip:
    rank   from_m     to_m     risk  climb_m  steep_m  fall_line_m  worn_m  hours  walking  trailhead
       1  7020.00  7420.00  1820.00   62.000   400.00       400.00  400.00  10.02     1.86  Ford Road

Ranks 2, 3, 4 and 6 are long, gentle slopes with no drain. They have no worn tread, so they get no trip.
Rank 1 would take 10.02 hours, so it's passed over.

With `--camps`, the crew camps for a stretch that's too far or too large for a day:

    tmp/trailwork plan example/survey.csv example/drains.csv example/trailheads.csv --hours 7 \
      --camps example/camps.csv

    Planned: 4 of 4 worn stretches, and 540.00 of 540.00 m of worn tread.

    Trip 1, from Ford Road at 9000.00 m, camping at Cold Spring at 7420.00 m: 4 days
    Day 1: 6.99 h, of which 1.13 h is walking
    rank   from_m     to_m     risk  climb_m  steep_m  fall_line_m  worn_m  today_m
       1  7020.00  7420.00  1820.00   62.000   400.00       400.00  400.00   285.00
    Day 2: 6.10 h, of which 2.10 h is walking
    rank   from_m     to_m     risk  climb_m  steep_m  fall_line_m  worn_m  today_m
       7  4000.00  4030.00    72.50    4.250    30.00         0.00   30.00    30.00
       8  4030.00  4060.00    72.50    4.250    30.00         0.00   30.00    30.00
       1  7020.00  7420.00  1820.00   62.000   400.00       400.00  400.00   115.00
    Day 3: 5.29 h, of which 3.52 h is walking
    rank   from_m     to_m    risk  climb_m  steep_m  fall_line_m  worn_m  today_m
       5  1540.00  1620.00  300.00   14.000    80.00        40.00   80.00    80.00
    Day 4: 0.77 h, of which 0.77 h is walking

`today_m` is the worn tread that's repaired that day.

Add `--home-early`, which needs `--camps`, and the crew walks out on its last day of work, if that fits in its
hours. The trip above then takes 3 days, and ends with:

    Day 3: 6.06 h, of which 4.29 h is walking
    rank   from_m     to_m    risk  climb_m  steep_m  fall_line_m  worn_m  today_m
       5  1540.00  1620.00  300.00   14.000    80.00        40.00   80.00    80.00

The command exits with 1 for a bad file, 2 for a bad option (see `plan --help`), and 3 if output was lost.

## The files
Each file is CSV, and needs its header even if it has no rows. Distances are meters along the trail as on a
map, in whole centimeters.

The **survey**, or `-` for standard input, has exactly these columns, in this order:

| Column | Meaning |
|-|-|
| `distance_m` | Where the measurement was taken. These all rise, or all fall. |
| `height_m` | The tread's height, from -9,000 to 9,000 m once it's rounded to the millimeter |
| `bearing_deg` | The compass direction of the trail at that spot (not toward the next one) |
| `slope_pct` | How steep the hillside is |
| `aspect_deg` | The compass direction in which the hillside falls |

So a mapping tool's -9999 for "no data" is refused. But **a marker within that range, such as -999, still
counts as a height.** And the tread between two measurements counts as even, however far apart they are, so
**deleting rows can hide a hill.**

A survey file is refused if its size or its time of last change moves while it's read, even if it's
redirected to standard input. **A change that alters neither goes unseen,** and a pipe isn't checked.

**Drains** need `distance_m`. **Trailheads** need `name`, `distance_m` and `approach_min`, the minutes
on foot from the vehicle to the trail. **Camps** need `name` and `distance_m`, and there may be none.
All three may come in any order, and other columns are ignored. A name can't be empty or all spaces.

**A file of camps or trailheads passes as the drains,** since it has `distance_m`, so take care over the order
of the files. And **`#` doesn't start a comment.** A crew can still be sent to `#Mill Gap`, so delete the row
of a place that's closed.

In every file, a row is one line. A quoted cell may hold commas and doubled quotes, but a quote that's still
open at the end of its line is refused. That catches a ditto mark, and **also refuses a real note of several
lines,** even in a column that's ignored.

Blank lines are skipped, and so is a spreadsheet's empty row, such as `,,,,`, after the header. **In a
drains file of one column, a missing distance looks like a blank line,** so the two stretches beside
that drain become one, with no warning. Fill in a second column, such as `kind`, to have it refused.

## How it decides
A *step*, which is the tread between neighboring measurements, is:
- *steep* if its grade is above 10% (`--steep`);
- on the *fall line* if it runs within 30° (`--fall-line`) of straight up or down a hillside of 5% or
  more, going by the mean of the two measurements;
- *worn* if it's either.

A step's *grade* is taken over 5 m (`--grade-over`, a whole number from 0 to 20). Of its own two
measurements and all others within half that length of its midpoint, the outermost two give the grade,
whatever drains lie between. Its *climb* is its length times that grade, up or down. So with 0, or on a
widely spaced survey, each step is judged by its own two heights.

Heights alone can't tell noise from a short pitch:
- **A short pitch may be missed.** Two meters at 20% on a level trail count as about 8%.
- **A ledge is spread out.** One of 60 cm shows as nearly 5 m of steep tread, even across a drain.
- **Noisier heights need a greater length.** The default keeps a few centimeters of noise from making
  level tread steep, though some of it still counts as climb.
- **Heights in whole meters can make gentle tread steep,** and a greater `--grade-over` is no sure cure.
  Measured every 25 cm, an even 5% kilometer has 237.50 m steep by default, and an 8% one has 572.75 m at 20.

### Day trips
A trip starts and ends at one trailhead, and a day takes at most 8 hours (`--hours`). The crew walks at
4 km/h (`--walk`), plus an hour for each 400 m uphill (`--climb`). It needs 10 minutes at each stretch
(`--setup`), plus an hour for each 50 m of worn tread (`--repair`).

Each of up to 10 trips (`--trips`) goes to the worst worn stretch that's left, from the trailhead that's
quickest for it, and fills its spare time with the next worst that fit. That puts urgent work first,
and may not be the fewest trips.

### Camping
If a day trip can't do the worst stretch that's left, it gets a camping trip of up to 5 days (`--days`,
from 2 to 14), which counts as one of `--trips`. The first day goes from the vehicle to a camp, the last
goes back, and the days between start and end at the camp.

A day covers its start, its end and the whole of each stretch that it works on. Tread between its start
and end is walked once, and the rest twice. All of the climb there counts once, up plus down, since packs
slow the crew downhill too. The first and last days each count the approach once, and setup is paid at
each stretch on each day.

1. A camp's trailhead is the one with the quickest walk in, approach included. If that takes more than a
   day, the camp is never used.
2. Of the camps from which the days can finish the stretch, the trip takes the one with the quickest walk
   over it and back. Ties, here and above, go to the first in the file. If no camp will do, the stretch is
   passed over, with a day trip's figures.
3. The stretch goes whole to the earliest day with room. If there's none, each day in turn takes all
   that's left if that fits, or else the most whole meters that do.
4. Each other stretch that's left, worst first, goes whole to the earliest day with room.
5. Middle days with no work are dropped.
6. With `--home-early`, so is a last day with no work. The day before keeps its work, and is timed as the
   last day. But the trip is left as it is if it has only two days, or **if that day would then take more
   than `--hours`.** This acts on the finished plan, so no work is moved to make the walk out fit.

**Adding a trailhead can lose a repair,** since a camp is only reached from its quickest one. Say that 5,000
to 5,400 m is worn, and there's a camp at 12,000 m. With `--days 2`, a crew from a trailhead at 0 m repairs it
on the way in and out. Add a trailhead at 20,000 m, and the stretch is passed over.

## What's proved and what's tested
The compiler proves all four of SPEC.md's promises, for every run that finishes:

1. **The totals match a plain count exactly.** The program adds up many steps at once, with SIMD, and the
   *plain count* (plain_count.stet) adds them up one at a time. On the measurements that were read, the two
   agree between any two drains, trailheads, camps or ends of the trail, at any `--grade-over`, and no SIMD
   total overflows. The claims are in profile.stet, stretches.stet and totals.stet.
2. **Each stretch is in at most one trip,** and never twice in one day. The claims are in plan.stet.
3. **Surveying in the opposite direction never changes a risk score.** At any `--grade-over`, the same
   measurements give the same stretches, totals and risks, whether the distances fall along the same markers
   or rise from the far end. The claims are in direction.stet.
4. **No day of any trip exceeds the crew's hours, including the walk back.** The approach, the walk, the
   climb, the setup and the repairs all count, and are timed from the plain count. The claims are in plan.stet.

Reading the files is only partly proved, and printing the reports is only tested. The *fast readers* take
the rows of a survey or a drains file that have ordinary numbers, such as 12.50. The *plain
readers* take the trailheads, the camps and all else, such as numbers with quotes, spaces or exponents.

### What else is proved
| What holds | Claims in src/ |
|-|-|
| An even grade that's 0.2 of a point or more above `--steep` is steep at every step. Heights that all stay within 2 cm of one level are never steep, unless `--steep` is 1. Both are for a survey that's measured every 25 cm for 5 m or more, at the default `--grade-over`. | grade_rules.stet |
| With `--grade-over 0`, or no other measurement in reach, a step is judged by its own two heights. A whole step's climb is its length times its grade, rounded up by under 0.01 mm. | grade_rules.stet |
| The measurements are accepted just when there are two or more, and their distances all rise or all fall. | profile.stet |
| No drain, trailhead or camp that was read is lost. Each lies on the trail, which is cut at exactly its ends and its drains. | trail_files.stet, profile.stet |
| No trailhead or camp is accepted with a name that's empty or all spaces. | trail_files.stet |
| The ranking has each stretch once, with the highest risk first. | stretches.stet |
| Only the stretch that a camping trip is made for is shared among days, and its parts add up to exactly its worn tread. | plan.stet, camping_rules.stet |
| A camping trip starts from its camp's quickest trailhead, and is back there within `--days`. It's only made for a stretch that no day trip could repair. | plan.stet, camping_rules.stet |
| `--home-early` changes no day's work and no trip's number, camp or trailhead, and adds no day. Day trips and the stretches that are passed over stay as they are. Every day still fits the crew's hours, and the last still ends at the vehicle. | plan.stet, trips.stet, camping_rules.stet |
| No trip is made for a lesser stretch while a worse one is waiting that a day trip or a camping trip could repair. A stretch that either could repair is only left out if the trips ran out, and is never called too much for one trip. | plan.stet, camping_rules.stet, sharing.stet |
| Each worn stretch is in a trip or is listed as passed over, unless the trips ran out before its turn. | plan.stet |
| If a survey file is accepted, no bad row was skipped, and each good row was measured once, in order. The fast readers give the numbers that are written, with heights rounded to a millimeter, and slopes and directions to a tenth. | survey_file.stet, ordinary_rows.stet |
| A survey is only accepted once it's been checked for a change, after its rows were read. | survey_file.stet |
| If a fast reader takes the drains file, each line after the header gives the distance that's written in it. | fast_drains.stet |
| No report is printed until all of the files have been accepted. | main.stet |

### Where the proofs stop
- A day trip "could repair" a stretch if it fits with time to spare for rounding: 11 ms for each drain or
  trailhead on the walk, or up to 74 ms with a slower `--climb`. A stretch that fits more tightly, or
  exactly, may get a camping trip or be passed over.
- A camping trip "could repair" a stretch if steps 1 to 3 under Camping finish it, with each part of a day's
  time rounded up to a millisecond. No other trailhead is tried for that camp. Step 3 is proved to miss no
  way of sharing in whole meters. But worn tread such as 1,084.50 m may be passed over, though it would fit
  if an earlier day took the half meter.
- The rule on direction doesn't cover ranks or trips. Equal risks rank by distance, so measuring from the
  far end can change both.
- The proofs about a file assume that it doesn't change while it's read. Nor can they tell that it was cut
  short beforehand, even in the middle of its last number.

### What's only tested
- A good file is accepted, and the right file and line are blamed for a bad one.
- The file that's opened is the one that was named, its header is understood, and the start and end of a
  survey's rows are found.
- The plain readers accept the right rows, and give the right numbers (see the `tested claim` in rows.stet).
  They take the whole of a drains file that has any quote or blank line, or comes from a pipe.
- Each line gives exactly one drain, trailhead or camp when a plain reader takes it.
- The check for a change refuses a survey whose size or time moved at any point since it was opened, and
  drains that change are read again.
- A survey from a pipe loses no rows. It's read in batches, and only the reading of each is proved.
- A bearing and its opposite are rounded alike as they're read, which the rule on direction needs.
- A day trip starts from the quickest trailhead, no trip overstates its walk, and spare time goes to the next
  worst stretches.
- The camp is chosen, the work is given to days, and idle days are dropped as the steps under Camping say.
  That includes the last day with `--home-early`, whenever the walk out fits the day before.
- None of a stretch is repaired once it's passed over, and the hours that are listed for it are right.
- Rounding moves a whole stretch's climb by at most 5 mm, plus 1 mm for each meter.
- The options and their defaults take effect, the reports print what was worked out, and a failed read or
  write gives the right exit code.

The tests keep plain versions of the totals, the scheduler, a plan with camps and the reports to compare
with. test/long_trail.py checks the built program against a separate count on a 4,000 km trail, surveyed
both ways, and times each trip again, and each camping day with 500 camps, with and without `--home-early`.
It also ranks a trail that's measured every centimeter, at up to 20 m. The tests of the whole command are in
src/tests, by subject.

As it runs, the program checks the range of each number in the input, and any index or sum that isn't proved
safe. Nothing proves that the program can't panic or run forever.

## Speed
A 4,265 km trail measured every 25 cm is 17 million rows, or 613 MB. With 100,000 drains and 400
trailheads, a ranking or a plan of the whole trail takes 100 to 140 ms and at most 20 MB, on four shared
x86-64 cores with AVX-512, or about 190 ms with AVX2. About a third of that is the system copying the
file from its cache. `--grade-over` and the spacing make little difference. To time a season's twenty runs:

    stet build -o tmp/trailwork && cd tmp
    ../bench/make_season.py
    time PROGRAM=./trailwork ../bench/season.sh > /dev/null

make_season.py also writes 500 camps. With those, a plan of the whole trail (`--trips 1000000`) takes
about 150 ms. With `--repair 1 --days 14`, which makes 21,000 camping trips, it takes about 270 ms.

Each core reads its own pieces of the survey, and totals 512 rows at a time as it parses them. It keeps
only the running totals at the drains, trailheads and camps, and the rows at each end of a piece that
the grades there need. Two things cost more:
- A survey from a pipe is held in memory, at 15 bytes a row. One that's redirected from a file isn't.
- Rows with more decimal places than are kept take two or three times as long, and rows with spaces or
  quotes over twenty times.
