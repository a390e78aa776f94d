# Reviews

## 2027-01-08, at 042faa5
**No bug found.**

### What was tried
- A separate model in Python, on 13,000 generated trails with four plans each. Every ranking and plan
  matched, among them 34,000 day trips and 10,000 camping trips, of which 2,000 went home early. The inputs
  had ties, extreme options, spacings from 1 cm to 1 km, both directions, files and pipes, CR LF,
  quotes, exponents and extra decimal places. The rankings of 40 surveys of up to 200,000 rows matched too.
- A bad row put into each of those surveys. Each was refused, with the right line number.
- About 70 odd files by hand: no header, CR endings, stray quotes, huge numbers, control characters in
  names, and a survey given twice.
- Links, named pipes, the program piped into itself, a full disk, and a survey that's cut, replaced or
  added to during a run.
- README.md's 613 MB trail, whose ranking is the same from a file, from a pipe and backward. No run took
  4 s, even with a drain at every row, or with 5,000 trailheads and 10,000 camps.

### For the owner to decide
Each of these was seen, and exits with 0 and no warning. None breaks a rule in SPEC.md, README.md or
NOTES.md, but each could hurt a user. The first four use the files in example/.

1. **Should a height of -9999 be refused?** Mapping tools write it for "no data", and it's within the
   allowed range. Put it at 1500 m, and plan with `--hours 7`. The sound stretch from 0 to 1540 m ranks
   first, with 21,701 m of climb, and one trip from Mill Gap becomes two from Ford Road.
2. **Should a last line with no line ending get a warning?** A file that's cut inside its last number is
   accepted. Cut the trailheads to end in `Ford Road,9000,2`, where the 2 was 20, and plan with
   `--hours 9.5`. The crew gets a trip of "9.42 h" that really takes 10.02 h.
3. **Should a cell of the drains file be allowed to span lines?** Write a ditto mark, `"`, as the `kind` at
   1620 and at 4030. By CSV's rules all that's between is one cell, so the drains at 4000 and 4030 are lost,
   and 1620 to 4060 m ranks as one stretch.
4. **Should a survey that grows during a run be refused?** One that shrinks is. Add the last row once the
   program has opened the file, and the ranking has no stretch from 7420 to 9000 m.

The rest are on level trails, whose worn tread is on the fall line, with a trailhead at 0 m and no approach
unless one is given.

5. **`--home-early` keeps the idle last day if the walk out doesn't fit,** though its ticket makes no
   exception. This is the open question in NOTES.md. With 10,000 to 10,600 m worn and a camp at 10,000 m,
   the days take 7.99, 7.45 and 2.50 h, with or without the option. Dropping the last would make day 2 take
   9.95 h, which SPEC.md rules out. Nothing in the plan says why the option had no effect.
6. **Adding a trailhead can lose a repair,** since a camp is only reached from its own. With 5,000 to
   5,400 m worn, a camp at 12,000 m and `--days 2`, the stretch gets a trip. Add a trailhead at 20,000 m,
   and it's "too much for one trip".
7. **A stretch that could be shared may be passed over,** since only its final day of work may take a
   fraction of a meter. Take 0 to 1,084.50 m worn, a camp at 0 m, a 5 minute approach and `--days 3`. It's
   "too much for one trip", though 360, 364.50 and 360 m would each fit in 8 h. The camping ticket's rule
   gives this answer, but README.md's list of what's proved read as if it couldn't happen.
8. **A day trip that fits exactly can become a night in camp.** The owner accepted rounding leg by leg
   before there were camps. With 1,000 to 1,400 m worn and `--walk 3.5 --setup 0 --hours 8.8`, the day takes
   just 8.8 h. The stretch is passed over at "8.81" h, or with a camp at 1,000 m, gets a trip of two days.

The other gaps that README.md names behave as it says, and the owner has already accepted them: a short
pitch is missed, a ledge is spread out, noise counts as climb (4.8 m on a level kilometer with 2 cm of it),
and a missing distance in a drains file of one column joins two stretches.

## 2027-01-08, at 2a99637
**No bug found.** The code is the same as above, so this review looked where that one didn't.

### What was tried
- 20,000 surveys and 20,000 drains files with random bytes changed, added or removed. Each was accepted
  just when a separate reader in Python accepted it, and then ranked as that reader's numbers do.
- 20,000 surveys measured again from the far end, with directions at half a tenth and at the edge of
  `--fall-line`. No total changed, and each climb was within rule 8's bound of the exact fraction.
- Each kind of file with byte-order marks, UTF-16, NULs, empty rows, empty cells and unnamed columns. Also
  about 45 odd ways to write an approach or an option.
- A build without AVX-512, and `STET_CORES` from 1 to 64. Plans of the 613 MB trail were all the same.
- A survey from a terminal, from a file that was partly read, and from pipes that are slow, non-blocking or
  stalled for 70 s. Every ranking matched, and a slow pipe took no more memory than a fast one.
- Extreme hours and paces on the 613 MB trail, with camps and up to 853,000 drains. No plan took 2 s.

### For the owner to decide
These follow on from the eight above. Each was seen, and gives no warning. The first three use the files
in example/, with `--hours 7`.

9. **Should a trailhead or a camp with no name be refused?** NOTES.md says "A partly empty row is refused",
   but the trailhead `,0,0` gives "Trip 1, from  at 0.00 m", and the camp `,7420` gives "camping at  at
   7420.00 m". This isn't counted as a bug, since the plan is right, a camp may well have no name, and the
   ticket that gave the rule was speaking of the survey. But either the rule or the program should change.
10. **Should a row that starts with `#` be refused?** Comment out a closed trailhead, as `#Mill Gap,0,0`,
    and the crew is still sent there: "Trip 1, from #Mill Gap". The same mark before a drain is refused.
11. **Should a list of camps or trailheads pass as the drains?** Give camps.csv in place of drains.csv, and
    0 to 7420 m is one stretch, which is "too much for one trip". No work is planned.
12. **Should a hole in a closely spaced survey get a warning?** Measure a level kilometer every 25 cm, with a
    hill of 20% up and down from 400 to 600 m, and 197.50 m is worn. Leave out the rows between those two,
    as when rows with no data are filtered out, and the plan says "No stretch has worn tread."
13. **Should README.md warn of heights in whole meters?** Each change of a meter counts as a ledge. An even
    5% kilometer, measured every 25 cm, then has 237.50 m of steep tread, where it should have none. README.md
    advises a greater length for noise, but `--grade-over 10` makes it 487.50 m. At 11 or 20 there's none.
14. **Should a survey that's saved over during a run be refused?** README.md names this gap, and case 4 is
    like it. Pause a run on a level 1,000 km survey at a height of 100 m, save one at 130 m to the same file,
    and let it go on. It read some of each, and gave 210 m of climb and 33.25 m of steep tread, though
    neither survey has any.

The gap on direction behaves as README.md says: of two stretches with equal risk, `--trips 1` repairs
whichever is nearer to the end that the trail is measured from.
