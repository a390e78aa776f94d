# Reviews

## 2027-01-08, at 042faa5
**No bug found.**

### What was tried
- A separate model in Python, on 13,000 generated trails with four plans each. Every ranking and plan
  matched, among them 34,000 day trips and 10,000 camping trips, of which 2,000 went home early. The inputs
  had ties, extreme options, spacings from 1 cm to 1 km, both directions, files and pipes, CR LF,
  quotes, exponents and extra decimal places. The rankings of 40 surveys of up to 200,000 rows matched too.
- A bad row put into each of those surveys. Each was refused, with the right line number.
- About 70 odd files by hand: no header, CR endings, stray quotes, huge numbers, control characters in
  names, and a survey given twice.
- Links, named pipes, the program piped into itself, a full disk, and a survey that's cut, replaced or
  added to during a run.
- README.md's 613 MB trail, whose ranking is the same from a file, from a pipe and backward. No run took
  4 s, even with a drain at every row, or with 5,000 trailheads and 10,000 camps.

### For the owner to decide
Each of these was seen, and exits with 0 and no warning. None breaks a rule in SPEC.md, README.md or
NOTES.md, but each could hurt a user. The first four use the files in example/.

1. **Should a height of -9999 be refused?** Mapping tools write it for "no data", and it's within the
   allowed range. Put it at 1500 m, and plan with `--hours 7`. The sound stretch from 0 to 1540 m ranks
   first, with 21,701 m of climb, and one trip from Mill Gap becomes two from Ford Road.
2. **Should a last line with no line ending get a warning?** A file that's cut inside its last number is
   accepted. Cut the trailheads to end in `Ford Road,9000,2`, where the 2 was 20, and plan with
   `--hours 9.5`. The crew gets a trip of "9.42 h" that really takes 10.02 h.
3. **Should a cell of the drains file be allowed to span lines?** Write a ditto mark, `"`, as the `kind` at
   1620 and at 4030. By CSV's rules all that's between is one cell, so the drains at 4000 and 4030 are lost,
   and 1620 to 4060 m ranks as one stretch.
4. **Should a survey that grows during a run be refused?** One that shrinks is. Add the last row once the
   program has opened the file, and the ranking has no stretch from 7420 to 9000 m.

The rest are on level trails, whose worn tread is on the fall line, with a trailhead at 0 m and no approach
unless one is given.

5. **`--home-early` keeps the idle last day if the walk out doesn't fit,** though its ticket makes no
   exception. This is the open question in NOTES.md. With 10,000 to 10,600 m worn and a camp at 10,000 m,
   the days take 7.99, 7.45 and 2.50 h, with or without the option. Dropping the last would make day 2 take
   9.95 h, which SPEC.md rules out. Nothing in the plan says why the option had no effect.
6. **Adding a trailhead can lose a repair,** since a camp is only reached from its own. With 5,000 to
   5,400 m worn, a camp at 12,000 m and `--days 2`, the stretch gets a trip. Add a trailhead at 20,000 m,
   and it's "too much for one trip".
7. **A stretch that could be shared may be passed over,** since only its final day of work may take a
   fraction of a meter. Take 0 to 1,084.50 m worn, a camp at 0 m, a 5 minute approach and `--days 3`. It's
   "too much for one trip", though 360, 364.50 and 360 m would each fit in 8 h. The camping ticket's rule
   gives this answer, but README.md's list of what's proved read as if it couldn't happen.
8. **A day trip that fits exactly can become a night in camp.** The owner accepted rounding leg by leg
   before there were camps. With 1,000 to 1,400 m worn and `--walk 3.5 --setup 0 --hours 8.8`, the day takes
   just 8.8 h. The stretch is passed over at "8.81" h, or with a camp at 1,000 m, gets a trip of two days.

The other gaps that README.md names behave as it says, and the owner has already accepted them: a short
pitch is missed, a ledge is spread out, noise counts as climb (4.8 m on a level kilometer with 2 cm of it),
and a missing distance in a drains file of one column joins two stretches.
