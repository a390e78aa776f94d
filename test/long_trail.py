#!/usr/bin/env python3
"""Runs the built program on a 4,000 km trail, and checks what it prints against a plain count."""
import bisect
import os
import random
import re
import subprocess

STEPS = 2_000_000
rng = random.Random(1)


def make_trail():
    """Returns rows of centimeters, millimeters and tenths."""
    rows, distance, height = [], 0, 1_500_000
    for i in range(STEPS + 1):
        if i % 15 == 0:
            grade = rng.gauss(0, 0.07) + (1_500_000 - height) / 1e7
            slope, aspect = rng.randrange(600), rng.randrange(3600)
            bearing = int(aspect + rng.gauss(900, 350)) % 3600
        rows.append((distance, height, bearing, slope, aspect))
        run = rng.randint(100, 300)
        distance, height = distance + run, height + int(10 * run * grade)
    return rows


def write(name, header, lines):
    with open(name, "w") as file:
        file.write(header + "\n")
        file.writelines(line + "\n" for line in lines)


def write_trail(rows, drains):
    write("survey", "distance_m,height_m,bearing_deg,slope_pct,aspect_deg",
          (f"{d / 100},{h / 1000},{b / 10},{s / 10},{a / 10}" for d, h, b, s, a in rows))
    write("drains", "distance_m", (f"{at / 100}" for at in drains))


def run(*arguments, code=0, piped=None):
    done = subprocess.run([os.environ["PROGRAM"], *arguments], capture_output=True, text=True,
                          input=piped)
    assert done.returncode == code, done.stderr
    return done


def units(cells):
    return tuple(int(cell.replace(".", "")) for cell in cells)


def ranking(*options, piped=None):
    output = run("rank", "-" if piped else "survey", "drains", *options, piped=piped).stdout
    return [units(line.split(",")[1:]) for line in output.split()[1:]]


def plain_grades(rows, meters=5):
    """Returns (rise, length, whether it's alone) for each step, with its grade taken over a length."""
    distances, grades = [row[0] for row in rows], []
    for i in range(len(rows) - 1):
        midpoint = (distances[i] + distances[i + 1]) / 2
        first = min(i, bisect.bisect_left(distances, midpoint - 50 * meters))
        last = max(i + 1, bisect.bisect_right(distances, midpoint + 50 * meters) - 1)
        grades.append((abs(rows[last][1] - rows[first][1]), distances[last] - distances[first],
                       last == first + 1))
    return grades


def plain_stretches(rows, grades, cuts):
    """Returns (from, to, risk, climb, steep, fall line, worn) for each stretch, in trail order."""
    ends = sorted({0, rows[-1][0], *cuts})
    angles = [abs((bearing - aspect + 900) % 1800 - 900) for _, _, bearing, _, aspect in rows]
    stretches, i = [], 0
    for start, end in zip(ends, ends[1:]):
        climb = steep = fall = worn = 0
        at = start
        while at < end:
            a, b = rows[i], rows[i + 1]
            length, run_cm, (rise, over_cm, is_alone) = min(b[0], end) - at, b[0] - a[0], grades[i]
            is_steep = rise > over_cm
            is_fall = angles[i] + angles[i + 1] <= 600 and a[3] + b[3] >= 100
            if is_alone:
                climb += 100 * -(-rise * length // run_cm)
            else:
                whole_step = -(-100 * run_cm * rise // over_cm)
                climb += -(-whole_step * length // run_cm)
            steep += length * is_steep
            fall += length * is_fall
            worn += length * (is_steep or is_fall)
            at += length
            i += at == b[0]
        climb //= 100
        stretches.append((start, end, climb + steep + 2 * fall, climb, steep, fall, worn))
    return stretches


def unrounded_climb(rows, grades):
    """Returns a function that gives the millimeters of climb up to a place."""
    distances, climbed = [row[0] for row in rows], [0]
    for a, b, (rise, over_cm, _) in zip(rows, rows[1:], grades):
        climbed.append(climbed[-1] + (b[0] - a[0]) * rise / over_cm)

    def climb_to(at):
        i = max(bisect.bisect_left(distances, at), 1)
        share = (distances[i] - at) / (distances[i] - distances[i - 1])
        return climbed[i] - share * (climbed[i] - climbed[i - 1])

    return climb_to


def check_plan(rows, grades, ranked):
    """Plans the whole trail, and times each printed trip again from the measurements."""
    heads = [(rng.randrange(rows[-1][0]), rng.randrange(30)) for _ in range(400)]
    write("heads", "name,distance_m,approach_min",
          (f"{name},{at / 100},{minutes}" for name, (at, minutes) in enumerate(heads)))
    climb_to = unrounded_climb(rows, grades)
    output = run("plan", "survey", "drains", "heads", "--trips", "1000000").stdout
    _, *trips, passed_over = output.split("\n\n")
    listed = [int(line.split()[0]) for line in passed_over.splitlines()[2:]]
    assert len(trips) > 5000
    for trip in trips:
        title, _, *lines = trip.splitlines()
        name, printed = re.match(r"Trip \d+, from (\d+) at .* m: (\S+) h", title).groups()
        at, minutes = heads[int(name)]
        work = [units(line.split()) for line in lines]
        assert all(ranked[row[0] - 1] == row[1:] for row in work), trip
        low, high = min(at, work[0][1]), max(at, work[-1][2])
        hours = ((2 * minutes + 10 * len(work)) / 60 + 2 * (high - low) / 400_000
                 + (climb_to(high) - climb_to(low)) / 400_000 + sum(row[7] for row in work) / 5000)
        assert hours - 1e-9 <= float(printed) <= min(8, hours + 0.011), trip
        listed += [row[0] for row in work]
    assert sorted(listed) == [rank for rank, row in enumerate(ranked, 1) if row[6] > 0]
    usual = check_camping(heads, climb_to, rows[-1][0], ranked)
    check_home_early(usual, check_camping(heads, climb_to, rows[-1][0], ranked, "--home-early"))


def check_camping(heads, climb_to, far_end, ranked, *options):
    """Plans the whole trail with 500 camps, times each camping day again, and returns the plan."""
    picker = random.Random(2)
    camps = [picker.randrange(far_end) for _ in range(500)]
    write("camps", "name,distance_m", (f"{name},{at / 100}" for name, at in enumerate(camps)))
    output = run("plan", "survey", "drains", "heads", "--trips", "1000000", "--camps", "camps",
                 "--repair", "10", "--days", "6", *options).stdout
    _, *trips, passed_over = output.split("\n\n")
    listed = [int(line.split()[0]) for line in passed_over.splitlines()[2:]]
    shared = 0
    for trip in trips:
        title, *days = trip.split("\nDay ")
        if not days:
            listed += [int(line.split()[0]) for line in trip.splitlines()[2:]]
            continue
        head, camp, count = map(int, re.fullmatch(
            r"Trip \d+, from (\d+) at .* m, camping at (\d+) at .* m: (\d+) days", title).groups())
        (vehicle, minutes), tent, parts = heads[head], camps[camp], {}
        assert 2 <= count == len(days) <= 6, trip
        for number, day in enumerate(days, 1):
            times, *lines = day.splitlines()
            work = [units(line.split()) for line in lines[1:]]
            is_travel = number in (1, count)
            other = vehicle if is_travel else tent
            covered = [tent, other] + [at for row in work for at in row[1:3]]
            low, high = min(covered), max(covered)
            hours = ((minutes * is_travel + 10 * len(work)) / 60
                     + (2 * (high - low) - abs(tent - other)) / 400_000
                     + (climb_to(high) - climb_to(low)) / 400_000
                     + sum(row[8] for row in work) / 1000)
            printed = float(re.match(rf"{number}: (\S+) h", times).group(1))
            assert hours - 1e-9 <= printed <= min(8, hours + 0.011), trip
            assert (work or is_travel) and len({row[0] for row in work}) == len(work), trip
            for row in work:
                assert ranked[row[0] - 1] == row[1:8], trip
                parts.setdefault(row[0], []).append(row[8])
        for rank, worn in parts.items():
            assert sum(worn) == ranked[rank - 1][6] and (len(worn) == 1 or rank == min(parts)), trip
            shared += len(worn) > 1
        listed += parts
    assert shared > 100
    assert sorted(listed) == [rank for rank, row in enumerate(ranked, 1) if row[6] > 0]
    return output


def check_home_early(usual, early):
    """Checks that two plans differ only in idle last days, and the times of the days before them."""
    usual, early = usual.split("\n\n"), early.split("\n\n")
    assert len(usual) == len(early)
    shortened = kept = 0
    for before, after in zip(usual, early):
        title, *days = before.split("\nDay ")
        may_shorten = len(days) > 2 and "\n" not in days[-1]
        if after == before:
            kept += may_shorten
            continue
        new_title, *new_days = after.split("\nDay ")
        assert may_shorten and new_days[:-1] == days[:-2], after
        assert new_title == title.replace(f": {len(days)} days", f": {len(days) - 1} days"), after
        assert new_days[-1].splitlines()[1:] == days[-2].splitlines()[1:], after
        shortened += 1
    assert shortened > 10 and kept > 10, (shortened, kept)


def check_close_spacing():
    """Ranks a noisy trail of several pieces, much of it measured every centimeter."""
    rows, distance, height = [], 0, 0
    for i in range(200_000):
        if i % 2500 == 0:
            spacing, grade = rng.choice([1, 1, 3, 40, 2500]), rng.gauss(0, 0.1)
        rows.append((distance, round(height + rng.uniform(-20, 20)), 900, 200, rng.randrange(3600)))
        run_cm = rng.randint(1, spacing)
        distance, height = distance + run_cm, height + 10 * min(run_cm, 40) * grade
    drains = [rng.choice(rows[:-50])[0] + rng.randrange(50) for _ in range(1000)]
    for meters, taken in [(0, rows), (1, rows[::-1]), (20, rows), (20, rows[::-1])]:
        write_trail(taken, drains)
        options, grades = ("--grade-over", str(meters)), plain_grades(rows, meters)
        ranked = ranking(*options)
        assert sorted(ranked) == plain_stretches(rows, grades, drains), meters
        with open("survey") as file:
            assert ranking(*options, piped=file.read()) == ranked, meters
        climb_to = unrounded_climb(rows, grades)
        for start, end, _, climb, *_ in ranked:
            assert abs(climb - (climb_to(end) - climb_to(start))) <= 5 + (end - start) / 100, start


def main():
    rows = make_trail()
    far_end = rows[-1][0]
    drains = [rng.randrange(far_end) for _ in range(100_000)]
    write_trail(rows, drains)
    ranked, grades = ranking(), plain_grades(rows)
    assert ranked == sorted(plain_stretches(rows, grades, drains), key=lambda stretch: -stretch[2])
    check_plan(rows, grades, ranked)

    write_trail(((far_end - d, h, (b + 1800) % 3600, s, a) for d, h, b, s, a in reversed(rows)),
                (far_end - at for at in drains))
    mirrored = [(far_end - end, far_end - start, *rest) for start, end, *rest in ranking()]
    assert sorted(mirrored) == sorted(ranked)

    with open("survey") as file:
        piped = run("rank", "-", "drains", piped=file.read())
    assert piped.stdout == run("rank", "survey", "drains").stdout

    # A reader that stops early ends the program quietly, while its cores are still making parts.
    with subprocess.Popen([os.environ["PROGRAM"], "rank", "survey", "drains"],
                          stdout=subprocess.PIPE, stderr=subprocess.PIPE) as early:
        early.stdout.readline()
        early.stdout.close()
        assert (early.stderr.read(), early.wait()) == (b"", 141)

    # This line is many pieces into the file, and many batches into a pipe.
    with open("survey", "a") as file:
        file.write("\n1,2,3\n")
    refused = run("rank", "survey", "drains", code=1)
    assert refused.stdout == "" and f"line {STEPS + 4}:" in refused.stderr, refused.stderr
    with open("survey") as file:
        piped = run("rank", "-", "drains", code=1, piped=file.read())
    assert (piped.stdout, piped.stderr) == ("", refused.stderr.replace("survey", "-")), piped.stderr

    check_close_spacing()


main()
