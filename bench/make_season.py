#!/usr/bin/env python3
"""Writes the files for a season's planning on a 4,265 km trail into the working folder.

    make_season.py [ROWS]
"""
import random
import sys

ROWS = int(sys.argv[1]) if len(sys.argv) > 1 else 17_060_001
rng = random.Random(1)


def survey():
    """Yields a row every 25 cm. The ground changes every 5 to 80 m, and each reading is noisy."""
    height, left, noise = 1_100_000, 0, rng.random
    for row in range(ROWS):
        if left == 0:
            left = rng.randrange(20, 320)
            grade = rng.gauss(0, 0.062) + (1_100_000 - height) / 1e8
            hillside, faces = rng.randrange(20, 600), rng.randrange(3600)
            heading = faces + rng.choice([900, 2700]) + int(rng.gauss(0, 350))
        bearing = (heading + int(60 * noise())) % 3600
        slope = hillside + int(30 * noise())
        aspect = (faces + int(60 * noise())) % 3600
        yield f"{row / 4:.2f},{height / 1000:.3f},{bearing / 10},{slope / 10},{aspect / 10}\n"
        height += round(250 * grade + 4 * noise() - 2)
        left -= 1


def write(name, header, lines):
    with open(name, "w") as file:
        file.write(header + "\n")
        file.writelines(lines)


def place():
    return f"{rng.randrange(25 * (ROWS - 1)) / 100:.2f}"


write("survey.csv", "distance_m,height_m,bearing_deg,slope_pct,aspect_deg", survey())
write("drains.csv", "distance_m,kind",
      (f"{place()},{rng.choice(['water bar', 'dip', 'culvert'])}\n" for _ in range(ROWS // 170)))
write("trailheads.csv", "name,distance_m,approach_min",
      (f"Trailhead {number},{place()},{rng.randrange(45)}\n" for number in range(400)))
write("camps.csv", "name,distance_m", (f"Camp {number},{place()}\n" for number in range(500)))
