// These tests run the real main on a simulated machine.
import random
import server/scenarios { CommandResult, run_command, write_file }

pub const header = "distance_m,height_m,bearing_deg,slope_pct,aspect_deg\n"

// A level kilometer, then 100 m straight down the hillside at 20%, and 100 m across it at 12%.
pub const body = """
  0,500,0,30,90
  999.99,500,0,30,90
  1000,500,90,20,90
  1100,480,90,20,90
  1200,468,0,30,90
  """

pub const ranking = """
  rank,from_m,to_m,risk,climb_m,steep_m,fall_line_m,worn_m
  1,1000.00,1100.00,500.00,20.000,100.00,100.00,100.00
  2,1100.00,1200.00,220.00,12.000,100.00,0.00,100.00
  3,0.00,1000.00,0.00,0.000,0.00,0.00,0.00

  """

pub const rank_command = "rank survey drains"
pub const plan_command = "plan survey drains heads"
pub const camping_command = "plan survey drains heads --camps camps"

pub fn with_tool(scene: fn()) {
  scenarios.run(main, autostart: false, () => {
    write_file("survey", header + body)
    write_file("drains", "kind,distance_m\nwater bar,1100\nculvert,1000\n")
    write_file("heads", "name,distance_m,approach_min\nGap,0,0\n\"Mill, east\",1200,90\n")
    scene()
  })
}

pub const example_survey = header + """
  0,820,10,12,100
  1500,880,15,25,110
  1540,883,105,22,110
  1580,891,112,21,110
  1620,897,170,35,110
  4000,960,20,40,105
  4060,951.5,25,45,115
  7000,870,30,18,120
  7020,868,118,16,120
  7420,806,124,15,120
  9000,790,200,4,120
  """

pub const example_drains = """
  distance_m,kind
  1540,water bar
  1620,water bar
  4000,dip
  4030,dip
  4060,culvert
  7020,water bar
  7420,culvert
  """

// These are the files of README.md's example.
pub fn with_example(scene: fn()) {
  with_tool(() => {
    write_file("survey", example_survey)
    write_file("drains", example_drains)
    write_file("heads", "name,distance_m,approach_min\nMill Gap,0,0\nFord Road,9000,20\n")
    write_file("camps", "name,distance_m\nCold Spring,7420\n")
    scene()
  })
}

pub fn refused(message: Str) -> CommandResult {
  CommandResult { exit_code: 1, stderr: "trailwork: {message}\n" }
}

// Runs a command that has to succeed.
pub fn output_of(command: Str) -> Text {
  done = run_command(command)
  expect (done.exit_code, done.stderr) == (0, "")
  done.stdout
}

// Saves a file and runs a command. A survey is then piped in too, which has to end the same way.
pub fn run_with(command: Str, file: Str, contents: Str) -> CommandResult {
  write_file(file, contents)
  done = run_command(command)
  if file == "survey" {
    expect run_command(command.replace("survey", "-"), input: contents) == CommandResult {
      ..done,
      stderr: done.stderr.replace("trailwork: survey:", "trailwork: -:"),
    }
  }

  done
}

test "rank" with scenarios {
  with_tool(() => {
    expect run_command(rank_command) == CommandResult { stdout: ranking }
    expect run_command("{rank_command} --steep 12 --fall-line 45").stdout
      .contains("\n2,1100.00,1200.00,320.00,12.000,0.00,100.00,100.00\n")
  })
}

test "plan" with scenarios {
  with_tool(() => {
    expect run_command(plan_command) == CommandResult {
      stdout: """
        Planned: 2 of 2 worn stretches, and 200.00 of 200.00 m of worn tread.

        Trip 1, from Gap at 0.00 m: 5.02 h, of which 0.68 h is walking
        rank   from_m     to_m    risk  climb_m  steep_m  fall_line_m  worn_m
           1  1000.00  1100.00  500.00   20.000   100.00       100.00  100.00
           2  1100.00  1200.00  220.00   12.000   100.00         0.00  100.00

        """,
    }

    expect run_command("{plan_command} --hours 2.77") == CommandResult {
      stdout: """
        Planned: 1 of 2 worn stretches, and 100.00 of 200.00 m of worn tread.

        Trip 1, from Gap at 0.00 m: 2.77 h, of which 0.60 h is walking
        rank   from_m     to_m    risk  climb_m  steep_m  fall_line_m  worn_m
           1  1000.00  1100.00  500.00   20.000   100.00       100.00  100.00

        Passed over, since each is too much for one trip:
        rank   from_m     to_m    risk  climb_m  steep_m  fall_line_m  worn_m  hours  walking  trailhead
           2  1100.00  1200.00  220.00   12.000   100.00         0.00  100.00   2.85     0.68  Gap

        """,
    }
  })
}

fn trips_with(options: Str) -> List<Text> {
  output = output_of("{plan_command} {options}")
  output.lines().filter(line => line.starts_with("Trip")).map(line => copy line)
}

test "each option changes the plan" with scenarios {
  first = "Trip 1, from Gap at 0.00 m: 2.77 h, of which 0.60 h is walking"
  with_tool(() => {
    expect trips_with("--hours 3")
      == [first, "Trip 2, from Gap at 0.00 m: 2.85 h, of which 0.68 h is walking"]
    expect trips_with("--hours 3 --trips 1") == [first]
    expect trips_with("--climb 100 --repair 200")
      == ["Trip 1, from Gap at 0.00 m: 2.26 h, of which 0.92 h is walking"]
    expect trips_with("--walk 0.5 --setup 0")
      == ["Trip 1, from Mill, east at 1200.00 m: 7.88 h, of which 3.88 h is walking"]
  })
}

test "a sound trail needs no trips" with scenarios {
  with_tool(() => {
    write_file("survey", header + "0,0,0,30,90\n1200,50,0,30,90\n")
    expect run_command(plan_command) == CommandResult { stdout: "No stretch has worn tread.\n" }
  })
}

test "an option of 0 is refused where it makes no sense" with scenarios {
  with_tool(() => {
    for option in ["--hours 0", "--walk 0", "--climb 0", "--repair 0", "--trips 0", "--steep 0"] {
      expect run_command("{plan_command} {option}").exit_code == 2
    }
  })
}

// Returns the ranking's lines after its header.
fn ranked_rows(survey: Str, drains: Str = "", options: Str = "") -> List<Text> {
  write_file("drains", "distance_m\n{drains}")
  done = run_with("{rank_command} {options}", "survey", survey)
  expect done.exit_code == 0
  done.stdout.lines()[1..].map(line => copy line)
}

fn numbers_in(row: Str) -> List<F64> { row.split(',').filter_map(cell => cell.to_float()) }

// A survey with a measurement every 25 cm.
fn every_quarter_meter(heights: [F64]) -> Text {
  var survey = copy header
  for row, height in heights {
    survey.add("{F64(row) / 4.0},{height.to_fixed(4)},90,20,0\n")
  }

  survey
}

// A survey with a measurement every meter.
fn every_meter(heights: [Str], bearings: fn(Int) -> Int) -> Text {
  header + List.filled_by(heights.size, at => "{at},{heights[at]},{bearings(at)},20,0\n").join("")
}

fn zigzag(high: Str) -> Text {
  every_meter(List.filled_by(11, at => if at % 2 == 0 { "100" } else { high }), _ => 90)
}

test "a level kilometer with 2 cm of noise needs no repair" with scenarios {
  var rng = random.new(1)
  heights = List.filled_by(4001, _ => 99.98 + 0.04 * rng.float())
  with_tool(() => {
    row = ranked_rows(every_quarter_meter(heights))[0]
    [_, _, to_m, _, climb_m, steep_m, _, worn_m] = numbers_in(row) else panic("it's a row")
    expect (to_m, steep_m, worn_m) == (1000.0, 0.0, 0.0)
    expect climb_m < 4.0
  })
}

test "an even 10.2% grade is steep from end to end" with scenarios {
  heights = List.filled_by(401, row => 0.0255 * F64(row))
  with_tool(() => {
    row = ranked_rows(every_quarter_meter(heights))[0]
    [_, _, to_m, _, climb_m, steep_m, _, _] = numbers_in(row) else panic("it's a row")
    expect (to_m, steep_m) == (100.0, 100.0)
    expect (climb_m - 10.2).abs() <= 0.005
  })
}

test "the grade is taken over 5 m, or step by step with --grade-over 0" with scenarios {
  with_tool(() => {
    expect ranked_rows(zigzag("100.12")) == ["1,0.00,10.00,2.24,0.224,0.00,0.00,0.00"]
    expect ranked_rows(zigzag("100.12"), "", "--grade-over 0")
      == ["1,0.00,10.00,22.00,1.200,10.00,0.00,10.00"]
    expect ranked_rows(zigzag("100.12"), "", "--grade-over 20")
      == ["1,0.00,10.00,0.00,0.000,0.00,0.00,0.00"]
  })
}

test "a ledge is spread out past a drain, alike in both directions" with scenarios {
  heights = List.filled_by(12, at => if at < 6 { "100.0" } else { "100.6" })
  with_tool(() => {
    expect ranked_rows(every_meter(heights, at => if at < 2 { 0 } else { 90 }), "4.5")
      == ["1,4.50,11.00,7.70,0.420,3.50,0.00,3.50", "2,0.00,4.50,5.30,0.180,1.50,1.00,2.50"]
    expect ranked_rows(
      every_meter(heights.reversed(), at => if at < 10 { 270 } else { 180 }),
      "6.5",
    ) == ["1,0.00,6.50,7.70,0.420,3.50,0.00,3.50", "2,6.50,11.00,5.30,0.180,1.50,1.00,2.50"]
  })
}

test "a measurement at exactly half the length is in reach" with scenarios {
  places = "0,100 0.5,100 1.5,100.2 2,100.2 20,100.2 20.51,100.2 21.51,100.4 22.02,100.4"
  survey = header + places.words().map(place => "{place},90,20,0\n").join("")
  with_tool(() => {
    expect ranked_rows(survey, "10", "--grade-over 2")
      == ["1,10.00,22.02,3.00,0.200,1.00,0.00,1.00", "2,0.00,10.00,1.00,0.100,0.00,0.00,0.00"]
  })
}

test "noise in the heights doesn't slow the crew's walk" with scenarios {
  with_tool(() => {
    write_file("survey", zigzag("100.24") + "110,115.00,90,20,0\n")
    write_file("drains", "distance_m\n10\n")
    write_file("heads", "name,distance_m,approach_min\nMill Gap,0,0\n")
    expect run_command("{plan_command} --climb 50 --hours 2.55") == CommandResult {
      stdout: """
        Planned: 1 of 1 worn stretch, and 100.00 of 100.00 m of worn tread.

        Trip 1, from Mill Gap at 0.00 m: 2.54 h, of which 0.37 h is walking
        rank  from_m    to_m    risk  climb_m  steep_m  fall_line_m  worn_m
           1   10.00  110.00  250.00   15.000   100.00         0.00  100.00

        """,
    }
  })
}

test "--grade-over is a whole number from 0 to 20" with scenarios {
  command = each(rank_command, plan_command)
  with_tool(() => {
    for bad in ["-1", "21", "2.5", "5m", "five", ""] {
      done = run_command("{command} --grade-over {bad}")
      expect (done.exit_code, done.stdout) == (2, "")
    }
  })
}

test "a stretch that's too large for a day is shared, and others fill the days" with scenarios {
  with_example(() => {
    expect output_of("{camping_command} --hours 7") == """
      Planned: 4 of 4 worn stretches, and 540.00 of 540.00 m of worn tread.

      Trip 1, from Ford Road at 9000.00 m, camping at Cold Spring at 7420.00 m: 4 days
      Day 1: 6.99 h, of which 1.13 h is walking
      rank   from_m     to_m     risk  climb_m  steep_m  fall_line_m  worn_m  today_m
         1  7020.00  7420.00  1820.00   62.000   400.00       400.00  400.00   285.00
      Day 2: 6.10 h, of which 2.10 h is walking
      rank   from_m     to_m     risk  climb_m  steep_m  fall_line_m  worn_m  today_m
         7  4000.00  4030.00    72.50    4.250    30.00         0.00   30.00    30.00
         8  4030.00  4060.00    72.50    4.250    30.00         0.00   30.00    30.00
         1  7020.00  7420.00  1820.00   62.000   400.00       400.00  400.00   115.00
      Day 3: 5.29 h, of which 3.52 h is walking
      rank   from_m     to_m    risk  climb_m  steep_m  fall_line_m  worn_m  today_m
         5  1540.00  1620.00  300.00   14.000    80.00        40.00   80.00    80.00
      Day 4: 0.77 h, of which 0.77 h is walking

      """

    expect output_of("{camping_command} --hours 7 --home-early") == """
      Planned: 4 of 4 worn stretches, and 540.00 of 540.00 m of worn tread.

      Trip 1, from Ford Road at 9000.00 m, camping at Cold Spring at 7420.00 m: 3 days
      Day 1: 6.99 h, of which 1.13 h is walking
      rank   from_m     to_m     risk  climb_m  steep_m  fall_line_m  worn_m  today_m
         1  7020.00  7420.00  1820.00   62.000   400.00       400.00  400.00   285.00
      Day 2: 6.10 h, of which 2.10 h is walking
      rank   from_m     to_m     risk  climb_m  steep_m  fall_line_m  worn_m  today_m
         7  4000.00  4030.00    72.50    4.250    30.00         0.00   30.00    30.00
         8  4030.00  4060.00    72.50    4.250    30.00         0.00   30.00    30.00
         1  7020.00  7420.00  1820.00   62.000   400.00       400.00  400.00   115.00
      Day 3: 6.06 h, of which 4.29 h is walking
      rank   from_m     to_m    risk  climb_m  steep_m  fall_line_m  worn_m  today_m
         5  1540.00  1620.00  300.00   14.000    80.00        40.00   80.00    80.00

      """
  })
}

test "a stretch that's too far for a day gets a camping trip, of at most --days" with scenarios {
  with_tool(() => {
    write_file(
      "survey",
      header + """
        0,500,90,20,0
        6000,600,90,20,0
        6040,606,90,20,0
        14000,806,90,20,0
        16000,806,90,20,0
        16100,826,90,20,0
        18000,826,90,20,0
        18050,835,90,20,0
        24000,835,90,20,0
        """,
    )
    write_file("drains", "distance_m\n6000\n6040\n16000\n16100\n18000\n18050\n")
    write_file("heads", "name,distance_m,approach_min\nMill Gap,0,15\n")
    write_file("camps", "name,distance_m\nSpring,14000\n")
    expect output_of(camping_command) == """
      Planned: 3 of 3 worn stretches, and 190.00 of 190.00 m of worn tread.

      Trip 1, from Mill Gap at 0.00 m, camping at Spring at 14000.00 m: 4 days
      Day 1: 7.79 h, of which 5.62 h is walking
      rank    from_m      to_m    risk  climb_m  steep_m  fall_line_m  worn_m  today_m
         3  16000.00  16100.00  300.00   20.000   100.00         0.00  100.00   100.00
      Day 2: 3.27 h, of which 2.10 h is walking
      rank    from_m      to_m    risk  climb_m  steep_m  fall_line_m  worn_m  today_m
         4  18000.00  18050.00  140.00    9.000    50.00         0.00   50.00    50.00
      Day 3: 5.49 h, of which 4.52 h is walking
      rank   from_m     to_m    risk  climb_m  steep_m  fall_line_m  worn_m  today_m
         5  6000.00  6040.00  100.00    6.000    40.00         0.00   40.00    40.00
      Day 4: 4.52 h, of which 4.52 h is walking

      """

    // The last stretch is on the way out, so it adds no walking.
    expect output_of("{camping_command} --home-early") == """
      Planned: 3 of 3 worn stretches, and 190.00 of 190.00 m of worn tread.

      Trip 1, from Mill Gap at 0.00 m, camping at Spring at 14000.00 m: 3 days
      Day 1: 7.79 h, of which 5.62 h is walking
      rank    from_m      to_m    risk  climb_m  steep_m  fall_line_m  worn_m  today_m
         3  16000.00  16100.00  300.00   20.000   100.00         0.00  100.00   100.00
      Day 2: 3.27 h, of which 2.10 h is walking
      rank    from_m      to_m    risk  climb_m  steep_m  fall_line_m  worn_m  today_m
         4  18000.00  18050.00  140.00    9.000    50.00         0.00   50.00    50.00
      Day 3: 5.49 h, of which 4.52 h is walking
      rank   from_m     to_m    risk  climb_m  steep_m  fall_line_m  worn_m  today_m
         5  6000.00  6040.00  100.00    6.000    40.00         0.00   40.00    40.00

      """

    expect output_of("{camping_command} --days 2") == """
      Planned: 3 of 3 worn stretches, and 190.00 of 190.00 m of worn tread.

      Trip 1, from Mill Gap at 0.00 m, camping at Spring at 14000.00 m: 2 days
      Day 1: 7.79 h, of which 5.62 h is walking
      rank    from_m      to_m    risk  climb_m  steep_m  fall_line_m  worn_m  today_m
         3  16000.00  16100.00  300.00   20.000   100.00         0.00  100.00   100.00
      Day 2: 7.78 h, of which 6.62 h is walking
      rank    from_m      to_m    risk  climb_m  steep_m  fall_line_m  worn_m  today_m
         4  18000.00  18050.00  140.00    9.000    50.00         0.00   50.00    50.00

      Trip 2, from Mill Gap at 0.00 m: 4.76 h, of which 3.79 h is walking
      rank   from_m     to_m    risk  climb_m  steep_m  fall_line_m  worn_m
         5  6000.00  6040.00  100.00    6.000    40.00         0.00   40.00

      """
  })
}

test "a stretch is passed over unless --days can finish it" with scenarios {
  with_tool(() => {
    write_file(
      "survey",
      header + """
        0,100,90,20,0
        4000,100,90,20,0
        5000,100,90,20,0
        5900.5,280.1,90,20,0
        6000,280.1,90,20,0
        """,
    )
    write_file("drains", "distance_m\n5000\n5900.5\n")
    write_file("heads", "name,distance_m,approach_min\nMill Gap,0,30\n")
    write_file("camps", "name,distance_m\nSpring,4000\n")
    expect output_of("{camping_command} --days 4") == """
      Planned: 1 of 1 worn stretch, and 900.50 of 900.50 m of worn tread.

      Trip 1, from Mill Gap at 0.00 m, camping at Spring at 4000.00 m: 4 days
      Day 1: 7.99 h, of which 2.91 h is walking
      rank   from_m     to_m     risk  climb_m  steep_m  fall_line_m  worn_m  today_m
         1  5000.00  5900.50  2701.50  180.100   900.50         0.00  900.50   246.00
      Day 2: 7.99 h, of which 1.41 h is walking
      rank   from_m     to_m     risk  climb_m  steep_m  fall_line_m  worn_m  today_m
         1  5000.00  5900.50  2701.50  180.100   900.50         0.00  900.50   321.00
      Day 3: 7.99 h, of which 1.41 h is walking
      rank   from_m     to_m     risk  climb_m  steep_m  fall_line_m  worn_m  today_m
         1  5000.00  5900.50  2701.50  180.100   900.50         0.00  900.50   321.00
      Day 4: 3.32 h, of which 2.91 h is walking
      rank   from_m     to_m     risk  climb_m  steep_m  fall_line_m  worn_m  today_m
         1  5000.00  5900.50  2701.50  180.100   900.50         0.00  900.50    12.50

      """

    // A last day with any work stays.
    expect output_of("{camping_command} --home-early --days 4")
      == output_of("{camping_command} --days 4")
    expect output_of("{camping_command} --home-early --repair 100") == """
      Planned: 1 of 1 worn stretch, and 900.50 of 900.50 m of worn tread.

      Trip 1, from Mill Gap at 0.00 m, camping at Spring at 4000.00 m: 2 days
      Day 1: 8.00 h, of which 2.91 h is walking
      rank   from_m     to_m     risk  climb_m  steep_m  fall_line_m  worn_m  today_m
         1  5000.00  5900.50  2701.50  180.100   900.50         0.00  900.50   493.00
      Day 2: 7.15 h, of which 2.91 h is walking
      rank   from_m     to_m     risk  climb_m  steep_m  fall_line_m  worn_m  today_m
         1  5000.00  5900.50  2701.50  180.100   900.50         0.00  900.50   407.50

      """

    expect output_of("{camping_command} --days 3") == """
      Planned: 0 of 1 worn stretch, and 0.00 of 900.50 m of worn tread.

      Passed over, since each is too much for one trip:
      rank   from_m     to_m     risk  climb_m  steep_m  fall_line_m  worn_m  hours  walking  trailhead
         1  5000.00  5900.50  2701.50  180.100   900.50         0.00  900.50  22.58     4.41  Mill Gap

      """
  })
}

test "a camping trip is one of --trips, and may travel for a whole day" with scenarios {
  with_tool(() => {
    write_file(
      "survey",
      header + """
        0,100,90,20,0
        1000,100,90,20,0
        1200,140,90,20,0
        30000,140,90,20,0
        30100,160,90,20,0
        31000,160,90,20,0
        31020,163,90,20,0
        64000,163,90,20,0
        """,
    )
    write_file("drains", "distance_m\n1000\n1200\n30000\n30100\n31000\n31020\n")
    write_file(
      "heads",
      """
        name,distance_m,approach_min
        Mill Gap,0,60
        Ford Road,64000,0
        Quarry,2000,120
        """,
    )
    write_file(
      "camps",
      """
        distance_m,water,name
        29000,yes,Tarn
        ,,
        20000,yes,Meadow
        27600,no,Saddle
        27600,yes,Saddle Hut
        """,
    )
    expect output_of("{camping_command} --trips 2") == """
      Planned: 3 of 3 worn stretches, and 320.00 of 320.00 m of worn tread.

      Trip 1, from Mill Gap at 0.00 m: 6.87 h, of which 2.70 h is walking
      rank   from_m     to_m    risk  climb_m  steep_m  fall_line_m  worn_m
         1  1000.00  1200.00  600.00   40.000   200.00         0.00  200.00

      Trip 2, from Mill Gap at 0.00 m, camping at Saddle at 27600.00 m: 3 days
      Day 1: 8.00 h, of which 8.00 h is walking
      Day 2: 4.51 h, of which 1.77 h is walking
      rank    from_m      to_m    risk  climb_m  steep_m  fall_line_m  worn_m  today_m
         2  30000.00  30100.00  300.00   20.000   100.00         0.00  100.00   100.00
         3  31000.00  31020.00   50.00    3.000    20.00         0.00   20.00    20.00
      Day 3: 8.00 h, of which 8.00 h is walking

      """

    // Walking out on day 2 would make it 12.51 hours long.
    expect output_of("{camping_command} --trips 2 --home-early")
      == output_of("{camping_command} --trips 2")
  })
}

test "--days is a whole number from 2 to 14, and needs --camps" with scenarios {
  with_tool(() => {
    write_file("camps", "name,distance_m\n")
    for bad in ["1", "15", "0", "-2", "2.5", "five", ""] {
      done = run_command("{camping_command} --days {bad}")
      expect (done.exit_code, done.stdout) == (2, "")
    }

    expect output_of("{camping_command} --days 2") == output_of("{camping_command} --days 14")
    alone = run_command("{plan_command} --days {each(3, 5)}")
    expect (alone.exit_code, alone.stdout) == (2, "") and alone.stderr.contains("--camps")
    expect run_command("{rank_command} --camps camps").exit_code == 2
  })
}

test "a camping trip lasts at most 5 days by default" with scenarios {
  with_tool(() => {
    write_file("camps", "name,distance_m\nTarn,1000\n")
    expect output_of("{camping_command} --repair 3").contains(": 5 days\n")
    expect output_of("{camping_command} --repair 3 --hours 7").starts_with("Planned: 0 of 2")
    expect output_of("{camping_command} --repair 3 --hours 7 --days 6").contains(": 6 days\n")
  })
}

test "--home-early changes no day trip, and nothing that's passed over" with scenarios {
  with_tool(() => {
    write_file(
      "survey",
      header + """
        0,100,90,20,0
        1000,100,90,20,0
        1200,170,90,20,0
        8000,170,90,20,0
        8040,177,90,20,0
        10300,177,90,20,0
        10330,182,90,20,0
        11000,182,90,20,0
        11150,212,90,20,0
        13000,212,90,20,0
        16000,612,90,20,0
        """,
    )
    write_file("drains", "distance_m\n1000\n1200\n8000\n8040\n10300\n10330\n11000\n11150\n13000\n")
    write_file("heads", "name,distance_m,approach_min\nMill Gap,0,30\n")
    write_file("camps", "name,distance_m\nSpring,10000\n")
    expect output_of("{camping_command} --home-early") == """
      Planned: 4 of 5 worn stretches, and 420.00 of 3420.00 m of worn tread.

      Trip 1, from Mill Gap at 0.00 m: 5.95 h, of which 1.78 h is walking
      rank   from_m     to_m    risk  climb_m  steep_m  fall_line_m  worn_m
         2  1000.00  1200.00  900.00   70.000   200.00         0.00  200.00

      Trip 2, from Mill Gap at 0.00 m, camping at Spring at 10000.00 m: 2 days
      Day 1: 7.99 h, of which 3.86 h is walking
      rank    from_m      to_m    risk  climb_m  steep_m  fall_line_m  worn_m  today_m
         4   8000.00   8040.00  110.00    7.000    40.00         0.00   40.00    40.00
         3  11000.00  11150.00  450.00   30.000   150.00         0.00  150.00   150.00
      Day 2: 4.14 h, of which 3.37 h is walking
      rank    from_m      to_m   risk  climb_m  steep_m  fall_line_m  worn_m  today_m
         5  10300.00  10330.00  80.00    5.000    30.00         0.00   30.00    30.00

      Passed over, since each is too much for one trip:
      rank    from_m      to_m     risk  climb_m  steep_m  fall_line_m   worn_m  hours  walking  trailhead
         1  13000.00  16000.00  7000.00  400.000  3000.00         0.00  3000.00  70.45    10.28  Mill Gap

      """
  })
}

test "--home-early takes no value, needs --camps and is in the help" with scenarios {
  with_tool(() => {
    write_file("camps", "name,distance_m\n")
    valued = run_command("{camping_command} --home-early{each(" ", "=")}true")
    expect (valued.exit_code, valued.stdout) == (2, "")
    alone = run_command("{plan_command} --home-early")
    expect (alone.exit_code, alone.stdout) == (2, "")
    expect alone.stderr.contains("--home-early needs --camps")
    expect run_command("{rank_command} --home-early").exit_code == 2
    expect run_command("plan --help").stdout.contains("--home-early")
  })
}

test "neither count in a plan's summary has a comma" with scenarios {
  with_tool(() => {
    write_file("survey", header + "0,0,90,20,0\n10000,2000,90,20,0\n")
    write_file("drains", "distance_m\n" + List.filled_by(999, i => "{10 * (i + 1)}\n").join(""))
    write_file("heads", "name,distance_m,approach_min\nMill Gap,0,0\n")
    expect run_command("{plan_command} --trips 1 --hours 0.5") == CommandResult {
      stdout: """
        Planned: 1 of 1000 worn stretches, and 10.00 of 10000.00 m of worn tread.

        Trip 1, from Mill Gap at 0.00 m: 0.38 h, of which 0.01 h is walking
        rank  from_m   to_m   risk  climb_m  steep_m  fall_line_m  worn_m
           1    0.00  10.00  30.00    2.000    10.00         0.00   10.00

        """,
    }

    expect run_command("{plan_command} --hours 1000").stdout
      .starts_with("Planned: 1000 of 1000 worn stretches, ")
  })
}
