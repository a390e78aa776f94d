// The plans that --camps and --days give.
import server/scenarios { run_command, write_file }
import ../main {
  camping_command, header, output_of, plan_command, rank_command, with_example, with_tool,
}

test "a stretch that's too large for a day is shared, and others fill the days" with scenarios {
  with_example(() => {
    expect output_of("{camping_command} --hours 7") == """
      Planned: 4 of 4 worn stretches, and 540.00 of 540.00 m of worn tread.

      Trip 1, from Ford Road at 9000.00 m, camping at Cold Spring at 7420.00 m: 4 days
      Day 1: 6.99 h, of which 1.13 h is walking
      rank   from_m     to_m     risk  climb_m  steep_m  fall_line_m  worn_m  today_m
         1  7020.00  7420.00  1820.00   62.000   400.00       400.00  400.00   285.00
      Day 2: 6.10 h, of which 2.10 h is walking
      rank   from_m     to_m     risk  climb_m  steep_m  fall_line_m  worn_m  today_m
         7  4000.00  4030.00    72.50    4.250    30.00         0.00   30.00    30.00
         8  4030.00  4060.00    72.50    4.250    30.00         0.00   30.00    30.00
         1  7020.00  7420.00  1820.00   62.000   400.00       400.00  400.00   115.00
      Day 3: 5.29 h, of which 3.52 h is walking
      rank   from_m     to_m    risk  climb_m  steep_m  fall_line_m  worn_m  today_m
         5  1540.00  1620.00  300.00   14.000    80.00        40.00   80.00    80.00
      Day 4: 0.77 h, of which 0.77 h is walking

      """
  })
}

// Two worn stretches lie beyond the camp, and a third is on the way in.
pub fn with_far_stretches(scene: fn()) {
  with_tool(() => {
    write_file(
      "survey",
      header + """
        0,500,90,20,0
        6000,600,90,20,0
        6040,606,90,20,0
        14000,806,90,20,0
        16000,806,90,20,0
        16100,826,90,20,0
        18000,826,90,20,0
        18050,835,90,20,0
        24000,835,90,20,0
        """,
    )
    write_file("drains", "distance_m\n6000\n6040\n16000\n16100\n18000\n18050\n")
    write_file("heads", "name,distance_m,approach_min\nMill Gap,0,15\n")
    write_file("camps", "name,distance_m\nSpring,14000\n")
    scene()
  })
}

test "a stretch that's too far for a day gets a camping trip, of at most --days" with scenarios {
  with_far_stretches(() => {
    expect output_of(camping_command) == """
      Planned: 3 of 3 worn stretches, and 190.00 of 190.00 m of worn tread.

      Trip 1, from Mill Gap at 0.00 m, camping at Spring at 14000.00 m: 4 days
      Day 1: 7.79 h, of which 5.62 h is walking
      rank    from_m      to_m    risk  climb_m  steep_m  fall_line_m  worn_m  today_m
         3  16000.00  16100.00  300.00   20.000   100.00         0.00  100.00   100.00
      Day 2: 3.27 h, of which 2.10 h is walking
      rank    from_m      to_m    risk  climb_m  steep_m  fall_line_m  worn_m  today_m
         4  18000.00  18050.00  140.00    9.000    50.00         0.00   50.00    50.00
      Day 3: 5.49 h, of which 4.52 h is walking
      rank   from_m     to_m    risk  climb_m  steep_m  fall_line_m  worn_m  today_m
         5  6000.00  6040.00  100.00    6.000    40.00         0.00   40.00    40.00
      Day 4: 4.52 h, of which 4.52 h is walking

      """

    expect output_of("{camping_command} --days 2") == """
      Planned: 3 of 3 worn stretches, and 190.00 of 190.00 m of worn tread.

      Trip 1, from Mill Gap at 0.00 m, camping at Spring at 14000.00 m: 2 days
      Day 1: 7.79 h, of which 5.62 h is walking
      rank    from_m      to_m    risk  climb_m  steep_m  fall_line_m  worn_m  today_m
         3  16000.00  16100.00  300.00   20.000   100.00         0.00  100.00   100.00
      Day 2: 7.78 h, of which 6.62 h is walking
      rank    from_m      to_m    risk  climb_m  steep_m  fall_line_m  worn_m  today_m
         4  18000.00  18050.00  140.00    9.000    50.00         0.00   50.00    50.00

      Trip 2, from Mill Gap at 0.00 m: 4.76 h, of which 3.79 h is walking
      rank   from_m     to_m    risk  climb_m  steep_m  fall_line_m  worn_m
         5  6000.00  6040.00  100.00    6.000    40.00         0.00   40.00

      """
  })
}

// The best camp is a whole day's walk from its trailhead.
pub fn with_distant_camp(scene: fn()) {
  with_tool(() => {
    write_file(
      "survey",
      header + """
        0,100,90,20,0
        1000,100,90,20,0
        1200,140,90,20,0
        30000,140,90,20,0
        30100,160,90,20,0
        31000,160,90,20,0
        31020,163,90,20,0
        64000,163,90,20,0
        """,
    )
    write_file("drains", "distance_m\n1000\n1200\n30000\n30100\n31000\n31020\n")
    write_file(
      "heads",
      """
        name,distance_m,approach_min
        Mill Gap,0,60
        Ford Road,64000,0
        Quarry,2000,120
        """,
    )
    write_file(
      "camps",
      """
        distance_m,water,name
        29000,yes,Tarn
        ,,
        20000,yes,Meadow
        27600,no,Saddle
        27600,yes,Saddle Hut
        """,
    )
    scene()
  })
}

test "a camping trip is one of --trips, and may travel for a whole day" with scenarios {
  with_distant_camp(() => {
    expect output_of("{camping_command} --trips 2") == """
      Planned: 3 of 3 worn stretches, and 320.00 of 320.00 m of worn tread.

      Trip 1, from Mill Gap at 0.00 m: 6.87 h, of which 2.70 h is walking
      rank   from_m     to_m    risk  climb_m  steep_m  fall_line_m  worn_m
         1  1000.00  1200.00  600.00   40.000   200.00         0.00  200.00

      Trip 2, from Mill Gap at 0.00 m, camping at Saddle at 27600.00 m: 3 days
      Day 1: 8.00 h, of which 8.00 h is walking
      Day 2: 4.51 h, of which 1.77 h is walking
      rank    from_m      to_m    risk  climb_m  steep_m  fall_line_m  worn_m  today_m
         2  30000.00  30100.00  300.00   20.000   100.00         0.00  100.00   100.00
         3  31000.00  31020.00   50.00    3.000    20.00         0.00   20.00    20.00
      Day 3: 8.00 h, of which 8.00 h is walking

      """
  })
}

// The one worn stretch takes 18 hours to repair.
pub fn with_large_stretch(scene: fn()) {
  with_tool(() => {
    write_file(
      "survey",
      header + """
        0,100,90,20,0
        4000,100,90,20,0
        5000,100,90,20,0
        5900.5,280.1,90,20,0
        6000,280.1,90,20,0
        """,
    )
    write_file("drains", "distance_m\n5000\n5900.5\n")
    write_file("heads", "name,distance_m,approach_min\nMill Gap,0,30\n")
    write_file("camps", "name,distance_m\nSpring,4000\n")
    scene()
  })
}

test "a stretch is passed over unless --days can finish it" with scenarios {
  with_large_stretch(() => {
    expect output_of("{camping_command} --days 4") == """
      Planned: 1 of 1 worn stretch, and 900.50 of 900.50 m of worn tread.

      Trip 1, from Mill Gap at 0.00 m, camping at Spring at 4000.00 m: 4 days
      Day 1: 7.99 h, of which 2.91 h is walking
      rank   from_m     to_m     risk  climb_m  steep_m  fall_line_m  worn_m  today_m
         1  5000.00  5900.50  2701.50  180.100   900.50         0.00  900.50   246.00
      Day 2: 7.99 h, of which 1.41 h is walking
      rank   from_m     to_m     risk  climb_m  steep_m  fall_line_m  worn_m  today_m
         1  5000.00  5900.50  2701.50  180.100   900.50         0.00  900.50   321.00
      Day 3: 7.99 h, of which 1.41 h is walking
      rank   from_m     to_m     risk  climb_m  steep_m  fall_line_m  worn_m  today_m
         1  5000.00  5900.50  2701.50  180.100   900.50         0.00  900.50   321.00
      Day 4: 3.32 h, of which 2.91 h is walking
      rank   from_m     to_m     risk  climb_m  steep_m  fall_line_m  worn_m  today_m
         1  5000.00  5900.50  2701.50  180.100   900.50         0.00  900.50    12.50

      """

    expect output_of("{camping_command} --days 3") == """
      Planned: 0 of 1 worn stretch, and 0.00 of 900.50 m of worn tread.

      Passed over, since each is too much for one trip:
      rank   from_m     to_m     risk  climb_m  steep_m  fall_line_m  worn_m  hours  walking  trailhead
         1  5000.00  5900.50  2701.50  180.100   900.50         0.00  900.50  22.58     4.41  Mill Gap

      """
  })
}

test "a camp is only reached from its quickest trailhead, even if that loses a repair"
    with scenarios {
  with_tool(() => {
    write_file(
      "survey",
      header + "0,100,90,20,0\n5000,100,90,20,0\n5400,150,90,20,0\n20000,150,90,20,0\n",
    )
    write_file("drains", "distance_m\n5000\n5400\n")
    write_file("heads", "name,distance_m,approach_min\nMill Gap,0,0\nFord Road,20000,0\n")
    write_file("camps", "name,distance_m\nSpring,12000\n")
    expect output_of("{camping_command} --days 2") == """
      Planned: 0 of 1 worn stretch, and 0.00 of 400.00 m of worn tread.

      Passed over, since each is too much for one trip:
      rank   from_m     to_m    risk  climb_m  steep_m  fall_line_m  worn_m  hours  walking  trailhead
         1  5000.00  5400.00  900.00   50.000   400.00         0.00  400.00  11.00     2.83  Mill Gap

      """

    write_file("heads", "name,distance_m,approach_min\nMill Gap,0,0\n")
    expect output_of("{camping_command} --days 2").starts_with("Planned: 1 of 1")
  })
}

test "a camping trip lasts at most 5 days by default" with scenarios {
  with_tool(() => {
    write_file("camps", "name,distance_m\nTarn,1000\n")
    expect output_of("{camping_command} --repair 3").contains(": 5 days\n")
    expect output_of("{camping_command} --repair 3 --hours 7").starts_with("Planned: 0 of 2")
    expect output_of("{camping_command} --repair 3 --hours 7 --days 6").contains(": 6 days\n")
  })
}

test "--days is a whole number from 2 to 14, and needs --camps" with scenarios {
  with_tool(() => {
    write_file("camps", "name,distance_m\n")
    for bad in ["1", "15", "0", "-2", "2.5", "five", ""] {
      done = run_command("{camping_command} --days {bad}")
      expect (done.exit_code, done.stdout) == (2, "")
    }

    expect output_of("{camping_command} --days 2") == output_of("{camping_command} --days 14")
    alone = run_command("{plan_command} --days {each(3, 5)}")
    expect (alone.exit_code, alone.stdout) == (2, "") and alone.stderr.contains("--camps")
    expect run_command("{rank_command} --camps camps").exit_code == 2
  })
}
