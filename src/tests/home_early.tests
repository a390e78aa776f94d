// What --home-early changes. camping_trips.tests has the whole plans that these start from.
import server/scenarios { run_command, write_file }
import ../main {
  camping_command, header, output_of, plan_command, rank_command, with_example, with_tool,
}
import ./camping_trips { with_distant_camp, with_far_stretches, with_large_stretch }

test "--home-early adds the walk out to the last day of work" with scenarios {
  with_example(() => {
    expected = output_of("{camping_command} --hours 7")
      .replace(": 4 days", ": 3 days")
      .replace("Day 3: 5.29 h, of which 3.52 h", "Day 3: 6.06 h, of which 4.29 h")
      .replace("Day 4: 0.77 h, of which 0.77 h is walking\n", "")
    expect output_of("{camping_command} --hours 7 --home-early") == expected
  })
}

test "with --home-early, a stretch on the way out adds no walking" with scenarios {
  with_far_stretches(() => {
    expected = output_of(camping_command)
      .replace(": 4 days", ": 3 days")
      .replace("Day 4: 4.52 h, of which 4.52 h is walking\n", "")
    expect output_of("{camping_command} --home-early") == expected
  })
}

test "--home-early keeps a last day that has any work" with scenarios {
  with_large_stretch(() => {
    expect output_of("{camping_command} --home-early --days 4")
      == output_of("{camping_command} --days 4")
    expect output_of("{camping_command} --home-early --repair 100") == """
      Planned: 1 of 1 worn stretch, and 900.50 of 900.50 m of worn tread.

      Trip 1, from Mill Gap at 0.00 m, camping at Spring at 4000.00 m: 2 days
      Day 1: 8.00 h, of which 2.91 h is walking
      rank   from_m     to_m     risk  climb_m  steep_m  fall_line_m  worn_m  today_m
         1  5000.00  5900.50  2701.50  180.100   900.50         0.00  900.50   493.00
      Day 2: 7.15 h, of which 2.91 h is walking
      rank   from_m     to_m     risk  climb_m  steep_m  fall_line_m  worn_m  today_m
         1  5000.00  5900.50  2701.50  180.100   900.50         0.00  900.50   407.50

      """
  })
}

test "--home-early keeps the last day if the walk out doesn't fit the one before" with scenarios {
  with_distant_camp(() => {
    // Walking out on day 2 would make it 12.51 hours long.
    expect output_of("{camping_command} --trips 2 --home-early")
      == output_of("{camping_command} --trips 2")
  })
}

test "--home-early moves no work to make the walk out fit" with scenarios {
  with_tool(() => {
    write_file("survey", header + "0,100,90,20,0\n10000,100,90,20,0\n10600,180,90,20,0\n")
    write_file("drains", "distance_m\n10000\n")
    write_file("heads", "name,distance_m,approach_min\nMill Gap,0,0\n")
    write_file("camps", "name,distance_m\nSpring,10000\n")
    expect output_of("{camping_command} --home-early") == """
      Planned: 1 of 1 worn stretch, and 600.00 of 600.00 m of worn tread.

      Trip 1, from Mill Gap at 0.00 m, camping at Spring at 10000.00 m: 3 days
      Day 1: 7.99 h, of which 3.00 h is walking
      rank    from_m      to_m     risk  climb_m  steep_m  fall_line_m  worn_m  today_m
         1  10000.00  10600.00  1400.00   80.000   600.00         0.00  600.00   241.00
      Day 2: 7.85 h, of which 0.50 h is walking
      rank    from_m      to_m     risk  climb_m  steep_m  fall_line_m  worn_m  today_m
         1  10000.00  10600.00  1400.00   80.000   600.00         0.00  600.00   359.00
      Day 3: 2.50 h, of which 2.50 h is walking

      """
  })
}

test "--home-early changes no day trip, and nothing that's passed over" with scenarios {
  with_tool(() => {
    write_file(
      "survey",
      header + """
        0,100,90,20,0
        1000,100,90,20,0
        1200,170,90,20,0
        8000,170,90,20,0
        8040,177,90,20,0
        10300,177,90,20,0
        10330,182,90,20,0
        11000,182,90,20,0
        11150,212,90,20,0
        13000,212,90,20,0
        16000,612,90,20,0
        """,
    )
    write_file("drains", "distance_m\n1000\n1200\n8000\n8040\n10300\n10330\n11000\n11150\n13000\n")
    write_file("heads", "name,distance_m,approach_min\nMill Gap,0,30\n")
    write_file("camps", "name,distance_m\nSpring,10000\n")
    expect output_of("{camping_command} --home-early") == """
      Planned: 4 of 5 worn stretches, and 420.00 of 3420.00 m of worn tread.

      Trip 1, from Mill Gap at 0.00 m: 5.95 h, of which 1.78 h is walking
      rank   from_m     to_m    risk  climb_m  steep_m  fall_line_m  worn_m
         2  1000.00  1200.00  900.00   70.000   200.00         0.00  200.00

      Trip 2, from Mill Gap at 0.00 m, camping at Spring at 10000.00 m: 2 days
      Day 1: 7.99 h, of which 3.86 h is walking
      rank    from_m      to_m    risk  climb_m  steep_m  fall_line_m  worn_m  today_m
         4   8000.00   8040.00  110.00    7.000    40.00         0.00   40.00    40.00
         3  11000.00  11150.00  450.00   30.000   150.00         0.00  150.00   150.00
      Day 2: 4.14 h, of which 3.37 h is walking
      rank    from_m      to_m   risk  climb_m  steep_m  fall_line_m  worn_m  today_m
         5  10300.00  10330.00  80.00    5.000    30.00         0.00   30.00    30.00

      Passed over, since each is too much for one trip:
      rank    from_m      to_m     risk  climb_m  steep_m  fall_line_m   worn_m  hours  walking  trailhead
         1  13000.00  16000.00  7000.00  400.000  3000.00         0.00  3000.00  70.45    10.28  Mill Gap

      """
  })
}

test "--home-early takes no value, needs --camps and is in the help" with scenarios {
  with_tool(() => {
    write_file("camps", "name,distance_m\n")
    valued = run_command("{camping_command} --home-early{each(" ", "=")}true")
    expect (valued.exit_code, valued.stdout) == (2, "")
    alone = run_command("{plan_command} --home-early")
    expect (alone.exit_code, alone.stdout) == (2, "")
    expect alone.stderr.contains("--home-early needs --camps")
    expect run_command("{rank_command} --home-early").exit_code == 2
    expect run_command("plan --help").stdout.contains("--home-early")
  })
}
