// Plans with no camps, and the options for the crew's hours and pace.
import server/scenarios { CommandResult, run_command, write_file }
import ../main { header, output_of, plan_command, with_tool }

test "plan" with scenarios {
  with_tool(() => {
    expect run_command(plan_command) == CommandResult {
      stdout: """
        Planned: 2 of 2 worn stretches, and 200.00 of 200.00 m of worn tread.

        Trip 1, from Gap at 0.00 m: 5.02 h, of which 0.68 h is walking
        rank   from_m     to_m    risk  climb_m  steep_m  fall_line_m  worn_m
           1  1000.00  1100.00  500.00   20.000   100.00       100.00  100.00
           2  1100.00  1200.00  220.00   12.000   100.00         0.00  100.00

        """,
    }

    expect run_command("{plan_command} --hours 2.77") == CommandResult {
      stdout: """
        Planned: 1 of 2 worn stretches, and 100.00 of 200.00 m of worn tread.

        Trip 1, from Gap at 0.00 m: 2.77 h, of which 0.60 h is walking
        rank   from_m     to_m    risk  climb_m  steep_m  fall_line_m  worn_m
           1  1000.00  1100.00  500.00   20.000   100.00       100.00  100.00

        Passed over, since each is too much for one trip:
        rank   from_m     to_m    risk  climb_m  steep_m  fall_line_m  worn_m  hours  walking  trailhead
           2  1100.00  1200.00  220.00   12.000   100.00         0.00  100.00   2.85     0.68  Gap

        """,
    }
  })
}

test "a sound trail needs no trips" with scenarios {
  with_tool(() => {
    write_file("survey", header + "0,0,0,30,90\n1200,50,0,30,90\n")
    expect run_command(plan_command) == CommandResult { stdout: "No stretch has worn tread.\n" }
  })
}

test "a grade of exactly 10% needs no trip" with scenarios {
  with_tool(() => {
    write_file("survey", header + "0,100,90,20,0\n1000,200,90,20,0\n")
    write_file("drains", "distance_m\n")
    write_file("heads", "name,distance_m,approach_min\nMill Gap,0,0\n")
    expect output_of(plan_command) == "No stretch has worn tread.\n"
  })
}

test "neither count in a plan's summary has a comma" with scenarios {
  with_tool(() => {
    write_file("survey", header + "0,0,90,20,0\n10000,2000,90,20,0\n")
    write_file("drains", "distance_m\n" + List.filled_by(999, i => "{10 * (i + 1)}\n").join(""))
    write_file("heads", "name,distance_m,approach_min\nMill Gap,0,0\n")
    expect run_command("{plan_command} --trips 1 --hours 0.5") == CommandResult {
      stdout: """
        Planned: 1 of 1000 worn stretches, and 10.00 of 10000.00 m of worn tread.

        Trip 1, from Mill Gap at 0.00 m: 0.38 h, of which 0.01 h is walking
        rank  from_m   to_m   risk  climb_m  steep_m  fall_line_m  worn_m
           1    0.00  10.00  30.00    2.000    10.00         0.00   10.00

        """,
    }

    expect run_command("{plan_command} --hours 1000").stdout
      .starts_with("Planned: 1000 of 1000 worn stretches, ")
  })
}

fn trips_with(options: Str) -> List<Text> {
  output = output_of("{plan_command} {options}")
  output.lines().filter(line => line.starts_with("Trip")).map(line => copy line)
}

test "each option changes the plan" with scenarios {
  first = "Trip 1, from Gap at 0.00 m: 2.77 h, of which 0.60 h is walking"
  with_tool(() => {
    expect trips_with("--hours 3")
      == [first, "Trip 2, from Gap at 0.00 m: 2.85 h, of which 0.68 h is walking"]
    expect trips_with("--hours 3 --trips 1") == [first]
    expect trips_with("--climb 100 --repair 200")
      == ["Trip 1, from Gap at 0.00 m: 2.26 h, of which 0.92 h is walking"]
    expect trips_with("--walk 0.5 --setup 0")
      == ["Trip 1, from Mill, east at 1200.00 m: 7.88 h, of which 3.88 h is walking"]
  })
}

test "an option of 0 is refused where it makes no sense" with scenarios {
  with_tool(() => {
    for option in ["--hours 0", "--walk 0", "--climb 0", "--repair 0", "--trips 0", "--steep 0"] {
      expect run_command("{plan_command} {option}").exit_code == 2
    }
  })
}
