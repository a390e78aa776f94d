// Which files are refused, and which file and line are blamed.
import server/scenarios { CommandResult, run_command, write_file }
import ../main {
  body, camping_command, example_drains, example_survey, header, plan_command, rank_command,
  refused, run_with, with_example, with_tool,
}

test "a bad survey is refused" with scenarios {
  with_tool(() => {
    expect run_command("rank lost drains") == refused("lost: no such file or folder")
    for (contents, message) in [
      ("", "line 1: expected the header {header.trim()}"),
      (header, "a survey needs at least two measurements"),
      (header + body + "\n\n1300,46", "line 8: expected 5 numbers with commas between them"),
      (header + "0,0,400,0,0\n", "line 2: bearing_deg must be a number from 0 to 360"),
      (
        header + body + "\n1150,0,0,0,0",
        "1150.00 m follows 1200.00 m, but distances must all rise or all fall",
      ),
    ] {
      write_file("survey", contents)
      expect run_command(rank_command) == refused("survey: {message}")
    }
  })
}

test "a survey that turns back partway is refused" with scenarios {
  with_tool(() => {
    write_file(
      "survey",
      header + "0,100,90,20,0\n200,110,90,20,0\n150,120,90,20,0\n300,130,90,20,0\n",
    )
    write_file("drains", "distance_m\n")
    expect run_command(rank_command)
      == refused("survey: 150.00 m follows 200.00 m, but distances must all rise or all fall")
  })
}

test "a survey that repeats a heading is blamed on the header's line" with scenarios {
  with_tool(() => {
    expect run_with(plan_command, "survey", "\n{header.trim()}, height_m\n")
      == refused("survey: line 2: expected the header {header.trim()}")
  })
}

test "one bad row among many refuses the survey, from a file or a pipe" with scenarios {
  at = each(0, 16, 512, 599)
  (bad, problem) = each(
    ("{at},0,0,0", "expected 5 numbers with commas between them"),
    ("{at},0,0,0,360.1", "aspect_deg must be a number from 0 to 360"),
  )

  input =
    header + List.filled_by(600, row => if row == at { bad } else { "{row},0,0,0,0" }).join("\n")
  with_tool(() => {
    write_file("drains", "distance_m\n")
    expect run_with(rank_command, "survey", input) == refused("survey: line {at + 2}: {problem}")
  })
}

const bad_height = "height_m must be a number from -9000 to 9000"

test "a mapping tool's -9999 isn't a height" with scenarios {
  with_example(() => {
    write_file("survey", example_survey.replace("1500,880", "1500,-9999"))
    expect run_command(rank_command) == refused("survey: line 3: {bad_height}")
  })
}

test "heights run from -9,000 to 9,000 m, once they're rounded" with scenarios {
  with_tool(() => {
    write_file(
      "survey",
      header + "0,-9000.0004,90,20,0\n100000,-999,90,20,0\n200000,9000,90,20,0\n",
    )
    write_file("drains", "distance_m,kind,,\n50000,\"12\"\" culvert, steel\",,\n,,,\n100000,,,\n")
    expect run_command(rank_command) == CommandResult {
      stdout: """
        rank,from_m,to_m,risk,climb_m,steep_m,fall_line_m,worn_m
        1,100000.00,200000.00,99990.00,9999.000,0.00,0.00,0.00
        2,0.00,50000.00,40005.00,4000.500,0.00,0.00,0.00
        3,50000.00,100000.00,40005.00,4000.500,0.00,0.00,0.00

        """,
    }

    write_file("survey", header + "0,8990,90,20,0\n100,\"9000.001\",90,20,0\n")
    write_file("drains", "distance_m\n")
    expect run_command(rank_command) == refused("survey: line 3: {bad_height}")
  })
}

test "bad drains are refused" with scenarios {
  with_tool(() => {
    write_file("drains", "distance_m\n1200.01\n")
    expect run_command(rank_command)
      == refused("drains: 1200.01 m is outside the survey, which is 0.00 to 1200.00 m")
    write_file("drains", "distance_m\n5.005\n")
    expect run_command(rank_command)
      == refused("drains: distance_m: must be a number with at most 2 decimal places, on line 2")
  })
}

test "drains with two distance columns are refused" with scenarios {
  with_tool(() => {
    write_file("drains", "distance_m ,distance_m\n" + each("1000,3\n", "1540,1620\n", ""))
    expect run_command(rank_command) == refused("drains: two columns have the same name, on line 1")
  })
}

test "bad trailheads are refused" with scenarios {
  with_tool(() => {
    for (contents, message) in [
      ("name,distance_m,approach_min\n", "a plan needs at least one trailhead"),
      (
        "name,distance_m,approach_min\nGap,-1,0\n",
        "-1.00 m is outside the survey, which is 0.00 to 1200.00 m",
      ),
      (
        "name,distance_m,aproach_min\nGap,0,5\n",
        "approach_min: there's no column with this name "
          + "(no field matches 'aproach_min'), on line 1",
      ),
    ] {
      write_file("heads", contents)
      expect run_command(plan_command) == refused("heads: {message}")
    }
  })
}

test "one bad row among the drains or the trailheads stops the plan" with scenarios {
  (file, bad) = each(
    ("drains", "dip,"),
    ("drains", "dip"),
    ("drains", "dip,5,6"),
    ("drains", "dip,5 m"),
    ("heads", "Gap,5"),
    ("heads", "Gap,5,"),
    ("heads", "Gap,,5"),
    ("heads", "Gap,5,-1"),
  )

  (names, good) = if file == "drains" {
    ("kind,distance_m", "dip,7")
  } else {
    ("name,distance_m,approach_min", "Gap,7,0")
  }

  with_tool(() => {
    write_file(file, "{names}\n{good}\n{bad}\n{good}\n")
    done = run_command(plan_command)
    expect (done.exit_code, done.stdout) == (1, "")
    expect done.stderr.starts_with("trailwork: {file}: ") and done.stderr.contains("line 3")
  })
}

test "a trailhead or a camp with no name is refused" with scenarios {
  name = each("", "  ", "\t", `""`, `" "`, "\u{a0}")
  (file, contents, line) = each(
    ("heads", "name,distance_m,approach_min\n{name},0,0\n", 2),
    ("camps", "name,distance_m\nCold Spring,7420\n,\n{name},4000\n", 4),
    ("camps", "water,distance_m,name\n,4000,Tarn\nyes,7420,{name}\n", 3),
  )

  with_example(() => {
    write_file(file, contents)
    expect run_command(camping_command) == refused("{file}: name: can't be blank, on line {line}")
  })
}

test "a quote that's left open in a survey is blamed on its own line" with scenarios {
  (input, message) = each(
    ("\n\"" + header + "\"\n" + body, "line 2: expected the header {header.trim()}"),
    (header + "0,0,0,0,\"0\n\"\n1200,0,0,0,0\n", "line 2: a quote isn't closed"),
  )

  with_tool(() => {
    expect run_with(plan_command, "survey", input) == refused("survey: {message}")
  })
}

test "ditto marks don't swallow the rows between them" with scenarios {
  (file, contents, line) = each(
    ("drains", example_drains.replace("1620,water bar", `1620,"`).replace("4030,dip", `4030,"`), 3),
    (
      "heads",
      "name,distance_m,approach_min,road\nMill Gap,0,0,gravel\n\nQuarry,4000,10,\"\nFord Road,9000,20,\"\n",
      4,
    ),
  )

  with_example(() => {
    write_file(file, contents)
    expect run_command(plan_command) == refused("{file}: a quote isn't closed, on line {line}")
  })
}

test "of several bad files, the first is blamed" with scenarios {
  with_tool(() => {
    write_file("drains", "distance_m\n5\n50000000\n-1\n")
    expect run_command("plan survey drains lost")
      == refused("drains: 50000000.00 m is outside the survey, which is 0.00 to 1200.00 m")
    write_file("survey", header)
    expect run_command("plan survey lost heads")
      == refused("survey: a survey needs at least two measurements")
  })
}

test "a drain off the trail is blamed before bad rows in the later files" with scenarios {
  with_tool(() => {
    write_file("survey", header + "0,100,90,20,0\n1000,250,90,20,0\n")
    write_file("drains", "distance_m\n1000.01\n")
    write_file("heads", "name,distance_m,approach_min\n,0,0\n")
    write_file("camps", "name,distance_m\nSpring,x\n")
    expect run_command("plan --camps camps survey drains heads")
      == refused("drains: 1000.01 m is outside the survey, which is 0.00 to 1000.00 m")
  })
}

test "bad camps are refused, and are blamed last" with scenarios {
  (contents, message) = each(
    (
      "name,distance_m\nSpring,400\nTarn,1200.01\n",
      "1200.01 m is outside the survey, which is 0.00 to 1200.00 m",
    ),
    (
      "name,distance_m\nTarn,5.005\n",
      "distance_m: must be a number with at most 2 decimal places, on line 2",
    ),
    ("distance_m\n", "name: there's no column with this name, on line 1"),
  )

  command = "plan --camps camps survey drains heads"
  with_tool(() => {
    expect run_command(command) == refused("camps: no such file or folder")
    write_file("camps", contents)
    expect run_command(command) == refused("camps: {message}")
    write_file("heads", "name,distance_m,approach_min\nGap,-1,0\n")
    expect run_command(command)
      == refused("heads: -1.00 m is outside the survey, which is 0.00 to 1200.00 m")
    write_file("heads", "name,distance_m,approach_min\n")
    expect run_command(command) == refused("heads: a plan needs at least one trailhead")
  })
}
