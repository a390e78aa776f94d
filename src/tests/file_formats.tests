// The ways in which a good file may be written.
import server/scenarios { CommandResult, run_command, write_file }
import ../main {
  body, camping_command, header, output_of, plan_command, rank_command, ranking, refused, run_with,
  with_tool,
}

test "a spreadsheet's file, with its rows in the other order, on standard input" with scenarios {
  input = "\u{feff}" + header + body.lines().reversed().join("\r\n") + "\r\n\r\n"
  with_tool(() => {
    expect run_command("rank - drains", input: input) == CommandResult { stdout: ranking }
  })
}

test "the first row is read, whatever the header is wrapped in" with scenarios {
  input = each("", "\u{feff}") + header.trim() + each("\n", " \r\n", "\n\n") + body
  with_tool(() => {
    expect run_with(rank_command, "survey", input) == CommandResult { stdout: ranking }
  })
}

// R writes a round number this way.
test "a drain's distance may have an exponent, as a measurement's may" with scenarios {
  with_tool(() => {
    write_file("drains", "distance_m\n1e+03\n1100\n")
    expect run_command(rank_command) == CommandResult { stdout: ranking }
  })
}

test "# doesn't start a comment" with scenarios {
  with_tool(() => {
    write_file("survey", header + "0,100,90,20,0\n1000,100,90,20,0\n1100,120,90,20,0\n")
    write_file("drains", "distance_m\n1000\n")
    write_file("heads", "name,distance_m,approach_min\n#2 Gate,0,15\n")
    expect output_of("{plan_command} --walk 2.5 --setup 30") == """
      Planned: 1 of 1 worn stretch, and 100.00 of 100.00 m of worn tread.

      Trip 1, from #2 Gate at 0.00 m: 3.93 h, of which 1.43 h is walking
      rank   from_m     to_m    risk  climb_m  steep_m  fall_line_m  worn_m
         1  1000.00  1100.00  300.00   20.000   100.00         0.00  100.00

      """
  })
}

test "a file of camps or trailheads passes as the drains" with scenarios {
  with_tool(() => {
    contents = each(
      "name,distance_m\nTarn,1000\nSpring,1100\n",
      "name,distance_m,approach_min\nGap,1000,0\nMill,1100,5\n",
    )
    expect run_with(rank_command, "drains", contents) == CommandResult { stdout: ranking }
  })
}

test "there may be no camps" with scenarios {
  with_tool(() => {
    write_file("camps", each("name,distance_m", "\u{feff}\n distance_m,name\r\n,\r\n \n"))
    expect output_of("{camping_command} --hours 2.77")
      == run_command("{plan_command} --hours 2.77").stdout
  })
}

test "a spreadsheet's empty row is skipped, among the drains and in a survey" with scenarios {
  empty = each(",,,,\n", ",,,,\r\n", `"","","","",""` + "\n")
  input = header + empty + body.lines().join("\n" + empty) + "\n" + empty.trim()
  with_tool(() => {
    write_file("drains", "kind,distance_m\ndip,1100\n,\ndip,1000\n")
    expect run_with(rank_command, "survey", input) == CommandResult { stdout: ranking }
  })
}

test "an empty row counts as a line, and has to be whole, all empty and after the header"
    with scenarios {
  with_tool(() => {
    for (contents, message) in [
      (header + "0,100,90,20,0\n,,,,\n20,,,,\n", "4: height_m must be a number from -9000 to 9000"),
      (
        header + ",,,,0\n",
        "2: distance_m must be a number from 0 to 40000000, in whole centimeters",
      ),
      (header + ",,,\n", "2: expected 5 numbers with commas between them"),
      (header + ",,,,,\n", "2: expected 5 numbers with commas between them"),
      (",,,,\n" + header, "1: expected the header {header.trim()}"),
    ] {
      write_file("survey", contents + body)
      expect run_command(rank_command) == refused("survey: line {message}")
    }
  })
}

test "a blank line may come before a survey's header, or hold a space" with scenarios {
  (file, contents) =
    each(("survey", "\n" + header + body), ("drains", "kind,distance_m\ndip,1100\ndip,1000\n \n"))

  with_tool(() => {
    write_file(file, contents)
    expect run_command(rank_command) == CommandResult { stdout: ranking }
  })
}

const good_files: List<(Text, List<Text>)> = [
  ("survey", [header.trim(), "0,200,0,0,0", "1200,0,0,0,0"]),
  ("drains", ["distance_m", "1100", "1000"]),
  ("heads", ["name,distance_m,approach_min", "Gap,0,0", "Mill,1200,5"]),
]

test "a blank line anywhere changes nothing but the later lines' numbers" with scenarios {
  (file, lines) = each(good_files)
  (mark, at, blank) = (each("", "\u{feff}"), each(0..=3), each("", " \t\r"))
  spaced = mark + (lines[..at] + [copy blank] + lines[at..]).join("\n") + "\n"
  with_tool(() => {
    plain = run_with(plan_command, file, lines.join("\n"))
    expect plain.exit_code == 0 and run_with(plan_command, file, spaced) == plain
    bad = run_with(plan_command, file, spaced + "x\n")
    expect bad.exit_code == 1 and bad.stderr.contains("line 5")
  })
}
