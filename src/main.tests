// These tests run the real main on a simulated machine.
import server/scenarios { CommandResult, run_command, write_file }

const header = "distance_m,height_m,bearing_deg,slope_pct,aspect_deg\n"

// A level kilometer, then 100 m straight down the hillside at 20%, and 100 m across it at 12%.
const body = """
  0,500,0,30,90
  999.99,500,0,30,90
  1000,500,90,20,90
  1100,480,90,20,90
  1200,468,0,30,90
  """

const ranking = """
  rank,from_m,to_m,risk,climb_m,steep_m,fall_line_m,worn_m
  1,1000.00,1100.00,500.00,20.000,100.00,100.00,100.00
  2,1100.00,1200.00,220.00,12.000,100.00,0.00,100.00
  3,0.00,1000.00,0.00,0.000,0.00,0.00,0.00

  """

fn with_tool(scene: fn()) {
  scenarios.run(main, autostart: false, () => {
    write_file("survey", header + body)
    write_file("drains", "kind,distance_m\nwater bar,1100\nculvert,1000\n")
    scene()
  })
}

fn refused(message: Str) -> CommandResult {
  CommandResult { exit_code: 1, stderr: "trailwork: {message}\n" }
}

test "rank" with scenarios {
  with_tool(() => {
    expect run_command("rank survey drains") == CommandResult { stdout: ranking }
    expect run_command("rank survey drains --steep 12 --fall-line 45").stdout
      .contains("\n2,1100.00,1200.00,320.00,12.000,0.00,100.00,100.00\n")
  })
}

test "a spreadsheet's file, with its rows in the other order, on standard input" with scenarios {
  input = "\u{feff}" + header + body.lines().reversed().join("\r\n") + "\r\n\r\n"
  with_tool(() => {
    expect run_command("rank - drains", input: input) == CommandResult { stdout: ranking }
  })
}

test "a bad survey is refused" with scenarios {
  with_tool(() => {
    expect run_command("rank lost drains") == refused("lost: no such file or folder")
    for (contents, message) in [
      ("", "line 1: expected the header {header.trim()}"),
      (header, "a survey needs at least two measurements"),
      (header + body + "\n\n1300,46", "line 8: expected 5 numbers with commas between them"),
      (header + "0,0,400,0,0\n", "line 2: bearing_deg must be a number from 0 to 360"),
      (
        header + body + "\n1150,0,0,0,0",
        "1150.00 m follows 1200.00 m, but distances must all rise or all fall",
      ),
    ] {
      write_file("survey", contents)
      expect run_command("rank survey drains") == refused("survey: {message}")
    }
  })
}

test "bad drains are refused" with scenarios {
  with_tool(() => {
    write_file("drains", "distance_m\n1200.01\n")
    expect run_command("rank survey drains")
      == refused("drains: 1200.01 m is outside the survey, which is 0.00 to 1200.00 m")
    write_file("drains", "distance_m\n5.005\n")
    expect run_command("rank survey drains")
      == refused("drains: distance_m: must be a number with at most 2 decimal places, on line 2")
  })
}
