// Runs the real main on a simulated machine. The tests that do so are in tests/, by subject.
import server/scenarios { CommandResult, run_command, write_file }

pub const header = "distance_m,height_m,bearing_deg,slope_pct,aspect_deg\n"

// A level kilometer, then 100 m straight down the hillside at 20%, and 100 m across it at 12%.
pub const body = """
  0,500,0,30,90
  999.99,500,0,30,90
  1000,500,90,20,90
  1100,480,90,20,90
  1200,468,0,30,90
  """

pub const ranking = """
  rank,from_m,to_m,risk,climb_m,steep_m,fall_line_m,worn_m
  1,1000.00,1100.00,500.00,20.000,100.00,100.00,100.00
  2,1100.00,1200.00,220.00,12.000,100.00,0.00,100.00
  3,0.00,1000.00,0.00,0.000,0.00,0.00,0.00

  """

pub const rank_command = "rank survey drains"
pub const plan_command = "plan survey drains heads"
pub const camping_command = "plan survey drains heads --camps camps"

pub fn with_tool(scene: fn()) {
  scenarios.run(main, autostart: false, () => {
    write_file("survey", header + body)
    write_file("drains", "kind,distance_m\nwater bar,1100\nculvert,1000\n")
    write_file("heads", "name,distance_m,approach_min\nGap,0,0\n\"Mill, east\",1200,90\n")
    scene()
  })
}

pub const example_survey = header + """
  0,820,10,12,100
  1500,880,15,25,110
  1540,883,105,22,110
  1580,891,112,21,110
  1620,897,170,35,110
  4000,960,20,40,105
  4060,951.5,25,45,115
  7000,870,30,18,120
  7020,868,118,16,120
  7420,806,124,15,120
  9000,790,200,4,120
  """

pub const example_drains = """
  distance_m,kind
  1540,water bar
  1620,water bar
  4000,dip
  4030,dip
  4060,culvert
  7020,water bar
  7420,culvert
  """

// These are the files of README.md's example.
pub fn with_example(scene: fn()) {
  with_tool(() => {
    write_file("survey", example_survey)
    write_file("drains", example_drains)
    write_file("heads", "name,distance_m,approach_min\nMill Gap,0,0\nFord Road,9000,20\n")
    write_file("camps", "name,distance_m\nCold Spring,7420\n")
    scene()
  })
}

pub fn refused(message: Str) -> CommandResult {
  CommandResult { exit_code: 1, stderr: "trailwork: {message}\n" }
}

// Runs a command that has to succeed.
pub fn output_of(command: Str) -> Text {
  done = run_command(command)
  expect (done.exit_code, done.stderr) == (0, "")
  done.stdout
}

// Saves a file and runs a command. A survey is then piped in too, which has to end the same way.
pub fn run_with(command: Str, file: Str, contents: Str) -> CommandResult {
  write_file(file, contents)
  done = run_command(command)
  if file == "survey" {
    expect run_command(command.replace("survey", "-"), input: contents) == CommandResult {
      ..done,
      stderr: done.stderr.replace("trailwork: survey:", "trailwork: -:"),
    }
  }

  done
}
