// How a grade is taken over a length, and what --grade-over changes.
import random
import server/scenarios { CommandResult, run_command, write_file }
import ../main { header, plan_command, rank_command, run_with, with_tool }

// Returns the ranking's lines after its header.
fn ranked_rows(survey: Str, drains: Str = "", options: Str = "") -> List<Text> {
  write_file("drains", "distance_m\n{drains}")
  done = run_with("{rank_command} {options}", "survey", survey)
  expect done.exit_code == 0
  done.stdout.lines()[1..].map(line => copy line)
}

fn numbers_in(row: Str) -> List<F64> { row.split(',').filter_map(cell => cell.to_float()) }

// A survey with a measurement every 25 cm.
fn every_quarter_meter(heights: [F64]) -> Text {
  var survey = copy header
  for row, height in heights {
    survey.add("{F64(row) / 4.0},{height.to_fixed(4)},90,20,0\n")
  }

  survey
}

// A survey with a measurement every meter.
fn every_meter(heights: [Str], bearings: fn(Int) -> Int) -> Text {
  header + List.filled_by(heights.size, at => "{at},{heights[at]},{bearings(at)},20,0\n").join("")
}

fn zigzag(high: Str) -> Text {
  every_meter(List.filled_by(11, at => if at % 2 == 0 { "100" } else { high }), _ => 90)
}

test "the grade is taken over 5 m, or step by step with --grade-over 0" with scenarios {
  with_tool(() => {
    expect ranked_rows(zigzag("100.12")) == ["1,0.00,10.00,2.24,0.224,0.00,0.00,0.00"]
    expect ranked_rows(zigzag("100.12"), "", "--grade-over 0")
      == ["1,0.00,10.00,22.00,1.200,10.00,0.00,10.00"]
    expect ranked_rows(zigzag("100.12"), "", "--grade-over 20")
      == ["1,0.00,10.00,0.00,0.000,0.00,0.00,0.00"]
  })
}

test "an even 10.2% grade is steep from end to end" with scenarios {
  heights = List.filled_by(401, row => 0.0255 * F64(row))
  with_tool(() => {
    row = ranked_rows(every_quarter_meter(heights))[0]
    [_, _, to_m, _, climb_m, steep_m, _, _] = numbers_in(row) else panic("it's a row")
    expect (to_m, steep_m) == (100.0, 100.0)
    expect (climb_m - 10.2).abs() <= 0.005
  })
}

test "a level kilometer with 2 cm of noise needs no repair" with scenarios {
  var rng = random.new(1)
  heights = List.filled_by(4001, _ => 99.98 + 0.04 * rng.float())
  with_tool(() => {
    row = ranked_rows(every_quarter_meter(heights))[0]
    [_, _, to_m, _, climb_m, steep_m, _, worn_m] = numbers_in(row) else panic("it's a row")
    expect (to_m, steep_m, worn_m) == (1000.0, 0.0, 0.0)
    expect climb_m < 4.0
  })
}

test "noise in the heights doesn't slow the crew's walk" with scenarios {
  with_tool(() => {
    write_file("survey", zigzag("100.24") + "110,115.00,90,20,0\n")
    write_file("drains", "distance_m\n10\n")
    write_file("heads", "name,distance_m,approach_min\nMill Gap,0,0\n")
    expect run_command("{plan_command} --climb 50 --hours 2.55") == CommandResult {
      stdout: """
        Planned: 1 of 1 worn stretch, and 100.00 of 100.00 m of worn tread.

        Trip 1, from Mill Gap at 0.00 m: 2.54 h, of which 0.37 h is walking
        rank  from_m    to_m    risk  climb_m  steep_m  fall_line_m  worn_m
           1   10.00  110.00  250.00   15.000   100.00         0.00  100.00

        """,
    }
  })
}

test "a ledge is spread out past a drain, alike in both directions" with scenarios {
  heights = List.filled_by(12, at => if at < 6 { "100.0" } else { "100.6" })
  with_tool(() => {
    expect ranked_rows(every_meter(heights, at => if at < 2 { 0 } else { 90 }), "4.5")
      == ["1,4.50,11.00,7.70,0.420,3.50,0.00,3.50", "2,0.00,4.50,5.30,0.180,1.50,1.00,2.50"]
    expect ranked_rows(
      every_meter(heights.reversed(), at => if at < 10 { 270 } else { 180 }),
      "6.5",
    ) == ["1,0.00,6.50,7.70,0.420,3.50,0.00,3.50", "2,6.50,11.00,5.30,0.180,1.50,1.00,2.50"]
  })
}

test "heights in whole meters can make gentle tread steep" with scenarios {
  with_tool(() => {
    (percent, options, expected) = each((5, "", 237.5), (8, "--grade-over 20", 572.75))
    heights = List.filled_by(4001, row => F64((percent * row + 200) / 400))
    row = ranked_rows(every_quarter_meter(heights), options: options)[0]
    [_, _, _, _, _, steep_m, _, _] = numbers_in(row) else panic("it's a row")
    expect steep_m == expected
  })
}

test "a measurement at exactly half the length is in reach" with scenarios {
  places = "0,100 0.5,100 1.5,100.2 2,100.2 20,100.2 20.51,100.2 21.51,100.4 22.02,100.4"
  survey = header + places.words().map(place => "{place},90,20,0\n").join("")
  with_tool(() => {
    expect ranked_rows(survey, "10", "--grade-over 2")
      == ["1,10.00,22.02,3.00,0.200,1.00,0.00,1.00", "2,0.00,10.00,1.00,0.100,0.00,0.00,0.00"]
  })
}

test "--grade-over is a whole number from 0 to 20" with scenarios {
  command = each(rank_command, plan_command)
  with_tool(() => {
    for bad in ["-1", "21", "2.5", "5m", "five", ""] {
      done = run_command("{command} --grade-over {bad}")
      expect (done.exit_code, done.stdout) == (2, "")
    }
  })
}
